import onu { Event, Playbook, Serial }
import ./helpers { Journal, Lines, ann, bo, note, slow_steps, wait }

with onu, Journal = Lines.new()

data NoSuchProfile { name: Text }

test "steps wait for days until their unit is operational, and then run in order" {
  onu.watch(desk => {
    desk.attach(ann(), slow_steps(["vlan", "billing"]), note)
    onu.plug_in(bo())
    onu.send([Event { serial: ann(), state: :registered }])
    wait(72h)
    expect Journal.lines().is_empty()
    onu.send([Event { serial: ann(), state: :operational }])
  })

  expect Journal.lines() == [
    "start vlan",
    "end vlan",
    "start billing",
    "end billing",
    "HWTC0000000A completed: vlan done, billing done",
  ]
}

test "a unit that's already operational gets its steps, in whatever case its serial is written" {
  onu.Line.queue([Event { serial: Serial.parse("hwtc0000000a"), state: :operational }])
  onu.watch(desk => {
    wait(1h)
    var playbook = Playbook.new()
    playbook.add("vlan", serial => Journal.add("vlan for {serial}"))
    desk.attach(ann(), playbook, note)
    expect Journal.lines().is_empty()
  })

  expect Journal.lines() == ["vlan for HWTC0000000A", "HWTC0000000A completed: vlan done"]
}

test "a step that fails cancels the rest, and its reason is reported" {
  onu.watch(desk => {
    var playbook = Playbook.new()
    playbook.add("profile", _ => fail NoSuchProfile { name: "gold" })
    playbook.add("billing", _ => Journal.add("billed"))
    desk.attach(ann(), playbook, report => {
      expect report.outcome == :failed(`NoSuchProfile { name: "gold" }`)
      Journal.add("{report.steps.map(step => step.status)}")
    })

    onu.plug_in(ann())
  })

  expect Journal.lines() == ["[failed, canceled]"]
}

test "the next step waits while the unit is out of operational state" {
  onu.watch(desk => {
    expect desk.report(ann()) is none
    desk.attach(ann(), slow_steps(["vlan", "billing"]), note)
    onu.plug_in(ann())
    wait(5s)
    onu.send([Event { serial: ann(), state: :registered }])
    wait(1h)
    expect "{try desk.report(ann())}" == "HWTC0000000A unfinished: vlan done, billing pending"
    onu.send([Event { serial: ann(), state: :operational }])
  })

  expect Journal.lines().last() == "HWTC0000000A completed: vlan done, billing done"
}

test "a repeated event or order doesn't repeat a step" {
  onu.watch(desk => {
    desk.attach(ann(), slow_steps(["vlan"]), note)
    for _ in 0..3 {
      onu.plug_in(ann())
      wait(1s)
      expect desk.attach(ann(), slow_steps(["vlan"]), note) fails :already_attached
    }

    wait(1m)
    onu.plug_in(ann())
    expect desk.attach(ann(), slow_steps(["vlan"]), note) fails :already_ran("vlan")
  })

  expect Journal.lines() == ["start vlan", "end vlan", "HWTC0000000A completed: vlan done"]
}

test "one unit's slow step doesn't hold up another's" {
  onu.watch(desk => {
    desk.attach(ann(), slow_steps(["first"]), note)
    desk.attach(bo(), slow_steps(["second"]), note)
    onu.plug_in(ann())
    wait(1s)
    onu.plug_in(bo())
    wait(1s)
    expect Journal.lines() == ["start first", "start second"]
  })
}

// Always has an answer ready, as a terminal with a flapping unit might.
type Chatter { serial: Serial }

Chatter is onu.Terminal {
  fn next_events(self, _from_scratch: Bool) -> onu.Terminal.next_events {
    :events([Event { serial: @serial, state: :operational }])
  }
}

test "a terminal that never waits doesn't starve the playbooks" {
  with onu.Terminal = Chatter { serial: ann() } {
    onu.watch(desk => {
      var playbook = Playbook.new()
      playbook.add("vlan", _ => {})
      desk.attach(ann(), playbook, note)
    })
  }

  expect Journal.lines() == ["HWTC0000000A completed: vlan done"]
}

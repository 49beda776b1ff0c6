import onu { Event, Playbook }
import sim
import ./helpers { Journal, Lines, ann, bo, note, slow_steps, wait }

with onu, Journal = Lines.new()

test "unplugging interrupts the running step and cancels the rest, for good" {
  onu.watch(desk => {
    desk.attach(ann(), slow_steps(["vlan", "profile", "billing"]), note)
    onu.plug_in(ann())
    wait(15s)
    onu.unplug(ann())
    onu.plug_in(ann())
    wait(1h)
  })

  expect Journal.lines() == [
    "start vlan",
    "end vlan",
    "start profile",
    "abandon profile",
    "HWTC0000000A deregistered: vlan done, profile interrupted, billing canceled",
  ]
}

test "a unit that deregisters before it's operational has all its steps canceled" {
  onu.watch(desk => {
    desk.attach(ann(), slow_steps(["vlan", "billing"]), note)
    onu.send([Event { serial: ann(), state: :registered }])
    onu.unplug(ann())
  })

  expect Journal.lines() == ["HWTC0000000A deregistered: vlan canceled, billing canceled"]
}

test "no step starts for a unit that came and went within one batch" {
  onu.watch(desk => {
    desk.attach(ann(), slow_steps(["vlan"]), note)
    onu.send([
      Event { serial: ann(), state: :operational },
      Event { serial: ann(), state: :deregistered },
    ])
  })

  expect Journal.lines() == ["HWTC0000000A deregistered: vlan canceled"]
}

test "a step that never waits is still interrupted by an event that came while it ran" {
  // The step takes no simulated time, so the event arrives during it only if that takes none
  // either.
  sim.set_max_delay(0ms)
  onu.watch(desk => {
    var playbook = Playbook.new()
    playbook.add("vlan", serial => onu.Line.queue([Event { serial, state: :deregistered }]))
    playbook.add("billing", _ => Journal.add("billed"))
    desk.attach(ann(), playbook, note)
    onu.plug_in(ann())
  })

  expect Journal.lines() == ["HWTC0000000A deregistered: vlan interrupted, billing canceled"]
}

test "another unit's deregistration changes nothing" {
  onu.watch(desk => {
    desk.attach(ann(), slow_steps(["vlan"]), note)
    onu.plug_in(ann())
    onu.plug_in(bo())
    wait(5s)
    onu.unplug(bo())
  })

  expect Journal.lines() == ["start vlan", "end vlan", "HWTC0000000A completed: vlan done"]
}

test "a playbook that's attached again runs in the next registration, after the old step ends" {
  onu.watch(desk => {
    var playbook = Playbook.new()
    playbook.add("vlan", _ => {
      wait(10s)
      as_cleanup(() => wait(2s))
      Journal.add("undo vlan")
    })

    desk.attach(ann(), playbook, report => {
      note(report)
      desk.attach(ann(), slow_steps(["vlan"]), note)
    })

    onu.plug_in(ann())
    wait(1s)
    onu.unplug(ann())
    onu.plug_in(ann())
    expect desk.attach(ann(), slow_steps(["vlan"]), note) fails :already_attached
  })

  expect Journal.lines() == [
    "undo vlan",
    "HWTC0000000A deregistered: vlan interrupted",
    "start vlan",
    "end vlan",
    "HWTC0000000A completed: vlan done",
  ]
}

test "a playbook that a step has attached outlasts that step's interruption" {
  onu.watch(desk => {
    var playbook = Playbook.new()
    playbook.add("order another", _ => {
      desk.attach(bo(), slow_steps(["vlan"]), note)
      wait(forever)
    })

    desk.attach(ann(), playbook, note)
    onu.plug_in(bo())
    onu.plug_in(ann())
    wait(5s)
    onu.unplug(ann())
  })

  expect Journal.lines() == [
    "start vlan",
    "HWTC0000000A deregistered: order another interrupted",
    "end vlan",
    "ALCL0000000B completed: vlan done",
  ]
}

test "a playbook that on_end has attached is interrupted at once, like any other" {
  onu.watch(desk => {
    desk.attach(ann(), Playbook.new(), _ => desk.attach(ann(), slow_steps(["vlan"]), note))
    onu.plug_in(ann())
    wait(1s)
    onu.unplug(ann())
    wait(100ms)
    expect Journal.lines()
      == ["start vlan", "abandon vlan", "HWTC0000000A deregistered: vlan interrupted"]
  })
}

test "a repeated deregistration leaves a new order waiting" {
  onu.watch(desk => {
    onu.plug_in(ann())
    onu.unplug(ann())
    desk.attach(ann(), slow_steps(["vlan", "billing"]), note)
    onu.unplug(ann())
    wait(1h)
    expect Journal.lines().is_empty()
    onu.plug_in(ann())
  })

  expect Journal.lines().last() == "HWTC0000000A completed: vlan done, billing done"
}

test "a unit that has never been heard of can't deregister until it has registered" {
  onu.watch(desk => {
    desk.attach(bo(), slow_steps(["vlan", "billing"]), note)
    onu.unplug(bo())
    wait(1h)
    expect Journal.lines().is_empty()
    onu.send([
      Event { serial: bo(), state: :registered },
      Event { serial: bo(), state: :deregistered },
    ])
  })

  expect Journal.lines() == ["ALCL0000000B deregistered: vlan canceled, billing canceled"]
}

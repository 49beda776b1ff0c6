import onu { Event }
import tasks
import ./helpers { Journal, Lines, ann, bo, cy, note, slow_steps, wait }

with onu, Journal = Lines.new()

test "a playbook that has begun stops when a deregistration may have been missed" {
  onu.watch(desk => {
    desk.attach(ann(), slow_steps(["vlan", "billing"]), note)
    onu.plug_in(ann())
    wait(5s)
    onu.Line.queue([
      Event { serial: ann(), state: :deregistered },
      Event { serial: ann(), state: :operational },
    ])
    onu.drop_connection()
    wait(1m)

    // For all that the watch knows, it's still the same registration.
    expect desk.attach(ann(), slow_steps(["vlan"]), note) fails :already_ran("vlan")
  })

  expect Journal.lines() == [
    "start vlan",
    "abandon vlan",
    "HWTC0000000A terminal_lost: vlan interrupted, billing canceled",
  ]
}

test "a playbook that's still waiting outlasts the gap, and runs if its unit came up in it" {
  onu.watch(desk => {
    desk.attach(ann(), slow_steps(["vlan"]), note)
    onu.drop_connection()
    onu.Line.queue([Event { serial: ann(), state: :operational }])
    onu.drop_connection()
  })

  expect Journal.lines() == ["start vlan", "end vlan", "HWTC0000000A completed: vlan done"]
}

test "a unit that left in the gap is no longer taken to be operational" {
  onu.watch(desk => {
    onu.plug_in(bo())
    onu.Line.queue([Event { serial: bo(), state: :deregistered }])
    onu.drop_connection()
    desk.attach(bo(), slow_steps(["vlan"]), note)
    wait(1h)
    expect Journal.lines().is_empty()
    onu.plug_in(bo())
  })

  expect Journal.lines().last() == "ALCL0000000B completed: vlan done"
}

test "a terminal that gives no good answer is asked again each second" {
  answer: onu.Terminal.next_events = each(:lost, :malformed, :canceled)
  for _ in 0..100 { onu.Terminal.next_events.answer_next(answer) }
  onu.watch(desk => {
    desk.attach(ann(), slow_steps(["vlan"]), note)
    wait(9500ms)
    expect onu.Terminal.next_events.calls.size == 10
    onu.plug_in(ann())
  })

  expect Journal.lines().last() == "HWTC0000000A completed: vlan done"
}

test "the running step is canceled at once, without waiting for the terminal to come back" {
  onu.watch(desk => {
    desk.attach(ann(), slow_steps(["vlan"]), note)
    onu.plug_in(ann())
    wait(5s)
    onu.Line.drop()
    wait(100ms)
    expect Journal.lines().last() == "HWTC0000000A terminal_lost: vlan interrupted"
  })
}

test "a unit that's up is known to be so again after a call of the terminal has timed out" {
  tasks.limit_waits(1h, () => onu.watch(desk => {
    onu.plug_in(ann())
    onu.Terminal.next_events.answer_next(:timed_out)
    onu.plug_in(bo())
    desk.attach(ann(), slow_steps(["vlan"]), note)
  }))

  expect Journal.lines().last() == "HWTC0000000A completed: vlan done"
}

type Milliseconds = Int where 0 <= it <= 12

test "an order for a unit that's up is carried out, whatever became of the earlier calls" (
  first_watch_time: Milliseconds,
) {
  onu.Line.queue([Event { serial: ann(), state: :operational }])
  tasks.limit_waits(1ms * first_watch_time, () => onu.watch(_ => wait(forever)))
  tasks.limit_waits(24h, () => onu.watch(desk => {
    simulate(() => {
      onu.plug_in(bo())
      onu.drop_connection()
      onu.plug_in(bo())
    })

    wait(1h)  // Any fault is over by then.
    for serial in [ann(), bo()] { desk.attach(serial, slow_steps(["vlan"]), note) }
  }))

  expect Journal.lines().count(line => line.ends_with("completed: vlan done")) == 2
}

// The deregistration is among the events that the drop loses.
fn unplug_in_a_gap(serial: onu.Serial) {
  onu.Line.queue([Event { serial, state: :deregistered }])
  onu.drop_connection()
}

test "steps can run again if their unit left in the gap, and not if it stayed" {
  has_left = each(true, false)
  onu.watch(desk => {
    playbook = slow_steps(["vlan", "billing"])
    desk.attach(ann(), playbook, note)
    onu.plug_in(ann())
    wait(5s)
    if has_left { unplug_in_a_gap(ann()) } else { onu.drop_connection() }
    wait(1h)
    expect Journal.lines().last()
      == "HWTC0000000A terminal_lost: vlan interrupted, billing canceled"

    onu.plug_in(ann())
    if has_left {
      expect desk.attach(ann(), playbook, note) succeeds
      wait(1m)
      expect Journal.lines().last() == "HWTC0000000A completed: vlan done, billing done"
    } else {
      expect desk.attach(ann(), playbook, note) fails :already_ran("vlan")
    }
  })
}

test "a waiting playbook is canceled if its unit left in the gap, even if no unit is left" {
  onu.watch(desk => {
    for serial in [ann(), bo()] { desk.attach(serial, slow_steps(["vlan", "billing"]), note) }
    onu.send([Event { serial: ann(), state: :registered }])
    unplug_in_a_gap(ann())
    wait(1h)
    expect Journal.lines() == ["HWTC0000000A deregistered: vlan canceled, billing canceled"]
    onu.plug_in(bo())
  })

  expect Journal.lines().last() == "ALCL0000000B completed: vlan done, billing done"
}

// Gives an answer each minute, until it has none left.
type Scripted { answers: List<onu.Terminal.next_events> }

Scripted is onu.Terminal {
  fn next_events(edit self, _from_scratch: Bool) -> onu.Terminal.next_events {
    delay = if @answers.is_empty() { forever } else { 1m }
    if tasks.sleep(delay) is :woke { @answers.remove(0) } else { :canceled }
  }
}

fn states(serials: [onu.Serial], state: onu.UnitState) -> onu.Terminal.next_events {
  :events(serials.map(serial => Event { serial, state }))
}

test "a unit that's left out of the states leaves when they're called complete, and only then" {
  says_complete = each(true, false)
  serials = [ann(), bo(), cy()]
  var answers: List<onu.Terminal.next_events> = [
    states(serials, :registered),
    :lost,
    states([ann()], :operational),
    states([bo()], :operational),
  ]
  if says_complete { answers.push(:complete) }

  with onu.Terminal = Scripted { answers } {
    onu.watch(desk => {
      for serial in serials { desk.attach(serial, slow_steps(["vlan", "billing"]), note) }
      wait(5m)
      expect serials.map(serial => desk.report(serial)?.outcome) == [:completed, :completed, none]
      wait(2s)
      if says_complete {
        expect Journal.lines().last()
          == "ZTEG0000000C deregistered: vlan canceled, billing canceled"
      } else {
        wait(24h)
        expect desk.withdraw(cy())
      }
    })
  }
}

test "complete states touch only the units that haven't been mentioned since the latest loss" {
  answers: List<onu.Terminal.next_events> = [
    states([ann(), bo()], :registered),
    :complete,
    :lost,
    states([ann()], :registered),
    :lost,
    states([bo()], :registered),
    :complete,
    :complete,
  ]

  with onu.Terminal = Scripted { answers } {
    onu.watch(desk => {
      for serial in [ann(), bo(), cy()] { desk.attach(serial, slow_steps(["vlan"]), note) }
      wait(7m)
      expect Journal.lines().is_empty()
      wait(1h)
      expect Journal.lines() == ["HWTC0000000A deregistered: vlan canceled"]
      expect desk.withdraw(bo()) and desk.withdraw(cy())
    })
  }
}

test "a deregistration that's heard after a loss counts for a unit that was registered before it" {
  answers: List<onu.Terminal.next_events> = [
    states([ann()], :registered),
    :lost,
    :lost,
    states([ann(), bo()], :deregistered),
  ]

  with onu.Terminal = Scripted { answers } {
    onu.watch(desk => {
      for serial in [ann(), bo()] { desk.attach(serial, slow_steps(["vlan"]), note) }
      wait(1h)
      expect Journal.lines() == ["HWTC0000000A deregistered: vlan canceled"]
      expect desk.withdraw(bo())
    })
  }
}

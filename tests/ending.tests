import onu
import runs
import sim
import tasks
import ./helpers { Journal, Lines, Trouble, ann, bo, note, slow_steps, wait }

with onu, Journal = Lines.new()

// Leaves one playbook in its first step, and another waiting for its unit.
fn attach_two(desk: onu.Desk) {
  for serial in [ann(), bo()] {
    desk.attach(serial, slow_steps(["vlan", "billing"]), report => {
      expect tasks.sleep(1s) is :woke  // There's time to save the report.
      note(report)
    })
  }

  onu.plug_in(ann())
}

fn expect_both_stopped() {
  expect Journal.lines().sorted() == [
    "ALCL0000000B watch_ended: vlan canceled, billing canceled",
    "HWTC0000000A watch_ended: vlan interrupted, billing canceled",
    "abandon vlan",
    "start vlan",
  ]
}

test "a watch that's canceled or out of time has every playbook report first" {
  is_taking_orders = each(true, false)
  deadline = each(5s, forever)
  tasks.limit_waits(
    deadline,
    () => tasks.cancel_when(
      () => onu.watch(desk => {
        attach_two(desk)
        if is_taking_orders { wait(forever) }
      }),
      () => wait(6s),
    ),
  )

  expect_both_stopped()
}

test "if taking orders fails, every playbook reports, and the watch fails in the same way" {
  expect onu.watch(desk => {
    attach_two(desk)
    wait(5s)
    fail Trouble {}
  }) fails Trouble {}

  expect_both_stopped()
}

test "a watch that has ended refuses playbooks" {
  tasks.limit_waits(5s, () => onu.watch(desk => {
    desk.attach(ann(), slow_steps(["vlan"]), _ => {
      desk.attach(bo(), slow_steps(["vlan"]), note) catch refusal { Journal.add("{refusal}") }
    })
  }))

  expect Journal.lines() == ["the terminal is no longer being watched"]
}

test "an on_end that hangs doesn't hold up a cancel for more than 5 s" {
  began = Clock.monotonic()
  is_taking_orders = each(true, false)
  tasks.limit_waits(10s, () => onu.watch(desk => {
    desk.attach(ann(), slow_steps(["vlan"]), _ => wait(1h))
    if is_taking_orders { wait(forever) }
  }))

  expect 15s <= Clock.monotonic() - began < 16s
}

test "a watch that isn't canceled waits for the last on_end, however slow" {
  onu.watch(desk => {
    desk.attach(ann(), slow_steps(["vlan"]), report => {
      expect tasks.sleep(1h) is :woke
      note(report)
    })

    onu.plug_in(ann())
  })

  expect Journal.lines().last() == "HWTC0000000A completed: vlan done"
}

test "taking orders ends with the watch, even if a cancel reaches only the terminal's call" {
  simulate(() => onu.watch(desk => {
    desk.attach(ann(), onu.Playbook.new(), note)
    onu.plug_in(ann())
    onu.drop_connection()
    onu.unplug(ann())
  }))
}

// Takes 3 s to close its connection once it's canceled.
type SlowToHangUp {}

SlowToHangUp is onu.Terminal {
  fn next_events(self, from_scratch: Bool) -> onu.Terminal.next_events {
    answer = onu.Terminal.next_events(from_scratch)
    if tasks.is_canceled() { as_cleanup(() => wait(3s)) }
    answer
  }
}

test "no step goes on after a cancel, even while the terminal and the orders are being cleaned up" {
  with onu.Terminal = SlowToHangUp {} {
    tasks.limit_waits(9s, () => onu.watch(desk => {
      attach_two(desk)
      wait(forever)
      as_cleanup(() => wait(3s))
    }))
  }

  expect_both_stopped()
}

test "a step that ignores the watch's cancel doesn't make it a crash" {
  with onu.Terminal = SlowToHangUp {} {
    tasks.limit_waits(9s, () => onu.watch(desk => {
      var playbook = onu.Playbook.new()
      playbook.add("vlan", _ => loop { wait(1s) })
      desk.attach(ann(), playbook, note)
      onu.plug_in(ann())
    }))
  }

  expect Journal.lines() == ["HWTC0000000A watch_ended: vlan interrupted"]
}

test "a panic while taking orders ends the watch at once, with no further step and no report" {
  sim.allow_panics(1)
  expect tasks.isolated(() => onu.watch(desk => {
    attach_two(desk)
    wait(5s)
    panic("a bug")
  })) fails tasks.StopReport { .. }

  wait(1h)
  expect Journal.lines() == ["start vlan"]
}

test "a run that takes orders keeps the watch going, until a cancel stops it and its playbooks" {
  began = Clock.monotonic()
  tasks.limit_waits(65s, () => onu.watch(desk => {
    _ = runs.start(() => {
      wait(1m)
      expect attach_two(desk) succeeds
      wait(forever)
    })
  }))

  expect_both_stopped()
  expect Clock.monotonic() - began < 67s
}

test "a failure to take orders doesn't stop a run that the operator's code started" {
  expect onu.watch(_ => {
    _ = runs.start(() => Journal.add("{tasks.sleep(1h)}"))
    fail Trouble {}
  }) fails Trouble {}

  expect Journal.lines() == ["woke"]
}

test "the code that takes orders has the watch's deadline" {
  tasks.limit_waits(5s, () => onu.watch(_ => {
    expect 4s < tasks.deadline_left() <= 5s
    wait(forever)
    expect tasks.cancel_reason() == :timed_out
  }))
}

test "the code that takes orders is canceled from the start if the watch is" {
  tasks.cancel_when(
    () => {
      wait(forever)
      onu.watch(_ => { expect tasks.is_canceled() })
    },
    () => wait(1s),
  )
}

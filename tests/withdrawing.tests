// Examples of `withdraw`. The two withdraw_and_forget files try it with generated actions.

import onu { Desk, Playbook, Report }
import runs
import sim
import tasks
import ./helpers {
  Journal, Lines, Trouble, ann, expect_none_after_restart, leave_a_withdrawn_order, listed, note,
  saved_report, slow_steps, slow_to_stop, started, wait, watch_until_killed, whole_order,
}

with onu, Journal = Lines.new()

test "a waiting playbook can be withdrawn and replaced" {
  onu.watch(desk => {
    expect not desk.withdraw(ann())
    desk.attach(ann(), slow_steps(["silver"]), note)
    expect desk.withdraw(ann())
    desk.attach(ann(), slow_steps(["gold"]), note)
    onu.plug_in(ann())
    wait(1m)
    expect not desk.withdraw(ann())
    expect desk.report(ann())?.outcome == :completed
  })

  expect Journal.lines() == [
    "HWTC0000000A withdrawn: silver canceled",
    "start gold",
    "end gold",
    "HWTC0000000A completed: gold done",
  ]
}

test "withdrawing interrupts the running step, and waits for it" {
  onu.watch(desk => {
    desk.attach(ann(), slow_steps(["vlan", "billing"]), note)
    onu.plug_in(ann())
    wait(5s)
    expect desk.withdraw(ann())
    expect Journal.lines() == [
      "start vlan",
      "abandon vlan",
      "HWTC0000000A withdrawn: vlan interrupted, billing canceled",
    ]
  })
}

test "a step can withdraw its own playbook" {
  onu.watch(desk => {
    var playbook = Playbook.new()
    playbook.add("check order", serial => { expect desk.withdraw(serial) })
    playbook.add("billing", _ => Journal.add("billed"))
    desk.attach(ann(), playbook, note)
    onu.plug_in(ann())
  })

  expect Journal.lines() == ["HWTC0000000A withdrawn: check order interrupted, billing canceled"]
}

test "withdrawing a playbook that has just ended waits for its step, so another can be attached" {
  ending = each("deregistered", "terminal_lost", "withdrawn")
  onu.watch(desk => {
    desk.attach(ann(), slow_to_stop(["silver"], 2s), note)
    onu.plug_in(ann())
    wait(5s)
    match ending {
      "deregistered" => onu.unplug(ann())
      "terminal_lost" => onu.drop_connection()

      // This caller runs out of time before the step has returned.
      else => expect tasks.limit_waits(1s, () => desk.withdraw(ann()))
    }

    expect Journal.lines().is_empty()
    expect not desk.withdraw(ann())
    desk.attach(ann(), slow_steps(["gold"]), note)
    onu.plug_in(ann())
  })

  expect Journal.lines() == [
    "undo silver",
    "HWTC0000000A {ending}: silver interrupted",
    "start gold",
    "end gold",
    "HWTC0000000A completed: gold done",
  ]
}

test "a playbook with no steps, which ends as it's attached, can be replaced at once" {
  onu.watch(desk => {
    desk.attach(ann(), Playbook.new(), note)
    expect not desk.withdraw(ann())
    desk.attach(ann(), slow_steps(["gold"]), note)
    onu.plug_in(ann())
  })

  expect Journal.lines()
    == ["HWTC0000000A completed: ", "start gold", "end gold", "HWTC0000000A completed: gold done"]
}

test "of two operators who withdraw at once, one stops the playbook, and both wait for its step" {
  simulate(only: [], () => onu.watch(desk => {
    desk.attach(ann(), slow_to_stop(["silver"], 2s), note)
    onu.plug_in(ann())
    wait(5s)
    answers = tasks.map_index(2, _ => {
      has_stopped_it = desk.withdraw(ann())
      expect Journal.lines().has("undo silver")
      has_stopped_it
    })

    expect answers.sorted() == [false, true]
  }))
}

test "an interrupted step that withdraws its own playbook waits for itself only in a cleanup" {
  is_in_cleanup = each(true, false)
  onu.watch(desk => {
    var playbook = Playbook.new()
    playbook.add("vlan", serial => {
      wait(forever)
      began = Clock.monotonic()
      if is_in_cleanup {
        expect not as_cleanup(() => desk.withdraw(serial))
      } else {
        expect not desk.withdraw(serial)
      }

      Journal.add("waited {(Clock.monotonic() - began + 500ms).seconds()} s")
    })

    desk.attach(ann(), playbook, note)
    onu.plug_in(ann())
    wait(5s)
    onu.unplug(ann())
  })

  expect Journal.lines() == [
    "waited {if is_in_cleanup { 5 } else { 0 }} s",
    "HWTC0000000A deregistered: vlan interrupted",
  ]
}

// Waiting for the save.

test "with storage, withdrawing stops the playbook at once, and returns once that's saved" {
  onu.watch_with_storage(desk => {
    desk.attach(ann(), slow_steps(["vlan", "billing"]), note)
    onu.plug_in(ann())
    wait(5s)
    onu.Shelf.set_health(:failing)
    ended = "HWTC0000000A withdrawn: vlan interrupted, billing canceled"
    _ = tasks.all(
      () => {
        // The second call follows one that ran out of time, and has to wait too.
        is_second_call = each(true, false)
        if is_second_call { expect tasks.limit_waits(1s, () => desk.withdraw(ann())) }
        expect desk.withdraw(ann()) == not is_second_call
        expect saved_report(ann()) == ended
      },
      () => {
        wait(100ms)
        expect Journal.lines() == ["start vlan", "abandon vlan", ended]
        wait(1h)
        onu.Shelf.set_health(:working)
      },
    )
  })
}

test "withdrawing waits for no save if there's no withdrawal to save" {
  onu.watch_with_storage(desk => {
    onu.Shelf.set_health(:failing)
    expect desk.attach(ann(), slow_steps(["vlan"]), note) fails :not_saved
    expect tasks.within(1s, () => desk.withdraw(ann())) is :whole(false)
    onu.Shelf.set_health(:working)
  })
}

test "withdraw returns after its save, though a new order runs out of time as that ends" {
  simulate(only: [], () => onu.watch_with_storage(desk => {
    onu.Shelf.set_delay(50ms)
    desk.attach(ann(), slow_steps(["silver"]), note)
    _ = tasks.all(
      () => {
        expect tasks.within(1s, () => desk.withdraw(ann())) is :whole(true)
      },
      () => {
        wait(10ms)
        tasks.limit_waits(45ms, () => desk.attach(ann(), slow_steps(["gold"]), note)) catch _ {}
      },
    )

    onu.plug_in(ann())
  }))
}

test "a withdrawn order comes back as restarted if a canceled watch couldn't save it" {
  tasks.limit_waits(10s, () => onu.watch_with_storage(desk => {
    desk.attach(ann(), whole_order(), note)
    onu.Shelf.set_health(:failing)
    expect desk.withdraw(ann())
  }))

  expect Journal.lines()
    == ["HWTC0000000A withdrawn: vlan canceled, profile canceled, billing canceled"]
  onu.Shelf.set_health(:working)
  onu.watch_with_storage(desk => { expect desk.report(ann())?.outcome == :restarted })
}

test "withdraw still waits for a save if its order is forgotten first" {
  watch_until_killed(desk => {
    is_forgotten_by_on_end = each(true, false)
    desk.attach(ann(), whole_order(), _ => if is_forgotten_by_on_end { _ = desk.forget(ann()) })
    onu.Shelf.set_health(:failing)
    _ = tasks.all(
      () => {
        // The second call follows one that ran out of time, and has to wait too.
        is_second_call = each(true, false)
        if is_second_call { expect tasks.limit_waits(2s, () => desk.withdraw(ann())) }
        expect desk.withdraw(ann()) == not is_second_call
        expect saved_report(ann()) == "none"
      },
      () => {
        wait(1s)
        expect tasks.limit_waits(1h, () => desk.forget(ann())) == not is_forgotten_by_on_end
        onu.Shelf.set_health(:working)
      },
    )
  })

  expect_none_after_restart()
}

test "withdraw doesn't wait for a forgetting if the withdrawal was saved already" {
  onu.watch_with_storage(desk => {
    leave_a_withdrawn_order(desk)
    onu.Shelf.set_health(:failing)
    expect tasks.limit_waits(1s, () => desk.forget(ann()))
    expect tasks.within(1s, () => desk.withdraw(ann())) is :whole(false)
    onu.Shelf.set_health(:working)
  })
}

// An order that hasn't been accepted yet.

const withdrawn = "HWTC0000000A withdrawn: vlan canceled, profile canceled, billing canceled"

// Runs `offer` with saves of 2 s, and `meanwhile` from 1 s into the first.
fn during_save<E>(offer: fn() fails E, meanwhile: concurrent fn() fails E) fails E {
  onu.Shelf.set_delay(2s)
  _ = tasks.all(offer, () => {
    wait(1s)
    meanwhile()
  })
}

test "an order that's withdrawn while it's being saved is accepted, and runs no step" {
  simulate(only: [], () => onu.watch_with_storage(desk => {
    onu.plug_in(ann())
    during_save(
      () => desk.attach(ann(), whole_order(), note),
      () => {
        expect desk.withdraw(ann())
        expect saved_report(ann()) == withdrawn
        expect desk.forget(ann())
      },
    )
  }))

  expect Journal.lines() == [withdrawn]
}

test "an order that's being saved stays withdrawn if withdraw's caller runs out of time" {
  onu.watch_with_storage(desk => {
    onu.plug_in(ann())
    during_save(
      () => desk.attach(ann(), whole_order(), note),
      () => {
        began = Clock.monotonic()
        expect tasks.limit_waits(500ms, () => desk.withdraw(ann()))
        expect 500ms <= Clock.monotonic() - began < 600ms
      },
    )
  })

  expect Journal.lines() == [withdrawn]
  expect saved_report(ann()) == withdrawn
}

test "of two operators who withdraw an order that's being saved, one stops it, and both wait" {
  simulate(only: [], () => onu.watch_with_storage(desk => {
    during_save(
      () => desk.attach(ann(), whole_order(), note),
      () => {
        answers = tasks.map_index(2, _ => {
          has_stopped_it = desk.withdraw(ann())
          expect saved_report(ann()) == withdrawn
          has_stopped_it
        })

        expect answers.sorted() == [false, true]
      },
    )
  }))
}

test "withdraw returns false if the order being saved is refused, and leaves the next alone" {
  is_failing = each(true, false)
  onu.watch_with_storage(desk => {
    onu.plug_in(ann())
    if is_failing { onu.Shelf.set_health(:failing) }
    during_save(
      () => {
        patience = if is_failing { forever } else { 1.5s }
        expect tasks.limit_waits(
          patience,
          () => desk.attach(ann(), whole_order(), note),
        ) fails :not_saved
        onu.Shelf.set_health(:working)
        desk.attach(ann(), slow_steps(["gold"]), note)
      },
      () => {
        expect tasks.within(if is_failing { 1.1s } else { 600ms }, () => desk.withdraw(ann()))
          is :whole(false)
      },
    )
  })

  expect Journal.lines() == ["start gold", "end gold", "HWTC0000000A completed: gold done"]
}

test "an order with no step to run completes, and can be forgotten once withdraw returns false" {
  onu.watch_with_storage(desk => {
    during_save(
      () => desk.attach(ann(), Playbook.new(), note),
      () => {
        expect not tasks.limit_waits(100ms, () => desk.withdraw(ann()))
        expect not desk.withdraw(ann())
        expect desk.forget(ann())
      },
    )
  })

  expect Journal.lines() == ["HWTC0000000A completed: "]
}

test "a restarted order that's withdrawn while its resume is being saved stays withdrawn" {
  ended = "HWTC0000000A withdrawn: vlan done, profile done, billing canceled"
  watch_until_killed(desk => {
    desk.attach(ann(), whole_order(), note)
    onu.plug_in(ann())
    wait(15s)
  })

  watch_until_killed(
    desk => during_save(
      () => desk.resume(ann(), whole_order(), note, took_effect: true),
      () => { expect desk.withdraw(ann()) },
    )
  )

  onu.watch_with_storage(desk => {
    expect "{try desk.report(ann())}" == ended
    expect listed(desk).is_empty()
  })

  expect Journal.lines() == ["start vlan", "end vlan", "start profile", ended]
}

test "withdraw returns false at once if the watch ends while the order is being saved" {
  onu.Shelf.set_delay(4s)
  began = Clock.monotonic()
  expect onu.watch_with_storage(desk => {
    _ = runs.start(() => {
      expect desk.attach(ann(), whole_order(), note) fails :watch_ended
      Journal.add("refused")
    })

    _ = runs.start(() => {
      wait(1s)
      expect not desk.withdraw(ann())
      expect 2s <= Clock.monotonic() - began < 2.1s
      Journal.add("not withdrawn")
    })

    wait(2s)
    fail Trouble {}
  }) fails Trouble {}

  onu.watch_with_storage(desk => { expect desk.report(ann()) is none })
  expect Journal.lines().sorted() == ["not withdrawn", "refused"]
}

// An order that's about to be resumed.

// Unplugs Ann's unit during a "vlan" that takes 3 s to return, and returns 1 s later.
fn unplug_during_step(desk: Desk, take on_end: later fn(Report)) {
  desk.attach(ann(), slow_to_stop(["vlan", "profile", "billing"], 3s), on_end)
  onu.plug_in(ann())
  wait(5s)
  onu.unplug(ann())
  wait(1s)
}

fn resume_at_once(desk: Desk, report: Report) {
  note(report)
  expect desk.resume(ann(), whole_order(), note) succeeds
}

const interrupted = "vlan interrupted, profile canceled, billing canceled"

fn withdraw_before_resume(desk: Desk, is_back: Bool) {
  unplug_during_step(desk, report => resume_at_once(desk, report))
  if is_back { onu.plug_in(ann()) }
  began = Clock.monotonic()
  expect desk.withdraw(ann())
  expect 1.9s < Clock.monotonic() - began < 2.1s
  expect desk.forget(ann())
  onu.plug_in(ann())
}

test "an order that's resumed while withdraw waits for its step is withdrawn too" {
  (has_storage, is_back) = (each(true, false), each(true, false))
  sim.set_max_delay(5ms)
  simulate(only: [], () => if has_storage {
    onu.watch_with_storage(desk => withdraw_before_resume(desk, is_back))
  } else {
    onu.watch(desk => withdraw_before_resume(desk, is_back))
  })

  expect Journal.lines() == [
    "undo vlan",
    "HWTC0000000A deregistered: {interrupted}",
    "HWTC0000000A withdrawn: {interrupted}",
  ]
}

test "a new order that's attached while withdraw waits for a step is left alone" {
  simulate(only: [], () => onu.watch(desk => {
    unplug_during_step(desk, _ => { expect desk.attach(ann(), whole_order(), note) succeeds })
    expect not desk.withdraw(ann())
    onu.plug_in(ann())
  }))

  expect Journal.lines().last() == "HWTC0000000A completed: vlan done, profile done, billing done"
}

test "a resume is left alone once withdraw has run out of time, or its caller was stopped" {
  is_stopped = each(true, false)
  onu.watch(desk => {
    unplug_during_step(desk, report => resume_at_once(desk, report))
    if is_stopped {
      sim.allow_panics(1)
      expect tasks.isolated(
        () => tasks.all(
          () => desk.withdraw(ann()),
          () => {
            wait(1s)
            panic("a bug in the request")
          },
        )
      ) fails tasks.StopReport { .. }
    } else {
      expect not tasks.limit_waits(1s, () => desk.withdraw(ann()))
    }

    onu.plug_in(ann())
  })

  expect started() == ["vlan", "profile", "billing"]
}

// Withdrawing an order that hasn't been accepted yet, or that's about to be resumed.

import onu { Desk, Playbook, Report }
import runs
import sim
import tasks
import ./helpers {
  Journal, Lines, Trouble, ann, listed, note, saved_report, slow_steps, slow_to_stop, started, wait,
  watch_until_killed, whole_order,
}

with onu, Journal = Lines.new()

const withdrawn = "HWTC0000000A withdrawn: vlan canceled, profile canceled, billing canceled"

// Runs `offer` with saves of 2 s, and `meanwhile` from 1 s into the first.
fn during_save<E>(offer: fn() fails E, meanwhile: concurrent fn() fails E) fails E {
  onu.Shelf.set_delay(2s)
  _ = tasks.all(offer, () => {
    wait(1s)
    meanwhile()
  })
}

test "an order that's withdrawn while it's being saved is accepted, and runs no step" {
  simulate(only: [], () => onu.watch_with_storage(desk => {
    onu.plug_in(ann())
    during_save(
      () => desk.attach(ann(), whole_order(), note),
      () => {
        expect desk.withdraw(ann())
        expect saved_report(ann()) == withdrawn
        expect desk.forget(ann())
      },
    )
  }))

  expect Journal.lines() == [withdrawn]
}

test "a cancel of the caller cuts only the wait short" {
  onu.watch_with_storage(desk => {
    onu.plug_in(ann())
    during_save(
      () => desk.attach(ann(), whole_order(), note),
      () => {
        began = Clock.monotonic()
        expect tasks.limit_waits(500ms, () => desk.withdraw(ann()))
        expect 500ms <= Clock.monotonic() - began < 600ms
      },
    )
  })

  expect Journal.lines() == [withdrawn]
  expect saved_report(ann()) == withdrawn
}

test "of two operators who withdraw it, one stops it, and both wait for the save" {
  simulate(only: [], () => onu.watch_with_storage(desk => {
    during_save(
      () => desk.attach(ann(), whole_order(), note),
      () => {
        answers = tasks.map_index(2, _ => {
          has_stopped_it = desk.withdraw(ann())
          expect saved_report(ann()) == withdrawn
          has_stopped_it
        })

        expect answers.sorted() == [false, true]
      },
    )
  }))
}

test "if the order is refused, withdraw returns false, and the next order is left alone" {
  is_failing = each(true, false)
  onu.watch_with_storage(desk => {
    onu.plug_in(ann())
    if is_failing { onu.Shelf.set_health(:failing) }
    during_save(
      () => {
        patience = if is_failing { forever } else { 1.5s }
        expect tasks.limit_waits(
          patience,
          () => desk.attach(ann(), whole_order(), note),
        ) fails :not_saved
        onu.Shelf.set_health(:working)
        desk.attach(ann(), slow_steps(["gold"]), note)
      },
      () => {
        expect tasks.within(if is_failing { 1.1s } else { 600ms }, () => desk.withdraw(ann()))
          is :whole(false)
      },
    )
  })

  expect Journal.lines() == ["start gold", "end gold", "HWTC0000000A completed: gold done"]
}

test "an order with no step to run completes, and can be forgotten once withdraw returns false" {
  onu.watch_with_storage(desk => {
    during_save(
      () => desk.attach(ann(), Playbook.new(), note),
      () => {
        expect not tasks.limit_waits(100ms, () => desk.withdraw(ann()))
        expect not desk.withdraw(ann())
        expect desk.forget(ann())
      },
    )
  })

  expect Journal.lines() == ["HWTC0000000A completed: "]
}

// Unplugs Ann's unit during a "vlan" that takes 3 s to return, and returns 1 s later.
fn unplug_during_step(desk: Desk, take on_end: later fn(Report)) {
  desk.attach(ann(), slow_to_stop(["vlan", "profile", "billing"], 3s), on_end)
  onu.plug_in(ann())
  wait(5s)
  onu.unplug(ann())
  wait(1s)
}

fn resume_at_once(desk: Desk, report: Report) {
  note(report)
  expect desk.resume(ann(), whole_order(), note) succeeds
}

const interrupted = "vlan interrupted, profile canceled, billing canceled"

fn withdraw_before_resume(desk: Desk, is_back: Bool) {
  unplug_during_step(desk, report => resume_at_once(desk, report))
  if is_back { onu.plug_in(ann()) }
  began = Clock.monotonic()
  expect desk.withdraw(ann())
  expect 1.9s < Clock.monotonic() - began < 2.1s
  expect desk.forget(ann())
  onu.plug_in(ann())
}

test "an order that's resumed while withdraw waits for its step is withdrawn too" {
  (has_storage, is_back) = (each(true, false), each(true, false))
  sim.set_max_delay(5ms)
  simulate(only: [], () => if has_storage {
    onu.watch_with_storage(desk => withdraw_before_resume(desk, is_back))
  } else {
    onu.watch(desk => withdraw_before_resume(desk, is_back))
  })

  expect Journal.lines() == [
    "undo vlan",
    "HWTC0000000A deregistered: {interrupted}",
    "HWTC0000000A withdrawn: {interrupted}",
  ]
}

test "a new order that's attached then is left alone" {
  simulate(only: [], () => onu.watch(desk => {
    unplug_during_step(desk, _ => { expect desk.attach(ann(), whole_order(), note) succeeds })
    expect not desk.withdraw(ann())
    onu.plug_in(ann())
  }))

  expect Journal.lines().last() == "HWTC0000000A completed: vlan done, profile done, billing done"
}

test "so is one that's resumed after withdraw has run out of time, or its caller was stopped" {
  is_stopped = each(true, false)
  onu.watch(desk => {
    unplug_during_step(desk, report => resume_at_once(desk, report))
    if is_stopped {
      sim.allow_panics(1)
      expect tasks.isolated(
        () => tasks.all(
          () => desk.withdraw(ann()),
          () => {
            wait(1s)
            panic("a bug in the request")
          },
        )
      ) fails tasks.StopReport { .. }
    } else {
      expect not tasks.limit_waits(1s, () => desk.withdraw(ann()))
    }

    onu.plug_in(ann())
  })

  expect started() == ["vlan", "profile", "billing"]
}

test "a restarted order that's withdrawn while its resume is being saved stays withdrawn" {
  ended = "HWTC0000000A withdrawn: vlan done, profile done, billing canceled"
  watch_until_killed(desk => {
    desk.attach(ann(), whole_order(), note)
    onu.plug_in(ann())
    wait(15s)
  })

  watch_until_killed(
    desk => during_save(
      () => desk.resume(ann(), whole_order(), note, took_effect: true),
      () => { expect desk.withdraw(ann()) },
    )
  )

  onu.watch_with_storage(desk => {
    expect "{try desk.report(ann())}" == ended
    expect listed(desk).is_empty()
  })

  expect Journal.lines() == ["start vlan", "end vlan", "start profile", ended]
}

test "withdraw returns false at once if the watch ends while the order is being saved" {
  onu.Shelf.set_delay(4s)
  began = Clock.monotonic()
  expect onu.watch_with_storage(desk => {
    _ = runs.start(() => {
      expect desk.attach(ann(), whole_order(), note) fails :watch_ended
      Journal.add("refused")
    })

    _ = runs.start(() => {
      wait(1s)
      expect not desk.withdraw(ann())
      expect 2s <= Clock.monotonic() - began < 2.1s
      Journal.add("not withdrawn")
    })

    wait(2s)
    fail Trouble {}
  }) fails Trouble {}

  onu.watch_with_storage(desk => { expect desk.report(ann()) is none })
  expect Journal.lines().sorted() == ["not withdrawn", "refused"]
}

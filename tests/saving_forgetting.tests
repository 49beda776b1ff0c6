import onu { Desk }
import tasks
import ./helpers {
  Journal, Lines, ann, bo, note, saved_report, slow_steps, wait, watch_until_killed, whole_order,
}

with onu, Journal = Lines.new()

fn leave_a_withdrawn_order(desk: Desk) {
  desk.attach(ann(), whole_order(), note)
  expect desk.withdraw(ann())
  wait(1m)
}

// Checks that `call` takes this long, give or take the delays of a simulation.
fn expect_to_take(time: Duration, call: fn()) {
  began = Clock.monotonic()
  call()
  expect time <= Clock.monotonic() - began < time + 100ms
}

fn expect_none_after_restart() {
  onu.watch_with_storage(desk => { expect desk.report(ann()) is none })
}

test "an order is dropped at once, and forget returns when that's saved" {
  watch_until_killed(desk => {
    leave_a_withdrawn_order(desk)
    onu.Shelf.set_delay(2s)
    _ = tasks.all(
      () => expect_to_take(2s, () => { expect desk.forget(ann()) }),
      () => {
        wait(1s)
        expect desk.report(ann()) is none
      },
    )
  })

  expect_none_after_restart()
}

test "while saves fail, it waits until they work again" {
  watch_until_killed(desk => {
    leave_a_withdrawn_order(desk)
    onu.Shelf.set_health(each(onu.Health.failing, onu.Health.seeming_to_fail))
    _ = tasks.all(
      () => {
        expect desk.forget(ann())
        expect onu.Shelf.health() == :working
      },
      () => {
        wait(1h)
        expect desk.report(ann()) is none
        onu.Shelf.set_health(:working)
      },
    )
  })

  expect_none_after_restart()
}

test "a save that was already under way doesn't count" {
  watch_until_killed(desk => {
    desk.attach(ann(), whole_order(), note)
    onu.plug_in(ann())
    wait(5s)
    onu.Shelf.set_delay(2s)
    onu.unplug(ann())
    wait(1s)
    expect desk.forget(ann())
  })

  expect_none_after_restart()
}

test "a cancel of the caller cuts only the wait short, and a second call waits too" {
  watch_until_killed(desk => {
    leave_a_withdrawn_order(desk)
    onu.Shelf.set_delay(2s)
    patience = each(0s, 1s)
    expect_to_take(patience, () => { expect tasks.limit_waits(patience, () => desk.forget(ann())) })
    expect desk.report(ann()) is none and saved_report(ann()) != "none"
    expect not desk.forget(ann())
  })

  expect_none_after_restart()
}

test "forget waits for no save if there's no forgetting to save" {
  onu.watch_with_storage(desk => {
    leave_a_withdrawn_order(desk)
    expect desk.forget(ann())
    onu.Shelf.set_health(:failing)
    expect desk.attach(ann(), whole_order(), note) fails :not_saved
    expect tasks.within(1s, () => desk.forget(ann())) is :whole(false)
    onu.Shelf.set_health(:working)
  })
}

test "a new order doesn't hold forget up, whether it shares its save or comes after" {
  onu.watch_with_storage(desk => {
    leave_a_withdrawn_order(desk)
    onu.Shelf.set_delay(2s)

    // This save takes the first 2 s, so the forgetting goes in the next.
    expect tasks.limit_waits(500ms, () => desk.attach(bo(), whole_order(), note)) fails :not_saved
    is_sharing = each(true, false)
    _ = tasks.all(
      () => expect_to_take(3.5s, () => { expect desk.forget(ann()) }),
      () => {
        wait(if is_sharing { 1s } else { 2s })
        desk.attach(ann(), slow_steps(["gold"]), note)
      },
    )

    expect saved_report(ann()) == "HWTC0000000A restarted: gold canceled"
    onu.plug_in(ann())
  })
}

test "a new order that's refused doesn't bring the forgotten one back" {
  watch_until_killed(desk => {
    leave_a_withdrawn_order(desk)
    onu.Shelf.set_health(each(onu.Health.failing, onu.Health.seeming_to_fail))
    _ = tasks.all(
      () => { expect desk.forget(ann()) },
      () => {
        wait(500ms)
        expect desk.attach(ann(), slow_steps(["gold"]), note) fails :not_saved
        onu.Shelf.set_health(:working)
      },
    )
  })

  expect_none_after_restart()
}

test "a watch that's canceled while an order is being forgotten still saves that" {
  tasks.limit_waits(61s, () => onu.watch_with_storage(desk => {
    leave_a_withdrawn_order(desk)
    onu.Shelf.set_delay(2s)
    expect desk.forget(ann())
    expect tasks.is_canceled()
  }))

  expect_none_after_restart()
}

test "withdraw still waits for a save if its order is forgotten first" {
  watch_until_killed(desk => {
    is_forgotten_by_on_end = each(true, false)
    desk.attach(ann(), whole_order(), _ => if is_forgotten_by_on_end { _ = desk.forget(ann()) })
    onu.Shelf.set_health(:failing)
    _ = tasks.all(
      () => {
        // The second call follows one that ran out of time, and has to wait too.
        is_second_call = each(true, false)
        if is_second_call { expect tasks.limit_waits(2s, () => desk.withdraw(ann())) }
        expect desk.withdraw(ann()) == not is_second_call
        expect saved_report(ann()) == "none"
      },
      () => {
        wait(1s)
        expect tasks.limit_waits(1h, () => desk.forget(ann())) == not is_forgotten_by_on_end
        onu.Shelf.set_health(:working)
      },
    )
  })

  expect_none_after_restart()
}

test "but not if the withdrawal was saved already" {
  onu.watch_with_storage(desk => {
    leave_a_withdrawn_order(desk)
    onu.Shelf.set_health(:failing)
    expect tasks.limit_waits(1s, () => desk.forget(ann()))
    expect tasks.within(1s, () => desk.withdraw(ann())) is :whole(false)
    onu.Shelf.set_health(:working)
  })
}

test "a second forget drops a newer order, if one has stopped in between" {
  onu.watch_with_storage(desk => {
    leave_a_withdrawn_order(desk)
    onu.Shelf.set_delay(2s)
    expect tasks.limit_waits(1s, () => desk.forget(ann()))
    desk.attach(ann(), whole_order(), note)
    for state in [onu.UnitState.registered, :deregistered] {
      onu.send([onu.Event { serial: ann(), state }])
    }

    wait(1s)
    expect desk.list().map(report => report.outcome) == [:deregistered]
    expect desk.forget(ann())
    expect desk.report(ann()) is none
  })
}

// Examples of `forget`. The two withdraw_and_forget files try it with generated actions.

import onu
import tasks
import ./helpers {
  Journal, Lines, ann, bo, cy, expect_none_after_restart, leave_a_withdrawn_order, listed, note,
  reports, saved_report, slow_steps, slow_to_stop, started, wait, watch_until_killed, whole_order,
}

with onu, Journal = Lines.new()

test "a forgotten order has no report, can't be resumed, and makes way for a new one" {
  onu.watch(desk => {
    desk.attach(ann(), whole_order(), note)
    onu.plug_in(ann())
    wait(15s)
    onu.unplug(ann())
    wait(1s)
    expect desk.forget(ann())
    expect desk.report(ann()) is none and desk.list().is_empty()
    expect desk.resume(ann(), whole_order(), note) fails :nothing_to_resume
    expect not desk.forget(ann())

    desk.attach(ann(), whole_order(), note)
    onu.plug_in(ann())
  })

  expect started() == ["vlan", "profile", "vlan", "profile", "billing"]
  expect reports() == [
    "HWTC0000000A deregistered: vlan done, profile interrupted, billing canceled",
    "HWTC0000000A completed: vlan done, profile done, billing done",
  ]
}

test "a restarted order that's forgotten doesn't come back, and the others do" {
  (a, b) = (bo(), ann())
  restarted =
    [a, b].map(serial => "{serial} restarted: vlan canceled, profile canceled, billing canceled")
  watch_until_killed(desk => for serial in [a, b] { desk.attach(serial, whole_order(), note) })
  watch_until_killed(desk => {
    expect listed(desk) == restarted
    expect not desk.withdraw(a)
    expect listed(desk) == restarted
    expect desk.forget(a)
  })

  onu.watch_with_storage(desk => {
    expect listed(desk) == restarted[1..]
    expect desk.report(a) is none
  })

  expect Journal.lines().is_empty()
}

test "an open playbook can't be forgotten, nor a serial that has had no order" {
  onu.watch_with_storage(desk => {
    desk.attach(ann(), whole_order(), note)
    expect not desk.forget(ann())
    onu.plug_in(ann())
    wait(15s)
    expect not desk.forget(ann())

    if each(true, false) { onu.plug_in(cy()) }
    expect not desk.forget(cy())
  })

  expect started() == ["vlan", "profile", "billing"]
  expect reports() == ["HWTC0000000A completed: vlan done, profile done, billing done"]
  expect onu.Shelf.records().map(record => record.key) == ["{ann()}"]
}

test "a playbook's own on_end can forget it" {
  onu.watch_with_storage(desk => {
    desk.attach(ann(), whole_order(), report => {
      note(report)
      Journal.add("forgotten: {desk.forget(ann())}")
    })

    onu.plug_in(ann())
    wait(15s)
    onu.unplug(ann())
    wait(1s)
    expect desk.list().is_empty()
  })

  expect reports() == [
    "HWTC0000000A deregistered: vlan done, profile interrupted, billing canceled",
    "forgotten: true",
  ]
}

test "a playbook that has ended can't be forgotten until its step has returned" {
  onu.watch_with_storage(desk => {
    desk.attach(ann(), slow_to_stop(["vlan", "profile", "billing"], 3s), note)
    onu.plug_in(ann())
    wait(5s)
    onu.unplug(ann())
    wait(1s)
    expect not desk.forget(ann())
    wait(3s)
    expect reports()
      == ["HWTC0000000A deregistered: vlan interrupted, profile canceled, billing canceled"]
    expect desk.forget(ann())
  })
}

test "a forgotten order's steps can't run again in the same registration, even after a restart" {
  watch_until_killed(desk => {
    desk.attach(ann(), whole_order(), note)
    onu.plug_in(ann())
    wait(1m)
    expect desk.forget(ann())
    expect desk.attach(ann(), whole_order(), note) fails :already_ran("vlan")
  })

  onu.watch_with_storage(desk => {
    onu.send([])
    expect desk.report(ann()) is none
    expect desk.attach(ann(), slow_steps(["billing"]), note) fails :already_ran("billing")
    onu.unplug(ann())
    desk.attach(ann(), slow_steps(["billing"]), note)
    onu.plug_in(ann())
  })

  expect started() == ["vlan", "profile", "billing", "billing"]
}

test "an order can't be forgotten while another for its serial is being saved" {
  onu.watch_with_storage(desk => {
    desk.attach(ann(), slow_steps(["silver"]), note)
    expect desk.withdraw(ann())
    onu.Shelf.set_delay(2s)
    onu.Shelf.set_health(:failing)
    _ = tasks.all(
      () => {
        expect desk.attach(ann(), slow_steps(["gold"]), note) fails :not_saved
      },
      () => {
        wait(1s)
        expect not desk.forget(ann())
      },
    )

    onu.Shelf.set_health(:working)
    expect desk.report(ann())?.outcome == :withdrawn
  })

  expect saved_report(ann()) == "HWTC0000000A withdrawn: silver canceled"
}

test "an order can't be forgotten once the watch has ended" {
  tasks.limit_waits(5s, () => onu.watch_with_storage(desk => {
    desk.attach(ann(), slow_steps(["vlan"]), _ => Journal.add("forgotten: {desk.forget(ann())}"))
  }))

  expect Journal.lines() == ["forgotten: false"]
  expect saved_report(ann()) == "HWTC0000000A watch_ended: vlan canceled"
}

// Waiting for the save.

// Checks that `call` takes this long, give or take the delays of a simulation.
fn expect_to_take(time: Duration, call: fn()) {
  began = Clock.monotonic()
  call()
  expect time <= Clock.monotonic() - began < time + 100ms
}

test "an order is dropped at once, and forget returns when that's saved" {
  watch_until_killed(desk => {
    leave_a_withdrawn_order(desk)
    onu.Shelf.set_delay(2s)
    _ = tasks.all(
      () => expect_to_take(2s, () => { expect desk.forget(ann()) }),
      () => {
        wait(1s)
        expect desk.report(ann()) is none
      },
    )
  })

  expect_none_after_restart()
}

test "while saves fail, forget waits until they work again" {
  watch_until_killed(desk => {
    leave_a_withdrawn_order(desk)
    onu.Shelf.set_health(each(onu.Health.failing, onu.Health.seeming_to_fail))
    _ = tasks.all(
      () => {
        expect desk.forget(ann())
        expect onu.Shelf.health() == :working
      },
      () => {
        wait(1h)
        expect desk.report(ann()) is none
        onu.Shelf.set_health(:working)
      },
    )
  })

  expect_none_after_restart()
}

test "a save that was already under way doesn't end forget's wait" {
  watch_until_killed(desk => {
    desk.attach(ann(), whole_order(), note)
    onu.plug_in(ann())
    wait(5s)
    onu.Shelf.set_delay(2s)
    onu.unplug(ann())
    wait(1s)
    expect desk.forget(ann())
  })

  expect_none_after_restart()
}

test "a cancel of forget's caller cuts only the wait short, and a second call waits too" {
  watch_until_killed(desk => {
    leave_a_withdrawn_order(desk)
    onu.Shelf.set_delay(2s)
    patience = each(0s, 1s)
    expect_to_take(patience, () => { expect tasks.limit_waits(patience, () => desk.forget(ann())) })
    expect desk.report(ann()) is none and saved_report(ann()) != "none"
    expect not desk.forget(ann())
  })

  expect_none_after_restart()
}

test "forget waits for no save if there's no forgetting to save" {
  onu.watch_with_storage(desk => {
    leave_a_withdrawn_order(desk)
    expect desk.forget(ann())
    onu.Shelf.set_health(:failing)
    expect desk.attach(ann(), whole_order(), note) fails :not_saved
    expect tasks.within(1s, () => desk.forget(ann())) is :whole(false)
    onu.Shelf.set_health(:working)
  })
}

test "a new order doesn't hold forget up, whether it shares its save or comes after" {
  onu.watch_with_storage(desk => {
    leave_a_withdrawn_order(desk)
    onu.Shelf.set_delay(2s)

    // This save takes the first 2 s, so the forgetting goes in the next.
    expect tasks.limit_waits(500ms, () => desk.attach(bo(), whole_order(), note)) fails :not_saved
    is_sharing = each(true, false)
    _ = tasks.all(
      () => expect_to_take(3.5s, () => { expect desk.forget(ann()) }),
      () => {
        wait(if is_sharing { 1s } else { 2s })
        desk.attach(ann(), slow_steps(["gold"]), note)
      },
    )

    expect saved_report(ann()) == "HWTC0000000A restarted: gold canceled"
    onu.plug_in(ann())
  })
}

test "a new order that's refused doesn't bring the forgotten one back" {
  watch_until_killed(desk => {
    leave_a_withdrawn_order(desk)
    onu.Shelf.set_health(each(onu.Health.failing, onu.Health.seeming_to_fail))
    _ = tasks.all(
      () => { expect desk.forget(ann()) },
      () => {
        wait(500ms)
        expect desk.attach(ann(), slow_steps(["gold"]), note) fails :not_saved
        onu.Shelf.set_health(:working)
      },
    )
  })

  expect_none_after_restart()
}

test "a watch that's canceled while an order is being forgotten still saves that" {
  tasks.limit_waits(61s, () => onu.watch_with_storage(desk => {
    leave_a_withdrawn_order(desk)
    onu.Shelf.set_delay(2s)
    expect desk.forget(ann())
    expect tasks.is_canceled()
  }))

  expect_none_after_restart()
}

test "a second forget drops a newer order, if one has stopped in between" {
  onu.watch_with_storage(desk => {
    leave_a_withdrawn_order(desk)
    onu.Shelf.set_delay(2s)
    expect tasks.limit_waits(1s, () => desk.forget(ann()))
    desk.attach(ann(), whole_order(), note)
    for state in [onu.UnitState.registered, :deregistered] {
      onu.send([onu.Event { serial: ann(), state }])
    }

    wait(1s)
    expect desk.list().map(report => report.outcome) == [:deregistered]
    expect desk.forget(ann())
    expect desk.report(ann()) is none
  })
}

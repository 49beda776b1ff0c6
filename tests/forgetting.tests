import onu { Playbook }
import tasks
import ./helpers {
  Journal, Lines, ann, bo, cy, listed, note, reports, saved_report, slow_steps, slow_to_stop,
  started, wait, watch_until_killed, whole_order,
}

with onu, Journal = Lines.new()

test "a forgotten order has no report, can't be resumed, and makes way for a new one" {
  onu.watch(desk => {
    desk.attach(ann(), whole_order(), note)
    onu.plug_in(ann())
    wait(15s)
    onu.unplug(ann())
    wait(1s)
    expect desk.forget(ann())
    expect desk.report(ann()) is none and desk.list().is_empty()
    expect desk.resume(ann(), whole_order(), note) fails :nothing_to_resume
    expect not desk.forget(ann())

    desk.attach(ann(), whole_order(), note)
    onu.plug_in(ann())
  })

  expect started() == ["vlan", "profile", "vlan", "profile", "billing"]
  expect reports() == [
    "HWTC0000000A deregistered: vlan done, profile interrupted, billing canceled",
    "HWTC0000000A completed: vlan done, profile done, billing done",
  ]
}

test "a restarted order that's forgotten doesn't come back, and the others do" {
  (a, b) = (bo(), ann())
  restarted =
    [a, b].map(serial => "{serial} restarted: vlan canceled, profile canceled, billing canceled")
  watch_until_killed(desk => for serial in [a, b] { desk.attach(serial, whole_order(), note) })
  watch_until_killed(desk => {
    expect listed(desk) == restarted
    expect not desk.withdraw(a)
    expect listed(desk) == restarted
    expect desk.forget(a)
  })

  onu.watch_with_storage(desk => {
    expect listed(desk) == restarted[1..]
    expect desk.report(a) is none
  })

  expect Journal.lines().is_empty()
}

test "an open playbook can't be forgotten, nor a serial that has had no order" {
  onu.watch_with_storage(desk => {
    desk.attach(ann(), whole_order(), note)
    expect not desk.forget(ann())
    onu.plug_in(ann())
    wait(15s)
    expect not desk.forget(ann())

    if each(true, false) { onu.plug_in(cy()) }
    expect not desk.forget(cy())
  })

  expect started() == ["vlan", "profile", "billing"]
  expect reports() == ["HWTC0000000A completed: vlan done, profile done, billing done"]
  expect onu.Shelf.records().map(record => record.key) == ["{ann()}"]
}

test "a playbook's own on_end can forget it" {
  onu.watch_with_storage(desk => {
    desk.attach(ann(), whole_order(), report => {
      note(report)
      Journal.add("forgotten: {desk.forget(ann())}")
    })

    onu.plug_in(ann())
    wait(15s)
    onu.unplug(ann())
    wait(1s)
    expect desk.list().is_empty()
  })

  expect reports() == [
    "HWTC0000000A deregistered: vlan done, profile interrupted, billing canceled",
    "forgotten: true",
  ]
}

test "a playbook that has ended can't be forgotten until its step has returned" {
  onu.watch_with_storage(desk => {
    desk.attach(ann(), slow_to_stop(["vlan", "profile", "billing"], 3s), note)
    onu.plug_in(ann())
    wait(5s)
    onu.unplug(ann())
    wait(1s)
    expect not desk.forget(ann())
    wait(3s)
    expect reports()
      == ["HWTC0000000A deregistered: vlan interrupted, profile canceled, billing canceled"]
    expect desk.forget(ann())
  })
}

test "a forgotten order's steps can't run again in the same registration, even after a restart" {
  watch_until_killed(desk => {
    desk.attach(ann(), whole_order(), note)
    onu.plug_in(ann())
    wait(1m)
    expect desk.forget(ann())
    expect desk.attach(ann(), whole_order(), note) fails :already_ran("vlan")
  })

  onu.watch_with_storage(desk => {
    onu.send([])
    expect desk.report(ann()) is none
    expect desk.attach(ann(), slow_steps(["billing"]), note) fails :already_ran("billing")
    onu.unplug(ann())
    desk.attach(ann(), slow_steps(["billing"]), note)
    onu.plug_in(ann())
  })

  expect started() == ["vlan", "profile", "billing", "billing"]
}

test "an order can't be forgotten while another for its serial is being saved" {
  onu.watch_with_storage(desk => {
    desk.attach(ann(), slow_steps(["silver"]), note)
    expect desk.withdraw(ann())
    onu.Shelf.set_delay(2s)
    onu.Shelf.set_health(:failing)
    _ = tasks.all(
      () => {
        expect desk.attach(ann(), slow_steps(["gold"]), note) fails :not_saved
      },
      () => {
        wait(1s)
        expect not desk.forget(ann())
      },
    )

    onu.Shelf.set_health(:working)
    expect desk.report(ann())?.outcome == :withdrawn
  })

  expect saved_report(ann()) == "HWTC0000000A withdrawn: silver canceled"
}

test "nor once the watch has ended" {
  tasks.limit_waits(5s, () => onu.watch_with_storage(desk => {
    desk.attach(ann(), slow_steps(["vlan"]), _ => Journal.add("forgotten: {desk.forget(ann())}"))
  }))

  expect Journal.lines() == ["forgotten: false"]
  expect saved_report(ann()) == "HWTC0000000A watch_ended: vlan canceled"
}

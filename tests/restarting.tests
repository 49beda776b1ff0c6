import onu { Event, Record }
import tasks
import ./helpers {
  Journal, Lines, ann, bo, cy, listed, note, reports, started, wait, watch_until_killed,
  whole_order,
}

with onu, Journal = Lines.new()

fn complete_anns_order() {
  onu.watch_with_storage(desk => {
    desk.attach(ann(), whole_order(), note)
    onu.plug_in(ann())
  })
}

test "a new watch has a completed order's report, and doesn't let its steps run again" {
  complete_anns_order()
  onu.watch_with_storage(desk => {
    if each(true, false) { onu.send([]) }
    expect desk.report(ann())?.outcome == :completed
    expect desk.list().is_empty()
    expect desk.attach(ann(), whole_order(), note) fails :already_ran("vlan")
    expect desk.resume(ann(), whole_order(), note) fails :nothing_to_resume
  })

  expect started() == ["vlan", "profile", "billing"]
}

test "a completed order's steps can run again if its unit left while no watch ran" {
  complete_anns_order()
  onu.Line.queue([Event { serial: ann(), state: :deregistered }])

  // Hanging up loses that event, so the unit is only missing from the states.
  if each(true, false) { onu.Line.hang_up() }
  onu.watch_with_storage(desk => {
    onu.send([])
    desk.attach(ann(), whole_order(), note)
    onu.plug_in(ann())
  })

  expect started() == ["vlan", "profile", "billing", "vlan", "profile", "billing"]
}

test "after a kill, unfinished orders are listed as restarted, and can be resumed" {
  (a, b) = (ann(), cy())
  watch_until_killed(desk => {
    for serial in [b, a] { desk.attach(serial, whole_order(), note) }
    onu.plug_in(a)
    wait(15s)
  })

  onu.watch_with_storage(max_open: 1, desk => {
    expect listed(desk) == [
      "HWTC0000000A restarted: vlan done, profile interrupted, billing canceled",
      "ZTEG0000000C restarted: vlan canceled, profile canceled, billing canceled",
    ]
    expect desk.resume(a, whole_order(), note) fails :already_ran("profile")
    desk.resume(a, whole_order(), note, took_effect: true)
    wait(1m)
    expect started() == ["vlan", "profile", "billing"]

    desk.resume(b, whole_order(), note)
    wait(1h)
    expect started().size == 3
    onu.plug_in(b)
  })

  expect started()[3..] == ["vlan", "profile", "billing"]
  expect reports() == [
    "HWTC0000000A completed: vlan done, profile done, billing done",
    "ZTEG0000000C completed: vlan done, profile done, billing done",
  ]
}

test "after a cancel, the orders that were open are listed as watch_ended, and hold no place" {
  (a, b, c) = (bo(), ann(), cy())
  tasks.limit_waits(1m, () => onu.watch_with_storage(desk => {
    for serial in [a, b, c] { desk.attach(serial, whole_order(), note) }
    expect desk.withdraw(b)
  }))

  onu.watch_with_storage(max_open: 1, desk => {
    expect listed(desk) == [a, c].map(
      serial => "{serial} watch_ended: vlan canceled, profile canceled, billing canceled"
    )
    expect desk.resume(b, whole_order(), note) fails :nothing_to_resume
    desk.resume(a, whole_order(), note)
    expect desk.resume(c, whole_order(), note) fails :too_many
    onu.plug_in(a)
  })
}

test "a watch whose storage can't be read fails, takes no order and writes nothing" {
  onu.Shelf.set_health(:unreadable)
  expect onu.watch_with_storage(_ => Journal.add("open")) fails onu.StorageError.unreadable
  expect Journal.lines().is_empty()
  expect onu.Storage.save never called
}

test "a watch whose storage is damaged fails, takes no order and writes nothing" {
  complete_anns_order()
  good = onu.Shelf.records()[0]
  bad = each(
    Record { key: "{bo()}", contents: copy "billed".bytes },
    Record { ..good, key: "{bo()}" },
    good,
  )
  onu.Storage.load.answer_next(:loaded([good, bad]))
  saves = onu.Storage.save.calls.size
  expect onu.watch_with_storage(_ => Journal.add("open")) fails onu.StorageError.damaged(bad.key)
  expect not Journal.lines().has("open")
  expect onu.Storage.save.calls.size == saves
}

test "a watch that's canceled before it has read its storage returns, and takes no order" {
  tasks.limit_waits(1s, () => {
    wait(1m)
    onu.watch_with_storage(_ => Journal.add("open"))
  })

  expect Journal.lines().is_empty()
}

test "a storage error says what's wrong" {
  expect "{onu.StorageError.unreadable}" == "the saved orders can't be read"
  expect "{onu.StorageError.damaged("HWTC0000000A")}" == "the saved record HWTC0000000A is damaged"
}

test "a step stays refused if its unit left and came back while no watch ran" {
  watch_until_killed(desk => {
    desk.attach(ann(), whole_order(), note)
    onu.plug_in(ann())
    wait(15s)
  })

  for state in [onu.UnitState.deregistered, :operational] {
    onu.Line.queue([Event { serial: ann(), state }])
  }

  onu.Line.hang_up()
  onu.watch_with_storage(desk => {
    onu.send([])
    expect desk.resume(ann(), whole_order(), note) fails :already_ran("profile")
    onu.unplug(ann())
    desk.resume(ann(), whole_order(), note)
    onu.plug_in(ann())
  })

  expect started() == ["vlan", "profile", "profile", "billing"]
  expect Journal.lines().last() == "HWTC0000000A completed: vlan done, profile done, billing done"
}

import onu { Desk, Event, Playbook }
import ./helpers {
  Journal, Lines, ann, listed, note, saved_report, started, wait, watch_until_killed, whole_order,
}

with onu, Journal = Lines.new()

// Leaves the first step's start halfway through a save that takes 2 s.
fn begin_slow_save(desk: Desk) {
  desk.attach(ann(), whole_order(), note)
  wait(1s)
  onu.Shelf.set_delay(2s)
  onu.plug_in(ann())
  wait(1s)
}

const all_canceled = "vlan canceled, profile canceled, billing canceled"

test "each step's code finds its start saved, along with the end of the one before" {
  onu.Shelf.set_delay(each(0s, 2s))
  onu.watch_with_storage(desk => {
    var playbook = Playbook.new()
    for name in ["vlan", "billing"] {
      playbook.add(name, serial => Journal.add(saved_report(serial)))
    }

    desk.attach(ann(), playbook, _ => {})
    onu.plug_in(ann())
  })

  expect Journal.lines() == [
    "HWTC0000000A restarted: vlan interrupted, billing canceled",
    "HWTC0000000A restarted: vlan done, billing interrupted",
  ]
}

test "a step doesn't start if its unit leaves while its start is being saved" {
  onu.watch_with_storage(desk => {
    begin_slow_save(desk)
    onu.unplug(ann())
  })

  expect Journal.lines() == ["HWTC0000000A deregistered: {all_canceled}"]
  expect saved_report(ann()) == "HWTC0000000A deregistered: {all_canceled}"
}

test "a step whose unit drops out while its start is being saved waits, and is saved as waiting" {
  onu.watch_with_storage(desk => {
    begin_slow_save(desk)
    onu.send([Event { serial: ann(), state: :registered }])
    wait(1m)
    expect started().is_empty()
    expect saved_report(ann()) == "HWTC0000000A restarted: {all_canceled}"
    onu.send([Event { serial: ann(), state: :operational }])
    wait(1s)
    expect started().is_empty()
  })

  expect started() == ["vlan", "profile", "billing"]
  expect Journal.lines().last() == "HWTC0000000A completed: vlan done, profile done, billing done"
}

test "a playbook goes on waiting if the terminal is lost while its first start is being saved" {
  onu.watch_with_storage(desk => {
    begin_slow_save(desk)
    onu.drop_connection()
  })

  expect started() == ["vlan", "profile", "billing"]
}

test "a step that was withdrawn while its start was being saved can still run, after a restart too" {
  onu.watch_with_storage(desk => {
    begin_slow_save(desk)
    expect desk.withdraw(ann())
  })

  expect started().is_empty()
  onu.watch_with_storage(desk => desk.attach(ann(), whole_order(), note))
  expect started() == ["vlan", "profile", "billing"]
}

test "a terminal that repeats a unit's state doesn't hold up its steps" {
  onu.watch_with_storage(desk => {
    begin_slow_save(desk)
    for _ in 0..40 {
      onu.plug_in(ann())
      wait(1s)
    }

    expect desk.report(ann())?.outcome == :completed
  })
}

test "a start that seemed not to be saved runs no code, and may show as interrupted after a kill" {
  watch_until_killed(desk => {
    begin_slow_save(desk)
    onu.Shelf.set_health(:seeming_to_fail)
    wait(1m)
    expect listed(desk)
      == ["HWTC0000000A unfinished: vlan pending, profile pending, billing pending"]
  })

  expect started().is_empty()
  expect saved_report(ann())
    == "HWTC0000000A restarted: vlan interrupted, profile canceled, billing canceled"
}

test "while saving fails, events are heard, and no further step starts" {
  onu.watch_with_storage(desk => {
    begin_slow_save(desk)
    wait(5s)
    onu.Shelf.set_health(:failing)
    wait(1h)
    onu.unplug(ann())
    wait(1s)
    expect Journal.lines() == [
      "start vlan",
      "end vlan",
      "HWTC0000000A deregistered: vlan done, profile canceled, billing canceled",
    ]
    onu.Shelf.set_health(:working)
  })
}

import onu { Desk, Refusal, Serial }
import runs
import sim
import tasks
import ./helpers {
  Journal, Lines, ann, bo, cy, listed, note, saved_report, slow_steps, started, wait,
  watch_until_killed, whole_order,
}

with onu, Journal = Lines.new()

fn attach(desk: Desk, serial: Serial, step: Str) -> Refusal? {
  desk.attach(serial, slow_steps([step]), note) catch refusal { return refusal }
  none
}

test "while saving fails, orders are refused and steps wait, and then both go on" {
  onu.watch_with_storage(desk => {
    desk.attach(ann(), whole_order(), note)
    onu.plug_in(ann())
    wait(5s)
    onu.Shelf.set_health(:failing)
    expect desk.attach(bo(), whole_order(), note) fails :not_saved
    expect desk.report(bo()) is none
    wait(1h)
    expect Journal.lines() == ["start vlan", "end vlan"]

    onu.Shelf.set_health(:working)
    wait(1m)
    expect desk.report(ann())?.outcome == :completed
    expect started() == ["vlan", "profile", "billing"]
    expect desk.attach(bo(), whole_order(), note) succeeds
    onu.plug_in(bo())
  })
}

test "an order that's being saved holds its serial and a place, but has no report and doesn't run" {
  onu.Shelf.set_delay(2s)
  onu.watch_with_storage(max_open: 1, desk => {
    onu.plug_in(ann())
    _ = tasks.all(
      () => {
        expect attach(desk, ann(), "gold") is none
        expect saved_report(ann()) == "HWTC0000000A restarted: gold canceled"
      },
      () => {
        wait(1s)
        expect attach(desk, ann(), "silver") == :already_attached
        expect attach(desk, bo(), "silver") == :too_many
        expect desk.report(ann()) is none and desk.list().is_empty() and started().is_empty()
      },
    )
  })

  expect Journal.lines() == ["start gold", "end gold", "HWTC0000000A completed: gold done"]
}

test "not_saved comes after every other reason, and changes no report" {
  tasks.limit_waits(
    1m,
    () => onu.watch_with_storage(desk => desk.attach(ann(), whole_order(), note)),
  )
  watch_until_killed(desk => desk.resume(ann(), whole_order(), note))
  onu.watch_with_storage(max_open: 1, desk => {
    before = listed(desk)
    desk.attach(bo(), whole_order(), note)
    onu.Shelf.set_health(:failing)
    expect attach(desk, bo(), "vlan") == :already_attached
    expect desk.resume(cy(), whole_order(), note) fails :nothing_to_resume
    expect attach(desk, cy(), "vlan") == :too_many

    expect tasks.limit_waits(1s, () => desk.withdraw(bo()))
    expect desk.resume(ann(), whole_order(), note) fails :not_saved
    expect attach(desk, ann(), "vlan") == :not_saved
    expect listed(desk) == before
    onu.Shelf.set_health(:working)
  })
}

test "orders that come together share a save, and its failure refuses none that came after" {
  onu.Shelf.set_delay(2s)
  onu.Shelf.set_health(:failing)
  onu.watch_with_storage(desk => {
    _ = tasks.all(
      () => {
        expect tasks
          .map([ann(), bo()], serial => attach(desk, serial, "vlan"))
          .all(refusal => refusal == :not_saved)
        expect onu.Storage.save.calls.size == 1
        onu.Shelf.set_health(:working)
      },
      () => {
        wait(1s)
        expect attach(desk, cy(), "vlan") is none
      },
    )

    onu.plug_in(cy())
  })
}

test "a refused order that was written anyway is taken out again, unless a kill comes first" {
  is_killed_first = each(true, false)
  watch_until_killed(desk => {
    onu.Shelf.set_health(:seeming_to_fail)
    expect attach(desk, ann(), "vlan") == :not_saved
    if not is_killed_first { wait(2s) }
  })

  onu.watch_with_storage(desk => {
    onu.plug_in(ann())
    expect listed(desk)
      == if is_killed_first { ["HWTC0000000A restarted: vlan canceled"] } else { [] }
  })

  expect Journal.lines().is_empty()
}

test "an order whose caller is stopped during its save never runs, and another may follow at once" {
  (is_canceled, next_step) = (each(true, false), each("gold", "silver"))
  onu.Shelf.set_delay(2s)
  onu.watch_with_storage(max_open: 1, desk => {
    onu.plug_in(ann())
    var first = onu.Playbook.new()
    first.add("silver", _ => Journal.add("the first order ran"))
    if is_canceled {
      expect tasks.limit_waits(1s, () => desk.attach(ann(), first, note)) fails :not_saved
    } else {
      sim.allow_panics(1)
      expect tasks.isolated(() => {
        _ = tasks.all(
          () => desk.attach(ann(), first, note),
          () => {
            wait(1s)
            panic("a bug in the request")
          },
        )
      }) fails tasks.StopReport { .. }
    }

    expect attach(desk, ann(), next_step) is none
  })

  expect Journal.lines()
    == ["start {next_step}", "end {next_step}", "HWTC0000000A completed: {next_step} done"]
}

test "an order can follow one whose caller was stopped, even before that has returned" {
  onu.Shelf.set_delay(2s)
  onu.watch_with_storage(desk => {
    onu.plug_in(ann())
    first = runs.start(() => { expect attach(desk, ann(), "silver") is not none })
    wait(1s)
    first.stop()
    expect attach(desk, ann(), "gold") is none
  })

  expect Journal.lines() == ["start gold", "end gold", "HWTC0000000A completed: gold done"]
}

test "an order that's being saved when the watch is canceled is refused, and isn't kept" {
  onu.Shelf.set_delay(2s)
  deadline = each(500ms, forever)
  tasks.limit_waits(
    deadline,
    () => tasks.cancel_when(
      () => onu.watch_with_storage(desk => { expect attach(desk, ann(), "vlan") == :watch_ended }),
      () => wait(1s),
    ),
  )

  expect saved_report(ann()) == "none"
  expect Journal.lines().is_empty()
}

test "a unit that leaves before an order is accepted doesn't cancel it" {
  onu.watch_with_storage(desk => {
    onu.plug_in(ann())
    desk.attach(ann(), slow_steps(["silver"]), report => {
      note(report)
      onu.Shelf.set_delay(2s)
      expect attach(desk, ann(), "gold") is none
    })

    wait(11s)
    onu.unplug(ann())
    wait(1m)
    expect listed(desk) == ["HWTC0000000A unfinished: gold pending"]
    onu.plug_in(ann())
  })
}

test "an order isn't refused for the failure of a save that its serial had under way" {
  onu.watch_with_storage(desk => {
    desk.attach(ann(), whole_order(), note)
    onu.plug_in(ann())
    wait(1m)
    onu.Shelf.set_delay(2s)
    onu.Shelf.set_health(:failing)
    onu.unplug(ann())
    _ = tasks.all(
      () => {
        wait(1s)
        expect desk.attach(ann(), whole_order(), note) succeeds
      },
      () => {
        wait(2.5s)
        onu.Shelf.set_health(:working)
      },
    )

    onu.plug_in(ann())
  })

  expect started() == ["vlan", "profile", "billing", "vlan", "profile", "billing"]
  expect Journal.lines().last() == "HWTC0000000A completed: vlan done, profile done, billing done"
}

test "an order whose caller runs out of time is taken out of the storage, even in a quiet watch" {
  onu.Shelf.set_delay(2s)
  watch_until_killed(desk => {
    wait(10s)
    expect tasks.limit_waits(1s, () => desk.attach(ann(), whole_order(), note)) fails :not_saved
    wait(1m)
  })

  onu.watch_with_storage(desk => { expect desk.report(ann()) is none })
}

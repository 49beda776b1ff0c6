import onu { Event, Playbook, Record }
import sim
import tasks
import ./helpers {
  Journal, Lines, Trouble, ann, bo, cy, note, saved_report, slow_steps, wait, whole_order,
}

with onu, Journal = Lines.new()

fn save_count() -> Int { onu.Storage.save.calls.size }

type Ending = completed | failed | crashed | deregistered | terminal_lost | withdrawn

test "however a playbook ends, that's saved at once" {
  ending = each(Ending.all)
  if ending == :crashed { sim.allow_panics(1) }
  onu.watch_with_storage(desk => {
    var playbook = Playbook.new()
    playbook.add("vlan", _ => {
      wait(10s)
      if ending == :failed { fail Trouble {} }
      if ending == :crashed { panic("a bug") }
    })

    desk.attach(ann(), playbook, note)
    onu.plug_in(ann())
    wait(9.9s)
    match ending {
      :completed | :failed | :crashed => {}
      :deregistered => onu.unplug(ann())
      :terminal_lost => onu.Line.drop()
      :withdrawn => expect desk.withdraw(ann())
    }

    wait(200ms)
    expect saved_report(ann()).starts_with("HWTC0000000A {ending}")
    expect Journal.lines() == [saved_report(ann())]
  })
}

test "there's one record for a serial, which doesn't grow with its history" {
  var sizes = Set<Int>()
  for _ in 0..5 {
    onu.watch_with_storage(desk => {
      desk.attach(ann(), slow_steps(["vlan"]), note)
      onu.plug_in(ann())
      wait(1m)
      onu.unplug(ann())
    })

    expect onu.Shelf.records().size == 1
    sizes.add(onu.Shelf.records()[0].contents.size)
  }

  expect sizes.size == 1
}

test "an event that changes nothing that's kept costs no save" {
  onu.watch_with_storage(desk => {
    desk.attach(ann(), slow_steps(["vlan"]), note)
    onu.plug_in(ann())
    wait(1m)
    before = save_count()
    for serial in [ann(), bo()] { onu.plug_in(serial) }
    onu.unplug(bo())
    onu.drop_connection()
    expect save_count() == before
  })
}

test "changes that are ready together share a save, and reports don't wait for it" {
  onu.watch_with_storage(desk => {
    for serial in [ann(), bo()] {
      desk.attach(serial, slow_steps(["vlan"]), note)
      onu.send([Event { serial, state: :registered }])
    }

    wait(1s)
    before = save_count()
    onu.Shelf.set_delay(1m)
    onu.send([ann(), bo()].map(serial => Event { serial, state: :deregistered }))
    wait(1s)
    expect Journal.lines().size == 2
    wait(1h)
    expect save_count() == before + 1
    expect [ann(), bo()].map(serial => saved_report(serial)).sorted() == Journal.lines().sorted()
  })
}

// Leaves a step running, and has every save fail from then on.
fn break_storage_in_a_step(desk: onu.Desk) {
  desk.attach(ann(), slow_steps(["vlan"]), note)
  onu.plug_in(ann())
  wait(5s)
  onu.Shelf.set_health(:failing)
}

test "a save that fails is tried again each second, and the watch returns only once it has worked" {
  sim.set_max_delay(0ms)
  is_failing_orders = each(true, false)
  _ = tasks.all(
    () => {
      onu.watch_with_storage(desk => {
        break_storage_in_a_step(desk)
        wait(10s)
        if is_failing_orders { fail Trouble {} }
      }) catch Trouble(_) {
        Journal.add("failed")
      }

      expect saved_report(ann()) == "HWTC0000000A completed: vlan done"
    },
    () => {
      wait(30.5s)
      expect Journal.lines().last() == "HWTC0000000A completed: vlan done"
      before = save_count()
      wait(1m)
      expect save_count() == before + 60
      onu.Shelf.set_health(:working)
    },
  )

  expect Journal.lines().has("failed") == is_failing_orders
}

test "a watch that's canceled tries to save for 5 s at most" {
  sim.set_max_delay(0ms)
  (is_deadline, is_hanging) = (each(true, false), each(true, false))
  began = Clock.monotonic()
  tasks.limit_waits(
    if is_deadline { 7s } else { forever },
    () => tasks.cancel_when(
      () => onu.watch_with_storage(desk => {
        break_storage_in_a_step(desk)
        if is_hanging { onu.Shelf.set_delay(1h) }
      }),
      () => wait(7s),
    ),
  )

  expect 11s <= Clock.monotonic() - began <= 12s
  expect Journal.lines().last() == "HWTC0000000A watch_ended: vlan interrupted"
  expect saved_report(ann()) == "HWTC0000000A restarted: vlan interrupted"
}

test "a cancel interrupts no save, and one that works within those 5 s is kept" {
  tasks.limit_waits(7s, () => onu.watch_with_storage(desk => {
    break_storage_in_a_step(desk)
    onu.Shelf.set_health(:working)
    onu.Shelf.set_delay(3s)
    onu.unplug(ann())
  }))

  expect saved_report(ann()) == "HWTC0000000A deregistered: vlan interrupted"
  expect onu.Storage.save.calls.all(call => call.result is some(:saved))
}

// Fails any save that has a record over 65,535 bytes.
type SmallRows {}

SmallRows is onu.Storage {
  fn load(self) -> onu.Storage.load { onu.Storage.load() }

  fn save(self, records: [Record]) -> onu.Storage.save {
    if records.any(record => record.contents.size > 65_535) { return :failed }
    onu.Storage.save(records)
  }
}

data LongFailure { reason: Text }

LongFailure is Shown {
  fn text(self) -> Text { @reason }
}

fn failing_with(reason: Text) -> Playbook {
  var playbook = Playbook.new()
  playbook.add("vlan", _ => {
    wait(5s)
    fail LongFailure { reason }
  })

  playbook
}

test "a long failure holds up no other unit, and only its first 1,024 bytes are saved" {
  (reason, saved) =
    each(("x" + "é".repeat(35_000), "x" + "é".repeat(511)), ("é".repeat(512), "é".repeat(512)))
  with onu.Storage = SmallRows {} {
    onu.watch_with_storage(desk => {
      desk.attach(ann(), failing_with(reason), report => if report.outcome is some(:failed(told)) {
        Journal.add(told)
      })

      desk.attach(bo(), whole_order(), note)
      for serial in [ann(), bo()] { onu.plug_in(serial) }
      wait(31s)
      expect desk.report(bo())?.outcome == :completed
      expect desk.attach(cy(), Playbook.new(), note) succeeds
      expect Journal.lines().has(reason)
      expect desk.report(ann())?.outcome == :failed(reason)
    })

    onu.watch_with_storage(desk => { expect desk.report(ann())?.outcome == :failed(saved) })
  }
}

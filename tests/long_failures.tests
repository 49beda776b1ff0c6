import onu { Playbook, Record }
import ./helpers { Journal, Lines, ann, bo, cy, note, wait, whole_order }

with onu, Journal = Lines.new()

// Fails any save that has a record over 65,535 bytes.
type SmallRows {}

SmallRows is onu.Storage {
  fn load(self) -> onu.Storage.load { onu.Storage.load() }

  fn save(self, records: [Record]) -> onu.Storage.save {
    if records.any(record => record.contents.size > 65_535) { return :failed }
    onu.Storage.save(records)
  }
}

data LongFailure { reason: Text }

LongFailure is Shown {
  fn text(self) -> Text { @reason }
}

fn failing_with(reason: Text) -> Playbook {
  var playbook = Playbook.new()
  playbook.add("vlan", _ => {
    wait(5s)
    fail LongFailure { reason }
  })

  playbook
}

test "a long failure holds up no other unit, and only its first 1,024 bytes are saved" {
  (reason, saved) =
    each(("x" + "é".repeat(35_000), "x" + "é".repeat(511)), ("é".repeat(512), "é".repeat(512)))
  with onu.Storage = SmallRows {} {
    onu.watch_with_storage(desk => {
      desk.attach(ann(), failing_with(reason), report => if report.outcome is some(:failed(told)) {
        Journal.add(told)
      })

      desk.attach(bo(), whole_order(), note)
      for serial in [ann(), bo()] { onu.plug_in(serial) }
      wait(31s)
      expect desk.report(bo())?.outcome == :completed
      expect desk.attach(cy(), Playbook.new(), note) succeeds
      expect Journal.lines().has(reason)
      expect desk.report(ann())?.outcome == :failed(reason)
    })

    onu.watch_with_storage(desk => { expect desk.report(ann())?.outcome == :failed(saved) })
  }
}

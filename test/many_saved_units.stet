// Has 8,192 saved orders wait, on storage whose saves take 10 ms each. Then every unit comes up in
// one batch. Three steps of 10 s leave 5 s for all the saves, so they have to be shared.
// Then they're all forgotten at once, which has to share its saves too.

import onu { Event, Playbook, Record, Serial }
import tasks

const unit_count = 8192
const time_allowed = 35s

shared port Table = Rows { records, put }

type Rows { contents_by_key: Map<Text, List<u8>> = Map() }

fn Rows.records(self) -> List<Record> {
  @contents_by_key.map((key, contents) => Record { key, contents })
}

fn Rows.put(edit self, records: [Record]) {
  for record in records { @contents_by_key[record.key] = record.contents }
}

type SlowStorage {}

SlowStorage is onu.Storage {
  fn load(self) -> onu.Storage.load { :loaded(Table.records()) }

  fn save(self, records: [Record]) -> onu.Storage.save {
    if tasks.sleep(10ms) is not :woke { return :canceled }
    Table.put(records)
    :saved
  }
}

shared port Power = Switch { turn_on, on_since }

type Switch { since: MonotonicTime? = none }

fn Switch.turn_on(edit self, now: MonotonicTime) { @since = now }

fn Switch.on_since(self) -> MonotonicTime? { @since }

fn serial_of(number: Int) -> Serial {
  Serial.parse("HWTC{number.hex(8)}") catch _ { panic("the number has eight digits") }
}

type AllAtOnce {}

AllAtOnce is onu.Terminal {
  fn next_events(self, from_scratch: Bool) -> onu.Terminal.next_events {
    while not from_scratch or Power.on_since() is none {
      if tasks.sleep(10ms) is not :woke { return :canceled }
    }

    :events(List.filled_by(unit_count, n => Event { serial: serial_of(n), state: :operational }))
  }
}

fn take_orders(desk: onu.Desk) {
  var playbook = Playbook.new()
  for name in ["vlan", "profile", "billing"] {
    playbook.add(name, _ => { _ = tasks.sleep(10s) })
  }

  tasks.each_index(unit_count, number => desk.attach(serial_of(number), playbook, _ => {}))
  Power.turn_on(Clock.monotonic())
}

data Incomplete { serial: Serial }

fn expect_all_completed(desk: onu.Desk) {
  for serial in List.filled_by(unit_count, serial_of) {
    if desk.report(serial)?.outcome != :completed { fail Incomplete { serial } }
  }
}

data Remembered { serial: Serial }

fn forget_all(desk: onu.Desk) {
  tasks.each_index(unit_count, number => {
    if not desk.forget(serial_of(number)) { fail Remembered { serial: serial_of(number) } }
  })
}

fn expect_all_forgotten(desk: onu.Desk) {
  for serial in List.filled_by(unit_count, serial_of) {
    if desk.report(serial) is not none { fail Remembered { serial } }
  }
}

fn main() -> u8 {
  with Table = Rows {},
      Power = Switch {},
      onu.Terminal = AllAtOnce {},
      onu.Storage = SlowStorage {} {
    tasks.limit_waits(50s, () => onu.watch_with_storage(take_orders))
    took = Clock.monotonic() - (Power.on_since() else panic("the orders weren't taken in time"))
    onu.watch_with_storage(expect_all_completed)
    Console.print("{unit_count} completed in {took}")
    tasks.limit_waits(5s, () => onu.watch_with_storage(forget_all))
    onu.watch_with_storage(expect_all_forgotten)
    if took <= time_allowed { 0 } else { 1 }
  }
}

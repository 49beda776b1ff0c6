// Cancels a watch that has 65,536 orders waiting, on storage whose saves take 100 ms each. Two are
// withdrawn just before, so the second withdrawal is in the watch's last save.

import onu { Desk, Outcome, Playbook, Record, Serial }
import tasks

const order_count = 65_536
const time_allowed = 5s

shared port Table = Rows { records, put }

type Rows { contents_by_key: Map<Text, List<u8>> = Map() }

fn Rows.records(self) -> List<Record> {
  @contents_by_key.map((key, contents) => Record { key, contents })
}

fn Rows.put(edit self, records: [Record]) {
  for record in records { @contents_by_key[record.key] = record.contents }
}

type SlowStorage {}

SlowStorage is onu.Storage {
  fn load(self) -> onu.Storage.load { :loaded(Table.records()) }

  fn save(self, records: [Record]) -> onu.Storage.save {
    if tasks.sleep(100ms) is not :woke { return :canceled }
    Table.put(records)
    :saved
  }
}

type Quiet {}

Quiet is onu.Terminal {
  fn next_events(self, _from_scratch: Bool) -> onu.Terminal.next_events {
    _ = tasks.sleep(forever)
    :canceled
  }
}

shared port Trial = Notes { plan_cancel, cancel_time, note_report, reported }

type Notes { cancel_at: MonotonicTime? = none, serials: List<Serial> = [] }

fn Notes.plan_cancel(edit self, at: MonotonicTime) { @cancel_at = at }

fn Notes.cancel_time(self) -> MonotonicTime? { @cancel_at }

fn Notes.note_report(edit self, serial: Serial) { @serials.push(serial) }

fn Notes.reported(self) -> List<Serial> { @serials }

fn serial_of(number: Int) -> Serial {
  Serial.parse("HWTC{number.hex(8)}") catch _ { panic("the number has eight digits") }
}

fn take_orders(desk: Desk) {
  var playbook = Playbook.new()
  for name in ["vlan", "profile", "billing"] {
    playbook.add(name, _ => { _ = tasks.sleep(10s) })
  }

  tasks.each_index(order_count, number => {
    desk.attach(serial_of(number), playbook, report => Trial.note_report(report.serial))
  })

  _ = tasks.sleep(500ms)
  tasks.each_index(2, number => {
    _ = tasks.sleep(30ms * number)
    if number == 1 { Trial.plan_cancel(Clock.monotonic() + 50ms) }
    _ = desk.withdraw(serial_of(number))
  })
}

fn wait_for_cancel_time() {
  while tasks.sleep(1ms) is :woke {
    if Trial.cancel_time() is some(at) and Clock.monotonic() >= at { return }
  }
}

fn count_wrong_outcomes(desk: Desk) -> Int {
  List.filled_by(order_count, number => number).count(number => {
    expected: Outcome = if number < 2 { :withdrawn } else { :watch_ended }
    desk.report(serial_of(number))?.outcome != expected
  })
}

data Wrong { what: Text }

fn main() {
  with Table = Rows {}, Trial = Notes {}, onu.Terminal = Quiet {}, onu.Storage = SlowStorage {} {
    tasks.cancel_when(() => onu.watch_with_storage(take_orders), wait_for_cancel_time)
    took = Clock.monotonic() - (Trial.cancel_time() else panic("the orders were taken"))
    Console.print("{order_count} canceled in {took}")
    onu.watch_with_storage(desk => if count_wrong_outcomes(desk) > 0 {
      fail Wrong { what: "{count_wrong_outcomes(desk)} orders weren't saved as they ended" }
    })

    if took > time_allowed { fail Wrong { what: "the watch was slow to return" } }
    if Trial.reported().sorted() != List.filled_by(order_count, serial_of) {
      fail Wrong { what: "not every order reported once" }
    }
  }
}

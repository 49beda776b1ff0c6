// Takes more orders than there's memory for, and then brings every unit up in one batch. Each order
// over the limit has to be refused, and each of the others has to complete and report once.

import onu { Event, Playbook, Report, Serial }
import tasks

const memory_limit = 300_000_000
const unit_count = 131_072
const max_open = 8192

shared port Counts = Tally { add, count }

type Tally { counts: Map<Text, Int> = Map() }

fn Tally.add(edit self, what: Str) { @counts.increment(what) }

fn Tally.count(self, what: Str) -> Int { @counts.get(what) else 0 }

fn serial_of(number: Int) -> Serial {
  Serial.parse("HWTC{number.hex(8)}") catch _ { panic("the number has eight digits") }
}

type AllAtOnce {}

AllAtOnce is onu.Terminal {
  fn next_events(self, from_scratch: Bool) -> onu.Terminal.next_events {
    if tasks.sleep(if from_scratch { 1s } else { forever }) is not :woke { return :canceled }
    :events(List.filled_by(unit_count, n => Event { serial: serial_of(n), state: :operational }))
  }
}

fn take_order(desk: onu.Desk, serial: Serial) {
  var playbook = Playbook.new()
  for name in ["vlan", "billing"] {
    playbook.add(name, _ => { _ = tasks.sleep(10s) })
  }

  desk.attach(serial, playbook, tally) catch :too_many { Counts.add("refused") }
}

fn tally(report: Report) {
  Counts.add("reports")
  if report.outcome == :completed { Counts.add("{report.serial}") }
}

fn main() -> u8 {
  tasks.set_process_memory_limit(memory_limit)
  with Counts = Tally {}, onu.Terminal = AllAtOnce {} {
    tasks.limit_waits(
      50s,
      () => onu.watch(
        max_open,
        desk => for number in 0..unit_count { take_order(desk, serial_of(number)) },
      ),
    )

    refused = Counts.count("refused")
    reports = Counts.count("reports")
    completed = List.filled_by(unit_count, serial_of).count(one => Counts.count("{one}") == 1)
    Console.print("{refused} refused, {reports} reports, {completed} completed")
    if refused == unit_count - max_open and reports == max_open and completed == reports {
      0
    } else {
      1
    }
  }
}

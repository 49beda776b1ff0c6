// Takes more orders than there's memory for, and then brings every unit up in one batch. Each order
// over the limit has to be refused, and each of the others has to complete and report once.

import onu { Report }
import tasks
import ./support/rig { Batch, CuedTerminal, Notes, Tally, first_serials, serial_of, slow_steps }

const memory_limit = 300_000_000
const unit_count = 131_072
const max_open = 8192

fn take_orders(desk: onu.Desk) {
  for number in 0..unit_count {
    playbook = slow_steps(["vlan", "billing"])
    desk.attach(serial_of(number), playbook, tally) catch :too_many { Notes.add("refused") }
  }

  Notes.add("power on")
}

fn tally(report: Report) {
  Notes.add("reports")
  if report.outcome == :completed { Notes.add("{report.serial}") }
}

fn main() -> u8 {
  tasks.set_process_memory_limit(memory_limit)
  all_up = Batch {
    serials: first_serials(unit_count),
    state: :operational,
    cue: "power on",
    times: 1,
  }

  with Notes = Tally.new(), onu.Terminal = CuedTerminal.new([all_up]) {
    tasks.limit_waits(50s, () => onu.watch(max_open, take_orders))
    refused = Notes.count("refused")
    reports = Notes.count("reports")
    completed = first_serials(unit_count).count(one => Notes.count("{one}") == 1)
    Console.print("{refused} refused, {reports} reports, {completed} completed")
    if refused == unit_count - max_open and reports == max_open and completed == reports {
      0
    } else {
      1
    }
  }
}

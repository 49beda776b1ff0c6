// Has a whole terminal's worth of playbooks wait at once. Then every unit comes up in one batch, as
// after a power cut, and every other one deregisters during its second step.

import onu { Playbook, Report }
import tasks
import ./support/rig { Batch, CuedTerminal, Notes, Tally, first_serials, serial_of }

const unit_count = 32_768  // 256 ports, with 128 units on each

fn power_cut() -> CuedTerminal {
  all = first_serials(unit_count)
  every_other = List.filled_by(unit_count / 2, number => serial_of(2 * number))
  CuedTerminal.new([
    Batch { serials: all, state: :operational, cue: "attached", times: unit_count },
    Batch { serials: every_other, state: :deregistered, cue: "in profile", times: unit_count },
  ])
}

fn playbook_for(number: Int) -> Playbook {
  var playbook = Playbook.new()
  playbook.add("vlan", _ => {})
  playbook.add("profile", _ => {
    Notes.add("in profile")
    _ = tasks.sleep(if number % 2 == 0 { forever } else { 100ms })
  })

  playbook.add("billing", _ => Notes.add("billed"))
  playbook
}

fn tally(report: Report) { Notes.add("{report.steps.map(step => step.status)}") }

fn main() -> u8 {
  with Notes = Tally.new(), onu.Terminal = power_cut() {
    tasks.limit_waits(
      50s,
      () => onu.watch(
        desk => for number in 0..unit_count {
          desk.attach(serial_of(number), playbook_for(number), tally)
          Notes.add("attached")
        }
      ),
    )

    halves = ["billed", "[done, done, done]", "[done, interrupted, canceled]"]
    for what in halves { Console.print("{what}: {Notes.count(what)}") }
    if halves.all(what => Notes.count(what) == unit_count / 2) { 0 } else { 1 }
  }
}

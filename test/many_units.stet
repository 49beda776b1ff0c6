// Has a whole terminal's worth of playbooks wait at once. Then every unit comes up in one batch, as
// after a power cut, and every other one deregisters during its second step.

import onu { Event, Playbook, Report, Serial }
import tasks

const unit_count = 32_768  // 256 ports, with 128 units on each

shared port Counts = Tally { add, count }

type Tally { counts: Map<Text, Int> = Map() }

fn Tally.add(edit self, what: Str) { @counts.increment(what) }

fn Tally.count(self, what: Str) -> Int { @counts.get(what) else 0 }

fn serial_of(number: Int) -> Serial {
  Serial.parse("HWTC{number.hex(8)}") catch _ { panic("the number has eight digits") }
}

fn wait_for(what: Str, count: Int) -> Bool {
  while Counts.count(what) < count {
    if tasks.sleep(10ms) is not :woke { return false }
  }

  true
}

type PowerCut { batches_sent: Int = 0 }

PowerCut is onu.Terminal {
  fn next_events(edit self, _from_scratch: Bool) -> onu.Terminal.next_events {
    @batches_sent += 1
    if @batches_sent == 1 and wait_for("attached", unit_count) {
      :events(List.filled_by(unit_count, n => Event { serial: serial_of(n), state: :operational }))
    } else if @batches_sent == 2 and wait_for("in profile", unit_count) {
      :events(List.filled_by(unit_count / 2, n => Event {
        serial: serial_of(2 * n),
        state: :deregistered,
      }))
    } else {
      _ = tasks.sleep(forever)
      :canceled
    }
  }
}

fn playbook_for(number: Int) -> Playbook {
  var playbook = Playbook.new()
  playbook.add("vlan", _ => {})
  playbook.add("profile", _ => {
    Counts.add("in profile")
    _ = tasks.sleep(if number % 2 == 0 { forever } else { 100ms })
  })

  playbook.add("billing", _ => Counts.add("billed"))
  playbook
}

fn tally(report: Report) { Counts.add("{report.steps.map(step => step.status)}") }

fn main() -> u8 {
  with Counts = Tally {}, onu.Terminal = PowerCut {} {
    tasks.limit_waits(
      50s,
      () => onu.watch(
        desk => for number in 0..unit_count {
          desk.attach(serial_of(number), playbook_for(number), tally)
          Counts.add("attached")
        }
      ),
    )

    halves = ["billed", "[done, done, done]", "[done, interrupted, canceled]"]
    for what in halves { Console.print("{what}: {Counts.count(what)}") }
    if halves.all(what => Counts.count(what) == unit_count / 2) { 0 } else { 1 }
  }
}

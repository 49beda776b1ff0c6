// What the tests of the public interface share.

import onu { Desk, Playbook, Report, Serial }
import sim
import tasks
import /core/snapshot { Snapshot }

// What the steps did and what was reported, in order.
pub shared port Journal = Lines { add, lines }

pub type Lines { all: List<Text> = [] }

pub fn Lines.new() -> Lines { Lines {} }

fn Lines.add(edit self, line: Str) { @all.push(line) }

fn Lines.lines(self) -> List<Text> { @all }

pub fn ann() -> Serial { Serial.parse("HWTC0000000A") }

pub fn bo() -> Serial { Serial.parse("ALCL0000000B") }

pub fn cy() -> Serial { Serial.parse("ZTEG0000000C") }

// With only two, generated actions often name the same unit.
pub type Customer = ann | bo

pub fn serial_of(customer: Customer) -> Serial {
  if customer == :ann { ann() } else { bo() }
}

// A generated time, in tenths of a second.
pub type Tenths = Int where 0 <= it <= 30

// A failure, for when it doesn't matter which.
pub data Trouble {}

pub fn wait(time: Duration) { _ = tasks.sleep(time) }

pub fn note(report: Report) { Journal.add("{report}") }

// Returns the reports that were noted, without what the steps did.
pub fn reports() -> List<Text> { Journal.lines().filter(line => line.contains(":")) }

pub fn listed(desk: Desk) -> List<Text> { desk.list().map(report => "{report}") }

// Returns the names of the slow steps whose code has begun.
pub fn started() -> List<Text> {
  Journal.lines().filter_map(line => line.strip_prefix("start ").map(name => copy name))
}

pub fn whole_order() -> Playbook { slow_steps(["vlan", "profile", "billing"]) }

// Returns a playbook whose steps take 10 s each, unless they're canceled. They never fail.
pub fn slow_steps(names: [Str]) -> Playbook {
  var playbook = Playbook.new()
  for name in names {
    playbook.add(name, _ => {
      Journal.add("start {name}")
      Journal.add(if tasks.sleep(10s) is :woke { "end {name}" } else { "abandon {name}" })
    })
  }

  playbook
}

// Returns a playbook whose first step runs until it's canceled, and then takes `stop_time` to
// return. The others only note that they've started.
pub fn slow_to_stop(names: [Str], stop_time: Duration) -> Playbook {
  var playbook = Playbook.new()
  first = names[0]
  playbook.add(first, _ => {
    wait(forever)
    as_cleanup(() => wait(stop_time))
    Journal.add("undo {first}")
  })

  for name in names[1..] { playbook.add(name, _ => Journal.add("start {name}")) }
  playbook
}

// Runs a watch with storage, and ends it when `take_orders` returns. As at a kill, no more of the
// watch's code runs.
pub fn watch_until_killed<E: Copy>(take_orders: scope concurrent fn(Desk) fails E) {
  sim.allow_panics(1)
  expect tasks.isolated(() => onu.watch_with_storage(desk => {
    take_orders(desk)
    panic("killed")
  })) fails tasks.StopReport { .. }
}

// Returns the report that a new watch would have, if the process were killed now.
pub fn saved_report(serial: Serial) -> Text {
  record = onu.Shelf.records().first_where(one => one.key == "{serial}") else return "none"
  (_, snapshot) = Snapshot.from_record(record) else panic("the package wrote it")
  playbook = snapshot.latest else return "none"
  "{playbook.report(serial)}"
}

pub fn leave_a_withdrawn_order(desk: Desk) {
  desk.attach(ann(), whole_order(), note)
  expect desk.withdraw(ann())
  wait(1m)
}

pub fn expect_none_after_restart() {
  onu.watch_with_storage(desk => { expect desk.report(ann()) is none })
}

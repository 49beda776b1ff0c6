// What the large programs in test/ share. They're built, so they can't use onu.fakes.

import onu { Event, Playbook, Record, Serial, UnitState }
import tasks

pub fn serial_of(number: Int) -> Serial {
  Serial.parse("HWTC{number.hex(8)}") catch _ { panic("the number has eight digits") }
}

pub fn first_serials(count: Size) -> List<Serial> { List.filled_by(count, serial_of) }

// Returns a playbook whose steps take 10 s each.
pub fn slow_steps(names: [Str]) -> Playbook {
  var playbook = Playbook.new()
  for name in names {
    playbook.add(name, _ => { _ = tasks.sleep(10s) })
  }

  playbook
}

// How a program fails.
pub data Wrong { what: Text }

// How often each thing has happened, and the one time that a program has to remember.
pub shared port Notes = Tally { add, count, set_mark, mark }

pub type Tally { counts: Map<Text, Int> = Map(), marked: MonotonicTime? = none }

pub fn Tally.new() -> Tally { Tally {} }

fn Tally.add(edit self, what: Str) { @counts.increment(what) }

fn Tally.count(self, what: Str) -> Int { @counts.get(what) else 0 }

fn Tally.set_mark(edit self, time: MonotonicTime) { @marked = time }

fn Tally.mark(self) -> MonotonicTime? { @marked }

// Events that are held back until `cue` has been noted this many times.
pub data Batch { serials: List<Serial>, state: UnitState, cue: Text = "", times: Int = 0 }

// Gives each watch its batches in order, and is then quiet.
pub type CuedTerminal { batches: List<Batch>, sent: Size = 0 }

pub fn CuedTerminal.new(take batches: List<Batch>) -> CuedTerminal { CuedTerminal { batches } }

pub CuedTerminal is onu.Terminal {
  fn next_events(edit self, from_scratch: Bool) -> onu.Terminal.next_events {
    if from_scratch { @sent = 0 }
    batch = @batches.get(@sent) else {
      _ = tasks.sleep(forever)
      return :canceled
    }

    while Notes.count(batch.cue) < batch.times {
      if tasks.sleep(10ms) is not :woke { return :canceled }
    }

    @sent += 1
    :events(batch.serials.map(serial => Event { serial, state: batch.state }))
  }
}

pub shared port Table = Rows { records, put }

pub type Rows { contents_by_key: Map<Text, List<u8>> = Map() }

pub fn Rows.new() -> Rows { Rows {} }

fn Rows.records(self) -> List<Record> {
  @contents_by_key.map((key, contents) => Record { key, contents })
}

fn Rows.put(edit self, records: [Record]) {
  for record in records { @contents_by_key[record.key] = record.contents }
}

// Keeps its records in `Table`.
pub data SlowStorage { save_time: Duration }

pub SlowStorage is onu.Storage {
  fn load(self) -> onu.Storage.load { :loaded(Table.records()) }

  fn save(self, records: [Record]) -> onu.Storage.save {
    if tasks.sleep(@save_time) is not :woke { return :canceled }
    Table.put(records)
    :saved
  }
}

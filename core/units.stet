// The state of all the units that one watch knows, which its tasks share.

must only panic explicitly

import tasks
import ./progress { Interruption, Report }
import ./serial { Serial }
import ./unit { Refusal, Unit, UnitState }

pub data Event { serial: Serial, state: UnitState }

// `changed` wakes the tasks that wait for this unit alone.
type Entry { unit: Unit, changed: tasks.Notify }

pub type Tracker { entries: Map<Serial, Entry> = Map(), is_open: Bool = true, closed: tasks.Notify }

pub shared port Units = Tracker {
  hear,
  lose_sight,
  attach,
  detach,
  can_start_step,
  has_ended,
  start_step,
  finish_step,
  stop,
  withdraw,
  is_stopping,
  changed_key,
  report,
  close,
  is_closed,
  closed_key,
}

pub fn wait_until_closed() { _ = Units.closed_key().wait_until(() => Units.is_closed()) }

pub fn Tracker.new() -> Tracker { Tracker { closed: tasks.Notify.new() } }

// Takes in a whole batch at once, so that no step starts on an event that a later one has undone.
fn Tracker.hear(edit self, events: [Event]) {
  for event in events {
    edit entry = @entries.get_or_insert_by(event.serial, new_entry)
    entry.unit.hear(event.state)
    entry.changed.wake_all()
    if event.state == :deregistered and entry.unit.latest is none {
      _ = @entries.swap_remove(event.serial)
    }
  }
}

fn Tracker.lose_sight(edit self) {
  for _, edit entry in @entries {
    entry.unit.lose_sight()
    entry.changed.wake_all()
  }
}

// Returns the key that's woken when the unit changes.
fn Tracker.attach(edit self, serial: Serial, take names: List<Text>) -> tasks.Notify fails Refusal {
  if not @is_open { fail :watch_ended }
  edit entry = @entries.get_or_insert_by(serial, new_entry)
  entry.unit.attach(names)
  entry.changed
}

// Returns the report of a playbook that has ended.
fn Tracker.detach(edit self, serial: Serial) -> Report {
  edit entry = @entry(serial)
  entry.unit.detach()
  entry.changed.wake_all()
  @report(serial) else panic("only an attached playbook is detached")
}

fn Tracker.can_start_step(self, serial: Serial) -> Bool { @entry(serial).unit.can_start_step() }

fn Tracker.has_ended(self, serial: Serial) -> Bool { @entry(serial).unit.has_ended() }

fn Tracker.start_step(edit self, serial: Serial) -> Size? { @entry(serial).unit.start_step() }

fn Tracker.finish_step(edit self, serial: Serial, take failure: Text?) {
  @entry(serial).unit.finish_step(failure)
}

fn Tracker.stop(edit self, serial: Serial, take why: Interruption) {
  edit entry = @entry(serial)
  entry.unit.stop(why)
  entry.changed.wake_all()
}

// Returns false if the unit had no playbook that was still going.
fn Tracker.withdraw(edit self, serial: Serial) -> Bool {
  entry = @entries.get(serial) else return false
  if entry.unit.has_ended() { return false }
  @stop(serial, :withdrawn)
  true
}

// Whether the playbook has ended, but its last step may not have returned.
fn Tracker.is_stopping(self, serial: Serial) -> Bool {
  @entries.get(serial) is some(entry) and entry.unit.is_attached and entry.unit.has_ended()
}

fn Tracker.changed_key(self, serial: Serial) -> tasks.Notify { @entry(serial).changed }

fn Tracker.report(self, serial: Serial) -> Report? {
  entry = try @entries.get(serial)
  (try entry.unit.latest).report(serial)
}

// Ends every playbook, and refuses any more.
fn Tracker.close(edit self) {
  if not @is_open { return }
  @is_open = false
  @closed.wake_all()
  for _, edit entry in @entries {
    entry.unit.stop(:watch_ended)
    entry.changed.wake_all()
  }
}

fn Tracker.is_closed(self) -> Bool { not @is_open }

fn Tracker.closed_key(self) -> tasks.Notify { @closed }

fn Tracker.entry(self, serial: Serial) -> edit Entry {
  @entries.get(serial) else panic("a unit that has had a playbook is never forgotten")
}

fn new_entry() -> Entry { Entry { unit: Unit.new(), changed: tasks.Notify.new() } }

// What a watch knows of its storage: what that holds of each unit, and what may need saving.

must only panic explicitly

import tasks
import ./serial { Serial }
import ./snapshot { Snapshot }

// A save that seems to fail may have been written, so after one the watch is `unsure`.
pub type Backup = holds(Snapshot) | writing(Snapshot) | unsure

// - `backups` has each serial that has been offered an order, or none at all if the watch has no
//   storage.
// - `touched` has those that may have changed since their last save began.
// - `unsaved_withdrawals` has those whose order was withdrawn, but may still be unfinished in the
//   storage.
// - `unsaved_forgettings` has those whose order was forgotten, but may still be in the storage.
// - `work` wakes the task that saves.
pub type Ledger {
  pub readonly has_storage: Bool,
  pub readonly backups: Map<Serial, Backup> = Map(),
  pub readonly touched: Set<Serial> = Set(),
  pub readonly unsaved_withdrawals: Set<Serial> = Set(),
  pub readonly unsaved_forgettings: Set<Serial> = Set(),
  pub readonly work: tasks.Notify,
}
  claim every method { @has_storage == old @has_storage }

pub fn Ledger.new(has_storage: Bool) -> Ledger { Ledger { has_storage, work: tasks.Notify.new() } }

pub fn Ledger.restore(edit self, serial: Serial, take snapshot: Snapshot) {
  @backups[serial] = :holds(snapshot)
}

// Whether the storage is known to hold this, with no save under way that could replace it.
pub fn Ledger.holds(self, serial: Serial, snapshot: Snapshot) -> Bool {
  @backups.get(serial) is some(:holds(held)) and held == snapshot
}

// A new order gets a save of its own, even if its snapshot is the same as the last order's.
pub fn Ledger.take_order(edit self, serial: Serial) {
  if @backups.get(serial) is not some(:writing(_)) { @backups[serial] = :unsure }
  @touch(serial)
}

// An order is accepted only once the storage holds it, in place of any earlier one.
pub fn Ledger.accept_order(edit self, serial: Serial) {
  _ = @unsaved_withdrawals.swap_remove(serial)
  _ = @unsaved_forgettings.swap_remove(serial)
  @touch(serial)
}

pub fn Ledger.withdraw_order(edit self, serial: Serial) {
  if @has_storage { @unsaved_withdrawals.add(serial) }
  @touch(serial)
}

pub fn Ledger.forget_order(edit self, serial: Serial) {
  if @has_storage { @unsaved_forgettings.add(serial) }
  @touch(serial)
}

// Has the next save look at this serial.
pub fn Ledger.touch(edit self, serial: Serial) {
  if not @backups.has(serial) { return }
  @touched.add(serial)
  @work.wake_all()
}

// The task that saves is woken even if there are none, so that it sees the watch close.
pub fn Ledger.touch_all(edit self) {
  claim every serial: Serial {
    if @backups.has(serial) { @touched.has(serial) }
  }

  for serial, _ in @backups { @touched.add(serial) }
  @work.wake_all()
}

pub fn Ledger.take_touched(edit self) -> List<Serial> { replace(edit @touched, Set()).keys() }

// Returns false if there's no need to save this.
pub fn Ledger.begin_save(edit self, serial: Serial, snapshot: Snapshot) -> Bool {
  if @holds(serial, snapshot) { return false }
  @backups[serial] = :writing(snapshot)
  true
}

pub fn Ledger.end_save(edit self, serial: Serial, is_saved: Bool) {
  // Only a save that worked is relied on, and any other is made again.
  claim (old @backups).get(serial) is some(:writing(written))
    and if is_saved {
      @holds(serial, written)
    } else {
      @backups.get(serial) is some(:unsure) and @touched.has(serial)
    }

  // What was written ends a wait for it, whatever has happened to the unit since.
  claim if is_saved and (old @backups).get(serial) is some(:writing(written)) {
    (written.latest is not none or not @unsaved_forgettings.has(serial))
      and not (written.is_withdrawn_or_gone() and @unsaved_withdrawals.has(serial))
  }

  edit backup = @backups.get(serial) else panic("only a serial that has a backup is saved")
  :writing(snapshot) = replace(edit backup, :unsure) else panic("its save has begun")
  if not is_saved { return @touch(serial) }
  backup = :holds(snapshot)
  if snapshot.is_withdrawn_or_gone() { _ = @unsaved_withdrawals.swap_remove(serial) }
  if snapshot.latest is none { _ = @unsaved_forgettings.swap_remove(serial) }
}

// What the storage should hold of each unit, and what the start and the end of a save change.

part of tracker

// Returns the state of a watch whose storage holds these units.
pub fn Tracker.restore(max_open: Limit?, saved: Map<Serial, Snapshot>) -> Tracker {
  claim result.is_open and result.max_open == max_open and result.ledger.has_storage
  claim result.open_count == 0
  claim every serial, snapshot in saved { identical(result.unit(serial), Unit.restore(snapshot)) }
  claim every serial, backup in result.ledger.backups {
    backup is :holds(held) and saved.get(serial) == held
  }

  var entries = Map<Serial, Entry>(), ledger = Ledger.new(has_storage: true)
  for serial, snapshot in saved {
    entries[serial] = Entry { unit: Unit.restore(snapshot), changed: tasks.Notify.new() }
    ledger.restore(serial, snapshot)
  }

  Tracker { ..Tracker.new(max_open), entries, ledger }
}

fn Tracker.has_storage(self) -> Bool { @ledger.has_storage }

// Returns what the storage should hold of this unit.
fn Tracker.snapshot(self, serial: Serial) -> Snapshot {
  claim if @offers.has(serial) {
    not @unit(serial).is_attached and identical(result.ran, @unit(serial).ran)
  } else {
    identical(result, @unit(serial).snapshot())
  }

  unit = @copy_of(serial)
  offer = @offers.get(serial) else return unit.snapshot()
  Snapshot.new(unit.ran, offer.playbook)
}

// Whether a new watch would find this unit as it should. Without storage, there's nothing to save.
fn Tracker.is_saved(self, serial: Serial) -> Bool {
  not @ledger.has_storage or @ledger.holds(serial, @snapshot(serial))
}

fn Tracker.has_changes(self) -> Bool { not @ledger.touched.is_empty() }

fn Tracker.work_key(self) -> tasks.Notify { @ledger.work }

fn Tracker.save_ended_key(self) -> tasks.Notify { @save_ended }

// Returns all that has to be saved now, which may be nothing.
fn Tracker.begin_save(edit self) -> List<(Serial, Snapshot)> {
  claim identical(@entries, old @entries)
  claim every change in result {
    change.1 == @snapshot(change.0) and @ledger.backups.get(change.0) is some(:writing(_))
  }

  // However a step fails, that adds little to its record.
  claim every change in result {
    if change.1.latest?.outcome is some(:failed(reason)) { reason.size <= 1024 }
  }

  var changes = List<(Serial, Snapshot)>()
  for serial in @ledger.take_touched() {
    wanted = @snapshot(serial)
    if @ledger.begin_save(serial, wanted) { changes.push((serial, wanted)) }
  }

  changes
}

// A save that failed turns down the orders that were in it, but not those that came meanwhile.
fn Tracker.end_save(edit self, serials: [Serial], is_saved: Bool) {
  claim identical(@entries, old @entries)
  claim is_saved or every serial in serials { @ledger.touched.has(serial) }

  // A save that failed is never relied on.
  claim is_saved or every serial, backup in @ledger.backups {
    backup is not :holds(_) or (old @ledger).backups.get(serial) == backup
  }

  // Forgetting is done with only once a record with no order has been saved.
  claim every serial in (old @ledger).unsaved_forgettings {
    @is_saving_forgetting(serial)
      or (is_saved and @ledger.backups.get(serial) is some(:holds(held)) and held.latest is none)
  }

  // Nor is a withdrawal, until that's saved or the order is gone.
  claim every serial in (old @ledger).unsaved_withdrawals {
    @is_saving_withdrawal(serial)
      or (is_saved
        and @ledger.backups.get(serial) is some(:holds(held))
        and held.is_withdrawn_or_gone())
  }

  claim wake(@save_ended) called

  wake(@save_ended)
  for serial in serials {
    if not is_saved and @ledger.backups.get(serial) == Backup.writing(@snapshot(serial)) {
      _ = @offers.swap_remove(serial)
    }

    @ledger.end_save(serial, is_saved)
    @withdraw_calls.wake(serial)
    if is_saved and @entries.get(serial) is some(entry) { wake(entry.changed) }
  }
}

// What the terminal's events, and the gaps in them, do to the units.

part of tracker

// Takes in a whole batch at once, so that no step starts on an event that a later one has undone.
fn Tracker.hear(edit self, events: [Event]) {
  claim every serial: Serial {
    has_heard((old self).unit(serial), @unit(serial), serial, events)
  }

  // Another unit's events change nothing.
  claim every serial: Serial {
    if every event in events { event.serial != serial } {
      identical(@unit(serial), (old self).unit(serial))
    }
  }

  claim every event in events { @has_woken(event.serial) }

  for at, event in events {
    // Each unit has heard just the part of the batch that's done.
    invariant every serial: Serial {
      has_heard((old self).unit(serial), @unit(serial), serial, events[..at])
    }

    invariant identical(@ledger.unsaved_forgettings, (old @ledger).unsaved_forgettings)
    invariant identical(@ledger.unsaved_withdrawals, (old @ledger).unsaved_withdrawals)
    invariant every serial, before in old @entries {
      (before.unit.latest is none and before.ticket is none)
        or (@entries.get(serial) is some(now)
          and now.changed == before.changed
          and now.ticket == before.ticket
          and (now.unit.latest is none) == (before.unit.latest is none))
    }

    edit entry = @entries.get_or_insert_by(event.serial, new_entry)
    entry.unit.hear(event.state)
    wake(entry.changed)
    if entry.is_blank() { _ = @entries.swap_remove(event.serial) }
    @ledger.touch(event.serial)
  }
}

fn Tracker.lose_sight(edit self) {
  claim every serial: Serial {
    was_absent = (old self).unit(serial).presence == :absent
    @unit(serial).presence == if was_absent { :absent } else { :unconfirmed }
  }

  claim every serial: Serial {
    before = (old self).latest(serial)
    if has_begun(before) {
      is_stopped(before, @latest(serial), :terminal_lost)
    } else {
      @latest(serial) == before
    }
  }

  claim every serial: Serial { @has_woken(serial) }

  for _, edit entry in @entries {
    entry.unit.lose_sight()
    wake(entry.changed)
  }

  @ledger.touch_all()
}

// Deregisters each unit that the terminal has left out of its states since the latest loss.
fn Tracker.regain_sight(edit self) {
  claim every serial: Serial { has_regained_sight((old self).unit(serial), @unit(serial)) }
  claim every _, before in old @entries {
    if before.unit.presence == :unconfirmed { wake(before.changed) called }
  }

  for _, edit entry in @entries {
    if entry.unit.presence == :unconfirmed { wake(entry.changed) }
    entry.unit.regain_sight()
  }

  @entries.retain((_, entry) => not entry.is_blank())
  @ledger.touch_all()
}

// What a batch makes of one unit. Only that unit's own events count. The last of them gives its
// state, and if it has left anywhere among them, that stops its playbook and ends its registration.
spec fn has_heard(before: Unit, after: Unit, serial: Serial, events: [Event]) -> Bool {
  after.presence == presence_after(before.presence, serial, events)
    and after.is_attached == before.is_attached
    and if has_left(before.presence, serial, events) {
      is_stopped(before.latest, after.latest, :deregistered)
        and every name: Text { not after.ran.has(name) }
    } else {
      after.latest == before.latest and identical(after.ran, before.ran)
    }
}

// Whether the unit deregistered at a time when it was known to be registered.
spec fn has_left(at_first: Presence, serial: Serial, events: [Event]) -> Bool {
  last = events.last() else return false
  earlier = events[..events.size - 1]
  has_left(at_first, serial, earlier)
    or (last.serial == serial
      and last.state == :deregistered
      and presence_after(at_first, serial, earlier) != :absent)
}

spec fn presence_after(at_first: Presence, serial: Serial, events: [Event]) -> Presence {
  last = events.last() else return at_first
  if last.serial == serial { return presence_of(last.state) }
  presence_after(at_first, serial, events[..events.size - 1])
}

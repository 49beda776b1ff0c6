// An open playbook, from its first step until it gives its serial and its place back.

part of tracker

fn Tracker.changed_key(self, serial: Serial) -> tasks.Notify {
  claim @entries.get(serial)?.changed == result

  @entry(serial).changed
}

fn Tracker.can_start_step(self, serial: Serial) -> Bool {
  claim result == (@unit(serial).can_start_step() and @is_saved(serial))

  @entry(serial).unit.can_start_step() and @is_saved(serial)
}

// A unit's snapshot shows a step as started from when it may start, so this waits for that save.
fn Tracker.start_step(edit self, serial: Serial) -> Size? {
  claim if (old self).is_saved(serial) {
    has_started_step((old self).unit(serial), @unit(serial), result)
  } else {
    result is none and identical(self, old self)
  }

  claim if result is not none and @ledger.has_storage {
    @ledger.holds(serial, (old self).unit(serial).snapshot())
  }

  claim others_are_unchanged(old self, self, serial)

  if not @is_saved(serial) { return none }
  @entry(serial).unit.start_step()
}

fn Tracker.is_in_step(self, serial: Serial) -> Bool {
  @entry(serial).unit.latest is some(playbook) and playbook.status(playbook.done) == :running
}

fn Tracker.finish_step(edit self, serial: Serial, take failure: Text?) {
  claim has_finished_step((old self).latest(serial), @latest(serial), old failure)
  claim others_are_unchanged(old self, self, serial)

  @entry(serial).unit.finish_step(failure)
  @ledger.touch(serial)
}

fn Tracker.stop(edit self, serial: Serial, take why: Interruption) {
  claim is_stopped((old self).latest(serial), @latest(serial), old why)
  claim @has_woken(serial)
  claim others_are_unchanged(old self, self, serial)

  claim if @ledger.has_storage
      and not (old self).unit(serial).has_ended()
      and old why == :withdrawn {
    @is_saving_withdrawal(serial)
  }

  claim every other: Serial {
    other == serial or @is_saving_withdrawal(other) == (old self).is_saving_withdrawal(other)
  }

  edit entry = @entry(serial)
  is_withdrawal = why == :withdrawn and not entry.unit.has_ended()
  entry.unit.stop(why)
  wake(entry.changed)
  if is_withdrawal { @ledger.withdraw_order(serial) } else { @ledger.touch(serial) }
}

fn Tracker.has_ended(self, serial: Serial) -> Bool {
  claim result == @unit(serial).has_ended()

  @entry(serial).unit.has_ended()
}

// Frees the serial and the place of a playbook that has ended, and returns its report.
fn Tracker.detach(edit self, serial: Serial) -> Report {
  claim @unit(serial).is_attached == not @unit(serial).has_ended()
  claim @latest(serial) == (old self).latest(serial)
  claim @latest(serial) is some(playbook) and result == playbook.report(serial)
  claim not @canceled_runs.has(serial)  // Its run's cancel can't reach the next playbook.
  claim @has_woken(serial)
  claim others_are_unchanged(old self, self, serial)

  edit entry = @entry(serial)
  was_attached = entry.unit.is_attached
  entry.unit.detach()
  wake(entry.changed)
  @withdraw_calls.wake(serial)
  if was_attached and not entry.unit.is_attached { @open_count -= 1 }
  _ = @canceled_runs.swap_remove(serial)
  @report(serial) else panic("only an attached playbook is detached")
}

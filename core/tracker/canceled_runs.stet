// The playbooks whose runs were canceled, until the watch has explained why.
//
// A run can't tell whether a step or the watch's caller has canceled it, so it only notes that. If
// the watch has been canceled, it closes, and the playbook ends as `watch_ended`. If not, it
// withdraws that one playbook.

part of tracker

// Has the watch decide what the cancel of this serial's run means.
fn Tracker.note_canceled_run(edit self, serial: Serial) {
  claim identical(@entries, old @entries)
  claim wake(@run_canceled) called

  @canceled_runs.add(serial)
  wake(@run_canceled)
}

fn Tracker.is_cancel_unexplained(self, serial: Serial) -> Bool {
  @is_open and @canceled_runs.has(serial)
}

// Withdraws one of the playbooks whose runs were canceled, and returns its serial.
fn Tracker.withdraw_canceled_run(edit self) -> Serial? {
  claim if result is some(serial) {
    (old @canceled_runs).has(serial)
      and not @canceled_runs.has(serial)
      and is_stopped((old self).latest(serial), @latest(serial), :withdrawn)
      and @has_woken(serial)
      and others_are_unchanged(old self, self, serial)
  } else {
    @canceled_runs.is_empty() and identical(self, old self)
  }

  if @canceled_runs.is_empty() { return none }
  serial = copy @canceled_runs.key_at(0)
  _ = @canceled_runs.swap_remove(serial)
  @stop(serial, :withdrawn)
  serial
}

fn Tracker.run_canceled_key(self) -> tasks.Notify { @run_canceled }

// Withdraws each playbook whose run was canceled, until the caller is canceled too. That has to be
// one of the watch's own tasks, which a cancel of the watch reaches no later than any run.
pub fn withdraw_canceled_runs() {
  while Units.run_canceled_key().wait_for_item(() => Units.withdraw_canceled_run()) is :ok(_) {}
}

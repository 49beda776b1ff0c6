// The playbooks whose runs were canceled, until the watch has said why.

part of tracker

// Has the watch decide what the cancel of this serial's run means.
fn Tracker.refer(edit self, serial: Serial) {
  claim identical(@entries, old @entries)
  claim wake(@referral) called

  @referred.add(serial)
  wake(@referral)
}

fn Tracker.is_referred(self, serial: Serial) -> Bool { @is_open and @referred.has(serial) }

// Withdraws one of the playbooks that were referred, and returns its serial.
fn Tracker.withdraw_referred(edit self) -> Serial? {
  claim if result is some(serial) {
    (old @referred).has(serial)
      and not @referred.has(serial)
      and is_stopped((old self).latest(serial), @latest(serial), :withdrawn)
      and @has_woken(serial)
      and others_are_unchanged(old self, self, serial)
  } else {
    @referred.is_empty() and identical(self, old self)
  }

  if @referred.is_empty() { return none }
  serial = copy @referred.key_at(0)
  _ = @referred.swap_remove(serial)
  @stop(serial, :withdrawn)
  serial
}

fn Tracker.referral_key(self) -> tasks.Notify { @referral }

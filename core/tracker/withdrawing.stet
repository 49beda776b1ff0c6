// What a call of `withdraw` stops, waits for and answers.

part of tracker

// Begins the call that has this ticket, which `changed` then wakes. Returns false if the unit had
// no playbook that was still going.
fn Tracker.withdraw(edit self, serial: Serial, call: Ticket, changed: tasks.Notify) -> Bool {
  claim result == not (old self).unit(serial).has_ended()
  claim is_stopped((old self).latest(serial), @latest(serial), :withdrawn)
  claim if result { @has_woken(serial) }
  claim if result and @ledger.has_storage { @is_saving_withdrawal(serial) }
  claim others_are_unchanged(old self, self, serial)

  // It also stops an order that's being saved, and any that's resumed before it returns.
  claim if (old @offers).get(serial) is some(before) {
    @offers.get(serial) is some(now) and now.ticket == before.ticket and now.withdrawer is not none
  }

  claim @withdraw_calls.has(serial, call)

  @withdraw_calls.begin(serial, call, changed)
  if edit @offers.get(serial) is some(offer) { offer.withdrawer = offer.withdrawer else call }
  entry = @entries.get(serial) else return false
  if entry.unit.has_ended() { return false }
  @stop(serial, :withdrawn)
  true
}

// Stops the serial's playbook on behalf of this call, unless it has ended.
fn Tracker.stop_for(edit self, serial: Serial, call: Ticket) {
  if @has_ended(serial) { return }
  @stop(serial, :withdrawn)
  @withdraw_calls.note_stop(serial, call)
}

// Returns the call of `withdraw` that stops this playbook, which hasn't been accepted yet.
fn Tracker.withdrawer(self, serial: Serial, start: Start, ticket: Ticket) -> Ticket? {
  if @offers.get(serial) is some(offer) and offer.ticket == ticket { return offer.withdrawer }
  @withdraw_calls.covering(serial, @origin(serial, start, ticket))
}

// Whether an order that began before this call is still being saved or open, or its withdrawal is
// still to be saved. A later order can't hold the call up.
fn Tracker.must_withdraw_wait(self, serial: Serial, call: Ticket) -> Bool {
  // Once it's false, the serial is free unless a later order has it.
  claim result or not @unit(serial).is_attached or not covers(call, @entries.get(serial)?.origin)

  if @offers.get(serial) is some(offer) and covers(call, offer.origin) { return true }
  entry = @entries.get(serial) else return false
  covers(call, entry.origin) and (entry.unit.is_attached or @is_saving_withdrawal(serial))
}

// Whether a restart could still find a withdrawn order unfinished.
fn Tracker.is_saving_withdrawal(self, serial: Serial) -> Bool {
  @ledger.unsaved_withdrawals.has(serial)
}

// Whether this call has stopped a playbook as it was accepted, or will if it is.
fn Tracker.has_stopped_offer(self, serial: Serial, call: Ticket) -> Bool {
  @withdraw_calls.has_stopped(serial, call)
    or (@offers.get(serial) is some(offer)
      and offer.withdrawer == call
      and offer.playbook.outcome is none)
}

fn Tracker.end_withdrawal(edit self, serial: Serial, call: Ticket) {
  claim identical(@entries, old @entries)

  @withdraw_calls.end(serial, call)
}

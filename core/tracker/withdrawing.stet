// What a call of `withdraw` stops, waits for and answers.
//
// A call *covers* each order that began before it did, however often that has been resumed. From
// `begin_withdraw` to `end_withdraw`, it stops any playbook of such an order:
// - One that's going is stopped at once.
// - One that's still to be accepted is stopped as `attach` accepts it. If it's being saved, its
//   offer has the call's ticket, so that this happens even if the call has given up by then.
//
// Both go through `stop_for`, which gives the call the credit.

part of tracker

// `changed` wakes this call whenever it may be able to return.
fn Tracker.begin_withdraw(edit self, serial: Serial, ticket: Ticket, changed: tasks.Notify) {
  spec was_going = not (old self).unit(serial).has_ended()

  claim @withdraw_calls.has_stopped(serial, ticket) == was_going
  claim is_stopped((old self).latest(serial), @latest(serial), :withdrawn)
  claim if was_going { @has_woken(serial) }
  claim if was_going and @ledger.has_storage { @is_saving_withdrawal(serial) }
  claim others_are_unchanged(old self, self, serial)

  // It also stops an order that's being saved, and any that's resumed before it returns.
  claim if (old @offers).get(serial) is some(before) {
    @offers.get(serial) is some(now)
      and now.ticket == before.ticket
      and now.withdraw_ticket is not none
  }

  claim @withdraw_calls.has(serial, ticket)

  @withdraw_calls.begin(serial, ticket, changed)
  if edit @offers.get(serial) is some(offer) {
    offer.withdraw_ticket = offer.withdraw_ticket else ticket
  }

  @stop_for(serial, ticket)
}

// Stops the serial's playbook on behalf of this call, if it has one that's going.
fn Tracker.stop_for(edit self, serial: Serial, ticket: Ticket) {
  claim is_stopped((old self).latest(serial), @latest(serial), :withdrawn)
  claim identical(@offers, old @offers) and identical(@ledger.backups, (old @ledger).backups)
  claim other_orders_are_unchanged(old self, self, serial)
  claim if @ledger.has_storage and not (old self).unit(serial).has_ended() {
    @is_saving_withdrawal(serial)
  }

  entry = @entries.get(serial) else return
  if entry.unit.has_ended() { return }
  @stop(serial, :withdrawn)
  @withdraw_calls.note_stop(serial, ticket)
}

// Returns the ticket of the `withdraw` that's to stop this playbook, which hasn't been accepted
// yet.
fn Tracker.withdraw_ticket(self, serial: Serial, start: Start, ticket: Ticket) -> Ticket? {
  if @offers.get(serial) is some(offer) and offer.ticket == ticket { return offer.withdraw_ticket }
  @withdraw_calls.covering(serial, @attach_ticket(serial, start, ticket))
}

// Whether an order that this call covers is still being saved or open, or its withdrawal is still
// to be saved. A later order can't hold the call up.
fn Tracker.must_withdraw_wait(self, serial: Serial, ticket: Ticket) -> Bool {
  // Once it's false, the serial is free unless a later order has it.
  claim result
    or not @unit(serial).is_attached
    or not covers(ticket, @entries.get(serial)?.attach_ticket)

  if @offers.get(serial) is some(offer) and covers(ticket, offer.attach_ticket) { return true }
  entry = @entries.get(serial) else return false
  covers(ticket, entry.attach_ticket) and (entry.unit.is_attached or @is_saving_withdrawal(serial))
}

// Whether a restart could still find a withdrawn order unfinished.
fn Tracker.is_saving_withdrawal(self, serial: Serial) -> Bool {
  @ledger.unsaved_withdrawals.has(serial)
}

// Returns what `withdraw` does, which is whether this call has stopped a playbook. A call that's
// cut short may have left its ticket on an offer, and that counts if the offer has a step to run.
fn Tracker.withdraw_answer(self, serial: Serial, ticket: Ticket) -> Bool {
  claim if not @offers.has(serial) { result == @withdraw_calls.has_stopped(serial, ticket) }
  claim if @withdraw_calls.has_stopped(serial, ticket) { result }

  if @withdraw_calls.has_stopped(serial, ticket) { return true }
  offer = @offers.get(serial) else return false
  offer.withdraw_ticket == ticket and offer.playbook.outcome is none
}

fn Tracker.end_withdraw(edit self, serial: Serial, ticket: Ticket) {
  claim identical(@entries, old @entries)

  @withdraw_calls.end(serial, ticket)
}

// The desk's calls that change an order. They run in the caller's task, which may be canceled or
// stopped at any line. onu.stet says what each promises.

import tasks
import ./playbook as playbooks { Playbook }
import ./progress { Report }
import ./serial { Serial }
import ./ticket { Ticket }
import ./tracker { Units }
import ./unit { Start }

// Takes an order, for both `Desk.attach` and `Desk.resume`.
pub fn attach(
  serial: Serial,
  take playbook: Playbook,
  take on_end: later fn(Report),
  start: Start,
) {
  // There's no way around the claims of `start_run`.
  claim never uses Units.start_step except [playbooks.start_run]
  claim never uses Units.finish_step except [playbooks.start_run]
  claim never uses Units.detach except [playbooks.start_run]

  // A playbook's task never speaks for the terminal.
  claim never uses Units.hear
  claim never uses Units.lose_sight
  claim never uses Units.regain_sight

  // Nor does it end the watch, whatever its steps do to it.
  claim never uses Units.close

  // A run takes memory until its next turn, so a burst of refused orders mustn't start any.
  names = playbook.names()
  Units.check(serial, names, start)
  ticket = Units.new_ticket()
  _guard = OfferGuard { serial, ticket }
  if Units.has_storage() { save_order(serial, names, start, ticket) }

  // The run comes first, since a serial that was taken and had no run would never be freed.
  playbooks.start_run(serial, playbook, on_end, ticket)
  Units.attach(serial, names, start, ticket)
}

// Gives an offer's serial and place back, even if its caller is stopped while it waits.
unique type OfferGuard { serial: Serial, ticket: Ticket } cleanup Units.retract(serial, ticket)

// Returns once the order's save has ended, or the caller is canceled.
fn save_order(serial: Serial, names: [Text], start: Start, ticket: Ticket) {
  Units.offer(serial, names, start, ticket)
  _ = Units.save_ended_key().wait_until(() => not Units.is_awaiting_save(serial, ticket))
  if not tasks.is_canceled() { return }
  Units.retract(serial, ticket)

  // If the cancel is the watch's, the reason to give is `watch_ended`, so let it close first.
  as_cleanup(playbooks.let_watch_catch_up)
}

// Ends a call of `withdraw` even if its caller is stopped, or it would stop every later resume.
unique type WithdrawGuard { serial: Serial, ticket: Ticket }
  cleanup Units.end_withdraw(serial, ticket)

// A playbook that had ended already may still be in its last step, so this waits for that too.
pub fn withdraw(serial: Serial) -> Bool {
  (ticket, changed) = (Units.new_ticket(), tasks.Notify.new())
  _guard = WithdrawGuard { serial, ticket }
  Units.begin_withdraw(serial, ticket, changed)
  _ = changed.wait_until(() => not Units.must_withdraw_wait(serial, ticket))
  Units.withdraw_answer(serial, ticket)
}

// This also waits for an earlier call's save, so that a caller who ran out of time can try again.
pub fn forget(serial: Serial) -> Bool {
  was_dropped = Units.forget(serial)

  // A later order may have been forgotten too, by the time that this task gets its turn.
  ticket = Units.ticket(serial)
  _ = Units.save_ended_key()
    .wait_until(() => not Units.is_saving_forgetting(serial) or Units.ticket(serial) != ticket)
  was_dropped
}

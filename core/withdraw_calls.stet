// The calls of `withdraw` that haven't returned yet, by serial and ticket. tracker/withdrawing.stet
// says what they do.

must only panic explicitly

import tasks
import ./serial { Serial }
import ./ticket { Ticket }

// `has_stopped` says that a playbook has been withdrawn for this call.
type Call { changed: tasks.Notify, has_stopped: Bool = false }

pub type WithdrawCalls { calls: Map<Serial, Map<Ticket, Call>> = Map() }

pub fn WithdrawCalls.new() -> WithdrawCalls { WithdrawCalls {} }

// Whether an order began before this `withdraw` did. One that an earlier watch took has no ticket.
pub fn covers(withdraw_ticket: Ticket, attach_ticket: Ticket?) -> Bool {
  if attach_ticket is some(ticket) { ticket.number < withdraw_ticket.number } else { true }
}

pub fn WithdrawCalls.begin(edit self, serial: Serial, ticket: Ticket, changed: tasks.Notify) {
  claim @has(serial, ticket) and not @has_stopped(serial, ticket)

  @calls.get_or_insert(serial, Map()).put(ticket, Call { changed })
}

pub fn WithdrawCalls.end(edit self, serial: Serial, ticket: Ticket) {
  edit calls = @calls.get(serial) else return
  _ = calls.swap_remove(ticket)
  if calls.is_empty() { _ = @calls.swap_remove(serial) }
}

pub spec fn WithdrawCalls.has(self, serial: Serial, ticket: Ticket) -> Bool {
  @calls.get(serial) is some(calls) and calls.has(ticket)
}

// Returns the ticket of a call that covers this order.
pub fn WithdrawCalls.covering(self, serial: Serial, attach_ticket: Ticket?) -> Ticket? {
  claim if result is some(ticket) {
    @has(serial, ticket) and covers(ticket, attach_ticket)
  } else {
    every ticket: Ticket { not (@has(serial, ticket) and covers(ticket, attach_ticket)) }
  }

  for ticket, _ in try @calls.get(serial) {
    if covers(ticket, attach_ticket) { return ticket }
  }

  none
}

pub fn WithdrawCalls.note_stop(edit self, serial: Serial, ticket: Ticket) {
  edit calls = @calls.get(serial) else return
  if edit calls.get(ticket) is some(call) { call.has_stopped = true }
}

pub fn WithdrawCalls.has_stopped(self, serial: Serial, ticket: Ticket) -> Bool {
  @calls.get(serial) is some(calls) and calls.get(ticket)?.has_stopped == true
}

pub fn WithdrawCalls.wake(self, serial: Serial) {
  calls = @calls.get(serial) else return
  for _, call in calls { call.changed.wake_all() }
}

pub fn WithdrawCalls.wake_all(self) {
  for serial, _ in @calls { @wake(serial) }
}

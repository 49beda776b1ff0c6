// The calls of `withdraw` that haven't returned yet. Each stops any playbook of an order that began
// before it did.

must only panic explicitly

import tasks
import ./serial { Serial }
import ./ticket { Ticket }

// `has_stopped` says that a playbook was withdrawn for this call as it was accepted.
type Call { changed: tasks.Notify, has_stopped: Bool = false }

pub type WithdrawCalls { calls: Map<Serial, Map<Ticket, Call>> = Map() }

pub fn WithdrawCalls.new() -> WithdrawCalls { WithdrawCalls {} }

// `origin` is the ticket of the order's `attach`, or none if an earlier watch took it.
pub fn covers(call: Ticket, origin: Ticket?) -> Bool {
  if origin is some(ticket) { ticket.number < call.number } else { true }
}

pub fn WithdrawCalls.begin(edit self, serial: Serial, ticket: Ticket, changed: tasks.Notify) {
  claim @has(serial, ticket)

  @calls.get_or_insert(serial, Map()).put(ticket, Call { changed })
}

pub fn WithdrawCalls.end(edit self, serial: Serial, ticket: Ticket) {
  edit calls = @calls.get(serial) else return
  _ = calls.swap_remove(ticket)
  if calls.is_empty() { _ = @calls.swap_remove(serial) }
}

pub spec fn WithdrawCalls.has(self, serial: Serial, ticket: Ticket) -> Bool {
  @calls.get(serial) is some(calls) and calls.has(ticket)
}

// Returns a call that's to stop this order.
pub fn WithdrawCalls.covering(self, serial: Serial, origin: Ticket?) -> Ticket? {
  claim if result is some(call) {
    @has(serial, call) and covers(call, origin)
  } else {
    every call: Ticket { not (@has(serial, call) and covers(call, origin)) }
  }

  for ticket, _ in try @calls.get(serial) {
    if covers(ticket, origin) { return ticket }
  }

  none
}

pub fn WithdrawCalls.note_stop(edit self, serial: Serial, ticket: Ticket) {
  edit calls = @calls.get(serial) else return
  if edit calls.get(ticket) is some(call) { call.has_stopped = true }
}

pub fn WithdrawCalls.has_stopped(self, serial: Serial, ticket: Ticket) -> Bool {
  @calls.get(serial) is some(calls) and calls.get(ticket)?.has_stopped == true
}

pub fn WithdrawCalls.wake(self, serial: Serial) {
  calls = @calls.get(serial) else return
  for _, call in calls { call.changed.wake_all() }
}

pub fn WithdrawCalls.wake_all(self) {
  for serial, _ in @calls { @wake(serial) }
}

// The calls of `withdraw` that haven't returned yet. Each stops any playbook of an order that began
// before it did.

must only panic explicitly

import tasks
import ./serial { Serial }
import ./ticket { Ticket }

// `has_stopped` says that a playbook was withdrawn for this call as it was accepted.
type Call { changed: tasks.Notify, has_stopped: Bool = false }

pub type Withdrawals { calls: Map<Serial, Map<Ticket, Call>> = Map() }

pub fn Withdrawals.new() -> Withdrawals { Withdrawals {} }

// `origin` is the ticket of the order's `attach`, or none if an earlier watch took it.
pub fn covers(call: Ticket, origin: Ticket?) -> Bool {
  if origin is some(ticket) { ticket.number < call.number } else { true }
}

pub fn Withdrawals.begin(edit self, serial: Serial, ticket: Ticket, changed: tasks.Notify) {
  claim @is_waiting(serial, ticket)

  @calls.get_or_insert(serial, Map()).put(ticket, Call { changed })
}

pub fn Withdrawals.end(edit self, serial: Serial, ticket: Ticket) {
  edit calls = @calls.get(serial) else return
  _ = calls.swap_remove(ticket)
  if calls.is_empty() { _ = @calls.swap_remove(serial) }
}

pub spec fn Withdrawals.is_waiting(self, serial: Serial, ticket: Ticket) -> Bool {
  @calls.get(serial) is some(calls) and calls.has(ticket)
}

// Returns a call that's to stop this order.
pub fn Withdrawals.covering(self, serial: Serial, origin: Ticket?) -> Ticket? {
  claim if result is some(call) {
    @is_waiting(serial, call) and covers(call, origin)
  } else {
    every call: Ticket { not (@is_waiting(serial, call) and covers(call, origin)) }
  }

  for ticket, _ in try @calls.get(serial) {
    if covers(ticket, origin) { return ticket }
  }

  none
}

pub fn Withdrawals.note_stop(edit self, serial: Serial, ticket: Ticket) {
  edit calls = @calls.get(serial) else return
  if edit calls.get(ticket) is some(call) { call.has_stopped = true }
}

pub fn Withdrawals.has_stopped(self, serial: Serial, ticket: Ticket) -> Bool {
  @calls.get(serial) is some(calls) and calls.get(ticket)?.has_stopped == true
}

pub fn Withdrawals.wake(self, serial: Serial) {
  calls = @calls.get(serial) else return
  for _, call in calls { call.changed.wake_all() }
}

pub fn Withdrawals.wake_all(self) {
  for serial, _ in @calls { @wake(serial) }
}

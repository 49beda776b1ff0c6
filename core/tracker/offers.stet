// An order before it's accepted: whether it may be, and with storage, its offer while that's being
// saved.

part of tracker

// An order that's being saved. It holds its serial and a place, but hasn't been accepted. `ticket`
// and `attach_ticket` are those that its entry will have. `withdraw_ticket` is from the first
// `withdraw` that covered it, which may have stopped waiting since.
type Offer { playbook: Progress, ticket: Ticket, attach_ticket: Ticket?, withdraw_ticket: Ticket? }

spec fn Tracker.has_room(self) -> Bool {
  if @max_open is some(limit) { @open_count + @offers.size < limit } else { true }
}

spec fn Tracker.allows(self, serial: Serial, names: [Text], start: Start) -> Bool {
  @is_open and not @offers.has(serial) and @unit(serial).accepts(names, start)
}

// Fails just as `attach` would, for any reason but `not_saved`.
fn Tracker.check(self, serial: Serial, names: [Text], start: Start) fails Refusal {
  spec unit = @unit(serial)
  spec is_taken = unit.is_attached or @offers.has(serial)
  spec may_resume = @is_open and start != :afresh and not is_taken

  claim succeeds == (@allows(serial, names, start) and @has_room())

  // A refusal's reason is true, and the limit comes after every other.
  claim (fails :watch_ended) == not @is_open
  claim (fails :already_attached) == (@is_open and is_taken)
  claim (fails :nothing_to_resume) == (may_resume and not unit.has_order_to_resume())
  claim (fails :different_steps)
    == (may_resume and unit.has_order_to_resume() and unit.latest?.names != names)
  claim if fails :repeated_step(name) { names.count(each => each == name) > 1 }
  claim if fails :already_ran(name) { names.has(name) and unit.ran.has(name) }
  claim (fails :too_many) == (@allows(serial, names, start) and not @has_room())
  claim never (fails :not_saved)

  if not @is_open { fail :watch_ended }
  if @offers.has(serial) { fail :already_attached }
  if @entries.get(serial) is some(entry) {
    entry.unit.check(names, start)
  } else {
    Unit.new().check(names, start)
  }

  if @open_count + @offers.size == @max_open { fail :too_many }
}

// Has this order saved, and keeps its serial and a place for it while it's an offer. That ends when
// `attach` accepts or refuses it, when it's retracted, when its save fails or the watch closes.
fn Tracker.offer(edit self, serial: Serial, take names: List<Text>, start: Start, ticket: Ticket)
    fails Refusal {
  claim identical(@entries, old @entries)
  claim if succeeds {
    @withdraw_ticket(serial, start, ticket) == (old self).withdraw_ticket(serial, start, ticket)
  }

  @check(serial, names, start)
  playbook = @copy_of(serial).next_playbook(names, start)
  attach_ticket = @attach_ticket(serial, start, ticket)
  withdraw_ticket = @withdraw_ticket(serial, start, ticket)
  @offers[serial] = Offer { playbook, ticket, attach_ticket, withdraw_ticket }
  @ledger.take_order(serial)
}

fn Tracker.has_offer(self, serial: Serial, ticket: Ticket) -> Bool {
  @offers.get(serial)?.ticket == ticket
}

fn Tracker.is_awaiting_save(self, serial: Serial, ticket: Ticket) -> Bool {
  @has_offer(serial, ticket) and not @is_saved(serial)
}

// Unless the order is then attached, the next save takes it out of the storage again.
fn Tracker.retract(edit self, serial: Serial, ticket: Ticket) {
  claim identical(@entries, old @entries)

  if not @has_offer(serial, ticket) { return }
  _ = @offers.swap_remove(serial)
  @withdraw_calls.wake(serial)
  @ledger.touch(serial)
}

// A resumed playbook carries its order on, so it goes back to the same `attach`.
fn Tracker.attach_ticket(self, serial: Serial, start: Start, ticket: Ticket) -> Ticket? {
  if start == :afresh { ticket } else { @entries.get(serial)?.attach_ticket }
}

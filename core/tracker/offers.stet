// Taking an order. Without storage it's checked and accepted at once. With storage it's first an
// offer, until that has been saved.

part of tracker

// An order that's being saved. It holds its serial and a place, but hasn't been accepted.
// `withdrawer` is the first call to have withdrawn it, which may have stopped waiting since.
type Offer { playbook: Progress, ticket: Ticket, origin: Ticket?, withdrawer: Ticket? }

spec fn Tracker.has_room(self) -> Bool {
  if @max_open is some(limit) { @open_count + @offers.size < limit } else { true }
}

spec fn Tracker.allows(self, serial: Serial, names: [Text], start: Start) -> Bool {
  @is_open and not @offers.has(serial) and @unit(serial).accepts(names, start)
}

// Fails just as `attach` would, for any reason but `not_saved`.
fn Tracker.check(self, serial: Serial, names: [Text], start: Start) fails Refusal {
  spec unit = @unit(serial)
  spec is_taken = unit.is_attached or @offers.has(serial)
  spec may_resume = @is_open and start != :afresh and not is_taken

  claim succeeds == (@allows(serial, names, start) and @has_room())

  // A refusal's reason is true, and the limit comes after every other.
  claim (fails :watch_ended) == not @is_open
  claim (fails :already_attached) == (@is_open and is_taken)
  claim (fails :nothing_to_resume) == (may_resume and not unit.has_order_to_resume())
  claim (fails :different_steps)
    == (may_resume and unit.has_order_to_resume() and unit.latest?.names != names)
  claim if fails :repeated_step(name) { names.count(each => each == name) > 1 }
  claim if fails :already_ran(name) { names.has(name) and unit.ran.has(name) }
  claim (fails :too_many) == (@allows(serial, names, start) and not @has_room())
  claim never (fails :not_saved)

  if not @is_open { fail :watch_ended }
  if @offers.has(serial) { fail :already_attached }
  if @entries.get(serial) is some(entry) {
    entry.unit.check(names, start)
  } else {
    Unit.new().check(names, start)
  }

  if @open_count + @offers.size == @max_open { fail :too_many }
}

// Has this order saved, and keeps its serial and a place for it until it's retracted.
fn Tracker.offer(edit self, serial: Serial, take names: List<Text>, start: Start, ticket: Ticket)
    fails Refusal {
  claim identical(@entries, old @entries)
  claim if succeeds {
    @withdrawer(serial, start, ticket) == (old self).withdrawer(serial, start, ticket)
  }

  @check(serial, names, start)
  playbook = @copy_of(serial).next_playbook(names, start)
  origin = @origin(serial, start, ticket)
  withdrawer = @withdrawer(serial, start, ticket)
  @offers[serial] = Offer { playbook, ticket, origin, withdrawer }
  @ledger.take_order(serial)
}

fn Tracker.has_offer(self, serial: Serial, ticket: Ticket) -> Bool {
  @offers.get(serial)?.ticket == ticket
}

fn Tracker.is_awaiting_save(self, serial: Serial, ticket: Ticket) -> Bool {
  @has_offer(serial, ticket) and not @is_saved(serial)
}

// Unless the order is then attached, the next save takes it out of the storage again.
fn Tracker.retract(edit self, serial: Serial, ticket: Ticket) {
  claim identical(@entries, old @entries)

  if not @has_offer(serial, ticket) { return }
  _ = @offers.swap_remove(serial)
  @withdrawals.wake(serial)
  @ledger.touch(serial)
}

// With storage, this accepts the offer that has this ticket, or else takes it back.
fn Tracker.attach(edit self, serial: Serial, take names: List<Text>, start: Start, ticket: Ticket)
    fails Refusal {
  spec before = (old self).unit(serial)
  spec was_offered = (old self).has_offer(serial, ticket)
  spec is_allowed = old @is_open
    and (was_offered or not (old @offers).has(serial))
    and before.accepts(old names, start)
  spec has_room = was_offered or (old self).has_room()

  claim succeeds
    == (is_allowed
      and has_room
      and (not @ledger.has_storage
        or (was_offered and (old self).is_order_saved(serial, old names, start))))
  claim (fails :watch_ended) == not @is_open
  claim (fails :too_many) == (is_allowed and not has_room)
  claim (fails :not_saved) == (fails and is_allowed and has_room)
  claim if succeeds {
    @unit(serial).is_attached and @ticket(serial) == ticket and not @offers.has(serial)
  } else {
    identical(@entries, old @entries) and (was_offered or identical(self, old self))
  }

  // An order that `withdraw` has stopped has ended by the time it's accepted, and no other has.
  claim if succeeds {
    playbook = before.next_playbook(old names, start)
    if (old self).withdrawer(serial, start, ticket) is none {
      @latest(serial) == playbook
    } else {
      is_stopped(playbook, @latest(serial), :withdrawn)
    }
  }

  claim if succeeds and @ledger.has_storage and @latest(serial)?.outcome == :withdrawn {
    @is_saving_withdrawal(serial)
  }

  // With storage, an order is accepted only if that holds it, along with the steps that have run.
  claim if succeeds and @ledger.has_storage {
    @ledger.backups.get(serial) is some(:holds(held))
      and held.ran == @unit(serial).ran
      and is_stopped(before.next_playbook(old names, start), held.latest, :restarted)
  }

  claim others_are_unchanged(old self, self, serial)
  claim every other: Serial {
    other == serial
      or (@ticket(other) == (old self).ticket(other)
        and @is_saving_withdrawal(other) == (old self).is_saving_withdrawal(other)
        and @is_forgetting(other) == (old self).is_forgetting(other))
  }

  // Whoever waits for the last order's forgetting is told that it's no longer needed.
  claim if succeeds and (old self).is_forgetting(serial) {
    wake(@save_ended) called and not @is_forgetting(serial)
  }

  is_offered = @has_offer(serial, ticket)
  withdrawer = @withdrawer(serial, start, ticket)
  @retract(serial, ticket)
  @check(serial, names, start)
  if @ledger.has_storage and not (is_offered and @is_order_saved(serial, names, start)) {
    fail :not_saved
  }

  origin = @origin(serial, start, ticket)
  edit entry = @entries.get_or_insert_by(serial, new_entry)
  entry.unit.attach(names, start)
  entry.ticket = ticket
  entry.origin = origin
  @open_count += 1
  if @is_forgetting(serial) { wake(@save_ended) }
  @ledger.accept_order(serial)
  if withdrawer is some(call) and not @has_ended(serial) {
    @stop(serial, :withdrawn)
    @withdrawals.note_stop(serial, call)
  }
}

fn Tracker.is_order_saved(self, serial: Serial, names: [Text], start: Start) -> Bool {
  proved require @unit(serial).accepts(names, start)

  @ledger.holds(serial, @copy_of(serial).snapshot_with(names, start))
}

// A resumed playbook carries its order on, so it has the same origin.
fn Tracker.origin(self, serial: Serial, start: Start, ticket: Ticket) -> Ticket? {
  if start == :afresh { ticket } else { @entries.get(serial)?.origin }
}

// Accepting an order, which opens its playbook.

part of tracker

// Accepts this order or refuses it. With storage it has to have been offered, and either way that
// offer is over.
fn Tracker.attach(edit self, serial: Serial, take names: List<Text>, start: Start, ticket: Ticket)
    fails Refusal {
  spec verdict = (old self).verdict(serial, old names, start, ticket)

  claim succeeds == (verdict == :accepted)
  claim (fails :watch_ended) == not @is_open
  claim (fails :too_many) == (verdict == :too_many)
  claim (fails :not_saved) == (verdict == :not_saved)
  claim if succeeds { has_opened(old self, self, serial, old names, start, ticket) }
  claim if succeeds { is_backed_up(old self, self, serial, old names, start) }
  claim if fails { identical(@entries, old @entries) }
  claim if fails and not (old self).has_offer(serial, ticket) { identical(self, old self) }
  claim other_orders_are_unchanged(old self, self, serial)

  // Whoever waits for the last order's forgetting is told that it's no longer needed.
  claim if succeeds and (old self).is_saving_forgetting(serial) {
    wake(@save_ended) called and not @is_saving_forgetting(serial)
  }

  withdraw_ticket = @withdraw_ticket(serial, start, ticket)
  @settle_offer(serial, names, start, ticket)
  @open_playbook(serial, names, start, ticket)
  if withdraw_ticket is some(its_ticket) { @stop_for(serial, its_ticket) }
}

// Ends this order's offer, if it has one, and fails unless the order may be accepted now.
fn Tracker.settle_offer(edit self, serial: Serial, names: [Text], start: Start, ticket: Ticket)
    fails Refusal {
  spec verdict = (old self).verdict(serial, names, start, ticket)

  claim succeeds == (verdict == :accepted)
  claim (fails :too_many) == (verdict == :too_many)
  claim (fails :not_saved) == (verdict == :not_saved)
  claim if succeeds { @allows(serial, names, start) and @has_room() }
  claim identical(@entries, old @entries) and identical(@ledger.backups, (old @ledger).backups)
  claim (old self).has_offer(serial, ticket) or identical(self, old self)

  was_offered = @has_offer(serial, ticket)
  @retract(serial, ticket)
  @check(serial, names, start)
  if @ledger.has_storage and not (was_offered and @is_order_saved(serial, names, start)) {
    fail :not_saved
  }
}

fn Tracker.is_order_saved(self, serial: Serial, names: [Text], start: Start) -> Bool {
  proved require @unit(serial).accepts(names, start)

  @ledger.holds(serial, @copy_of(serial).snapshot_with(names, start))
}

fn Tracker.open_playbook(
  edit self,
  serial: Serial,
  take names: List<Text>,
  start: Start,
  ticket: Ticket,
) fails Refusal {
  proved require @allows(serial, names, start) and @has_room()
  claim succeeds and @unit(serial).is_attached and @ticket(serial) == ticket
  claim @latest(serial) == (old self).unit(serial).next_playbook(old names, start)
  claim @latest(serial)?.outcome != :withdrawn
  claim identical(@offers, old @offers) and identical(@ledger.backups, (old @ledger).backups)
  claim other_orders_are_unchanged(old self, self, serial)

  attach_ticket = @attach_ticket(serial, start, ticket)
  edit entry = @entries.get_or_insert_by(serial, new_entry)
  entry.unit.attach(names, start)
  entry.ticket = ticket
  entry.attach_ticket = attach_ticket
  @open_count += 1
  if @is_saving_forgetting(serial) { wake(@save_ended) }
  @ledger.accept_order(serial)
}

// The rest of this file is the terms that `attach` makes its claims in.

// `not_allowed` stands for every reason that comes before the limit, which `check` tells apart.
type Verdict = not_allowed | too_many | not_saved | accepted

spec fn Tracker.verdict(
  self,
  serial: Serial,
  names: [Text],
  start: Start,
  ticket: Ticket,
) -> Verdict {
  is_offered = @has_offer(serial, ticket)
  is_allowed =
    @is_open and (is_offered or not @offers.has(serial)) and @unit(serial).accepts(names, start)
  if not is_allowed { return :not_allowed }
  if not (is_offered or @has_room()) { return :too_many }
  if not @ledger.has_storage { return :accepted }
  if is_offered and @is_order_saved(serial, names, start) { :accepted } else { :not_saved }
}

// The serial has this order's playbook. One that `withdraw` has stopped has ended by the time it's
// accepted, and no other has.
spec fn has_opened(
  before: Tracker,
  after: Tracker,
  serial: Serial,
  names: [Text],
  start: Start,
  ticket: Ticket,
) -> Bool {
  require before.unit(serial).accepts(names, start)

  playbook = before.unit(serial).next_playbook(names, start)
  after.unit(serial).is_attached
    and after.ticket(serial) == ticket
    and not after.offers.has(serial)
    and if before.withdraw_ticket(serial, start, ticket) is none {
      after.latest(serial) == playbook
    } else {
      is_stopped(playbook, after.latest(serial), :withdrawn)
    }
}

// Any storage holds this order, along with the steps that have run. If the order was withdrawn as
// it was accepted, that's still to be saved.
spec fn is_backed_up(
  before: Tracker,
  after: Tracker,
  serial: Serial,
  names: [Text],
  start: Start,
) -> Bool {
  require before.unit(serial).accepts(names, start)

  if not after.ledger.has_storage { return true }
  after.ledger.backups.get(serial) is some(:holds(held))
    and held.ran == after.unit(serial).ran
    and is_stopped(before.unit(serial).next_playbook(names, start), held.latest, :restarted)
    and (after.latest(serial)?.outcome != :withdrawn or after.is_saving_withdrawal(serial))
}

spec fn other_orders_are_unchanged(before: Tracker, after: Tracker, serial: Serial) -> Bool {
  others_are_unchanged(before, after, serial) and every other: Serial {
    other == serial
      or (after.ticket(other) == before.ticket(other)
        and after.is_saving_withdrawal(other) == before.is_saving_withdrawal(other)
        and after.is_saving_forgetting(other) == before.is_saving_forgetting(other))
  }
}

// The state of all the units that one watch knows, which its tasks share.

must only panic explicitly

part tracker/events, tracker/steps, tracker/saving

import tasks
import ./ledger { Backup, Ledger }
import ./progress { Interruption, Progress, Report }
import ./serial { Serial }
import ./snapshot { Snapshot }
import ./ticket { Ticket, TicketRoll }
import ./unit {
  Presence, Refusal, Start, Unit, UnitState, has_begun, has_finished_step, has_regained_sight,
  has_started_step, is_stopped, presence_of,
}
import ./withdrawals { Withdrawals, covers }

pub data Event { serial: Serial, state: UnitState }

// The most playbooks that may be open at once.
pub type Limit = Int where it >= 1

// - `changed` wakes the tasks that wait for this unit alone.
// - `ticket` is its latest playbook's.
// - `origin` is the ticket of the `attach` that began that order, unless an earlier watch took it.
type Entry { unit: Unit, changed: tasks.Notify, ticket: Ticket? = none, origin: Ticket? = none }

// One with a ticket is kept even if its order was forgotten, since a task may still wait on its
// key.
fn Entry.is_blank(self) -> Bool {
  @unit.presence == :absent and @unit.latest is none and @ticket is none
}

// An order that's being saved. It holds its serial and a place, but hasn't been accepted.
// `withdrawer` is the first call to have withdrawn it, which may have stopped waiting since.
type Offer { playbook: Progress, ticket: Ticket, origin: Ticket?, withdrawer: Ticket? }

// `referred` has the serials whose runs were canceled, until the watch has withdrawn them or
// closed. `save_ended` wakes the callers who wait for a save.
pub type Tracker {
  entries: Map<Serial, Entry> = Map(),
  tickets: TicketRoll = TicketRoll.new(),
  open_count: Size = 0,
  max_open: Limit?,
  is_open: Bool = true,
  closed: tasks.Notify,
  referred: Set<Serial> = Set(),
  referral: tasks.Notify,
  ledger: Ledger,
  offers: Map<Serial, Offer> = Map(),
  save_ended: tasks.Notify,
  withdrawals: Withdrawals = Withdrawals.new(),
}
  // The open playbooks never outnumber the limit.
  claim @open_count == @entries.count((_, entry) => entry.unit.is_attached)
  claim if @max_open is some(limit) { @open_count + @offers.size <= limit }
  claim every method except [entry] { @max_open == old @max_open }

  // An order that's being saved never hides a playbook that's open.
  claim every serial, entry in @entries { not (entry.unit.is_attached and @offers.has(serial)) }

  // If it has been withdrawn, it stays so.
  claim every method except [entry] {
    every serial, now in @offers {
      if (old @offers).get(serial) is some(before) {
        now.ticket == before.ticket
          and (before.withdrawer is none or now.withdrawer == before.withdrawer)
      }
    }
  }

  // Once the watch has ended, so has every playbook, for good.
  claim @is_open or every _, entry in @entries { entry.unit.has_ended() }
  claim every method except [close, entry] { @is_open == old @is_open }

  // Only `forget` drops an order, and even then its unit keeps the key that its tasks wait on.
  claim every method except [forget, entry] {
    every serial, before in old @entries {
      before.unit.latest is none or @unit(serial).latest is not none
    }
  }
  claim every method except [entry] {
    @closed == old @closed and every serial, before in old @entries {
      (before.unit.latest is none and before.ticket is none)
        or @entries.get(serial)?.changed == before.changed
    }
  }

  // Only the terminal's word changes a unit's state, or lets a step run again, and only `detach`
  // makes way for another playbook.
  claim every method except [hear, lose_sight, regain_sight, entry] {
    every serial: Serial { @unit(serial).presence == (old self).unit(serial).presence }
  }
  claim every method except [hear, regain_sight, start_step, entry] {
    every serial: Serial { identical(@unit(serial).ran, (old self).unit(serial).ran) }
  }
  claim every method except [attach, detach, entry] {
    every serial: Serial {
      @unit(serial).is_attached == (old self).unit(serial).is_attached
    }
  }

  // Whatever changes a unit that has a backup has the next save look at it. Its snapshot shows a
  // step as started beforehand, and doesn't say whether it's attached.
  claim every method except [start_step, detach, entry] {
    every serial: Serial {
      identical(@unit(serial), (old self).unit(serial))
        or not @ledger.backups.has(serial)
        or @ledger.touched.has(serial)
    }
  }

  // Only a save that has ended makes the watch believe that the storage holds something.
  claim every method except [end_save, entry] {
    @ledger.has_storage == (old @ledger).has_storage and every serial, backup in @ledger.backups {
      backup is not :holds(_) or (old @ledger).backups.get(serial) == backup
    }
  }

  // A withdrawal or a forgetting is done with only after a save, or once another order has taken
  // its place in the storage. Nothing but another such call then makes anyone wait again.
  claim every method except [attach, end_save, entry] {
    every serial in (old @ledger).forgetting { @ledger.forgetting.has(serial) }
      and every serial in (old @ledger).withdrawing { @ledger.withdrawing.has(serial) }
  }
  claim every method except [forget, entry] {
    every serial in @ledger.forgetting { (old @ledger).forgetting.has(serial) }
  }
  claim every method except [entry] {
    every serial in @ledger.withdrawing {
      (old @ledger).withdrawing.has(serial) or @latest(serial)?.outcome == :withdrawn
    }
  }

  // A playbook's run can tell that it's the unit's until another is attached.
  claim every method except [attach, entry] {
    every serial, before in old @entries {
      (before.unit.latest is none and before.ticket is none)
        or @entries.get(serial)?.ticket == before.ticket
    }
  }

// A unit that has no entry is the same as one that nothing has happened to.
spec fn Tracker.unit(self, serial: Serial) -> Unit {
  if @entries.get(serial) is some(entry) { entry.unit } else { Unit.new() }
}

spec fn Tracker.latest(self, serial: Serial) -> Progress? { @unit(serial).latest }

spec fn others_are_unchanged(before: Tracker, after: Tracker, serial: Serial) -> Bool {
  every other: Serial {
    other == serial or identical(after.unit(other), before.unit(other))
  }
}

// A task that isn't woken would miss its unit's change, and might wait forever.
spec fn Tracker.has_woken(self, serial: Serial) -> Bool {
  if @entries.get(serial) is some(entry) and entry.unit.latest is not none {
    wake(entry.changed) called
  } else {
    true
  }
}

pub shared port Units = Tracker {
  hear,
  lose_sight,
  regain_sight,
  check,
  new_ticket,
  has_storage,
  offer,
  is_awaiting_save,
  retract,
  attach,
  ticket,
  has_accepted,
  detach,
  can_start_step,
  has_ended,
  start_step,
  finish_step,
  stop,
  withdraw,
  is_withdrawing,
  has_stopped_offer,
  end_withdrawal,
  forget,
  is_forgetting,
  is_in_step,
  refer,
  is_referred,
  withdraw_referred,
  referral_key,
  changed_key,
  report,
  list,
  close,
  is_closed,
  closed_key,
  has_changes,
  work_key,
  save_ended_key,
  begin_save,
  end_save,
}

pub fn wait_until_closed() { _ = Units.closed_key().wait_until(() => Units.is_closed()) }

pub fn Tracker.new(max_open: Limit? = none) -> Tracker {
  claim result.is_open and result.entries.is_empty() and result.max_open == max_open

  Tracker {
    max_open,
    closed: tasks.Notify.new(),
    referral: tasks.Notify.new(),
    ledger: Ledger.new(has_storage: false),
    save_ended: tasks.Notify.new(),
  }
}

spec fn Tracker.has_room(self) -> Bool {
  if @max_open is some(limit) { @open_count + @offers.size < limit } else { true }
}

spec fn Tracker.allows(self, serial: Serial, names: [Text], start: Start) -> Bool {
  @is_open and not @offers.has(serial) and @unit(serial).accepts(names, start)
}

// Fails just as `attach` would, for any reason but `not_saved`.
fn Tracker.check(self, serial: Serial, names: [Text], start: Start) fails Refusal {
  spec unit = @unit(serial)
  spec is_taken = unit.is_attached or @offers.has(serial)
  spec may_resume = @is_open and start != :afresh and not is_taken

  claim succeeds == (@allows(serial, names, start) and @has_room())

  // A refusal's reason is true, and the limit comes after every other.
  claim (fails :watch_ended) == not @is_open
  claim (fails :already_attached) == (@is_open and is_taken)
  claim (fails :nothing_to_resume) == (may_resume and not unit.has_order_to_resume())
  claim (fails :different_steps)
    == (may_resume and unit.has_order_to_resume() and unit.latest?.names != names)
  claim if fails :repeated_step(name) { names.count(each => each == name) > 1 }
  claim if fails :already_ran(name) { names.has(name) and unit.ran.has(name) }
  claim (fails :too_many) == (@allows(serial, names, start) and not @has_room())
  claim never (fails :not_saved)

  if not @is_open { fail :watch_ended }
  if @offers.has(serial) { fail :already_attached }
  if @entries.get(serial) is some(entry) {
    entry.unit.check(names, start)
  } else {
    Unit.new().check(names, start)
  }

  if @open_count + @offers.size == @max_open { fail :too_many }
}

fn Tracker.new_ticket(edit self) -> Ticket { @tickets.issue() }

// Has this order saved, and keeps its serial and a place for it until it's retracted.
fn Tracker.offer(edit self, serial: Serial, take names: List<Text>, start: Start, ticket: Ticket)
    fails Refusal {
  claim identical(@entries, old @entries)
  claim if succeeds {
    @withdrawer(serial, start, ticket) == (old self).withdrawer(serial, start, ticket)
  }

  @check(serial, names, start)
  playbook = @copy_of(serial).next_playbook(names, start)
  origin = @origin(serial, start, ticket)
  withdrawer = @withdrawer(serial, start, ticket)
  @offers[serial] = Offer { playbook, ticket, origin, withdrawer }
  @ledger.take_order(serial)
}

fn Tracker.has_offer(self, serial: Serial, ticket: Ticket) -> Bool {
  @offers.get(serial)?.ticket == ticket
}

// A resumed playbook carries its order on, so it has the same origin.
fn Tracker.origin(self, serial: Serial, start: Start, ticket: Ticket) -> Ticket? {
  if start == :afresh { ticket } else { @entries.get(serial)?.origin }
}

// Returns the call of `withdraw` that stops this playbook, which hasn't been accepted yet.
fn Tracker.withdrawer(self, serial: Serial, start: Start, ticket: Ticket) -> Ticket? {
  if @offers.get(serial) is some(offer) and offer.ticket == ticket { return offer.withdrawer }
  @withdrawals.covering(serial, @origin(serial, start, ticket))
}

fn Tracker.is_awaiting_save(self, serial: Serial, ticket: Ticket) -> Bool {
  @has_offer(serial, ticket) and not @is_saved(serial)
}

// Unless the order is then attached, the next save takes it out of the storage again.
fn Tracker.retract(edit self, serial: Serial, ticket: Ticket) {
  claim identical(@entries, old @entries)

  if not @has_offer(serial, ticket) { return }
  _ = @offers.swap_remove(serial)
  @withdrawals.wake(serial)
  @ledger.touch(serial)
}

fn Tracker.is_order_saved(self, serial: Serial, names: [Text], start: Start) -> Bool {
  proved require @unit(serial).accepts(names, start)

  @ledger.holds(serial, @copy_of(serial).snapshot_with(names, start))
}

// With storage, this accepts the offer that has this ticket, or else takes it back.
fn Tracker.attach(edit self, serial: Serial, take names: List<Text>, start: Start, ticket: Ticket)
    fails Refusal {
  spec before = (old self).unit(serial)
  spec was_offered = (old self).has_offer(serial, ticket)
  spec is_allowed = old @is_open
    and (was_offered or not (old @offers).has(serial))
    and before.accepts(old names, start)
  spec has_room = was_offered or (old self).has_room()

  claim succeeds
    == (is_allowed
      and has_room
      and (not @ledger.has_storage
        or (was_offered and (old self).is_order_saved(serial, old names, start))))
  claim (fails :watch_ended) == not @is_open
  claim (fails :too_many) == (is_allowed and not has_room)
  claim (fails :not_saved) == (fails and is_allowed and has_room)
  claim if succeeds {
    @unit(serial).is_attached and @ticket(serial) == ticket and not @offers.has(serial)
  } else {
    identical(@entries, old @entries) and (was_offered or identical(self, old self))
  }

  // An order that `withdraw` has stopped has ended by the time it's accepted, and no other has.
  claim if succeeds {
    playbook = before.next_playbook(old names, start)
    if (old self).withdrawer(serial, start, ticket) is none {
      @latest(serial) == playbook
    } else {
      is_stopped(playbook, @latest(serial), :withdrawn)
    }
  }

  claim if succeeds and @ledger.has_storage and @latest(serial)?.outcome == :withdrawn {
    @is_saving_withdrawal(serial)
  }

  // With storage, an order is accepted only if that holds it, along with the steps that have run.
  claim if succeeds and @ledger.has_storage {
    @ledger.backups.get(serial) is some(:holds(held))
      and held.ran == @unit(serial).ran
      and is_stopped(before.next_playbook(old names, start), held.latest, :restarted)
  }

  claim others_are_unchanged(old self, self, serial)
  claim every other: Serial {
    other == serial
      or (@ticket(other) == (old self).ticket(other)
        and @is_saving_withdrawal(other) == (old self).is_saving_withdrawal(other)
        and @is_forgetting(other) == (old self).is_forgetting(other))
  }

  // Whoever waits for the last order's forgetting is told that it's no longer needed.
  claim if succeeds and (old self).is_forgetting(serial) {
    wake(@save_ended) called and not @is_forgetting(serial)
  }

  is_offered = @has_offer(serial, ticket)
  withdrawer = @withdrawer(serial, start, ticket)
  @retract(serial, ticket)
  @check(serial, names, start)
  if @ledger.has_storage and not (is_offered and @is_order_saved(serial, names, start)) {
    fail :not_saved
  }

  origin = @origin(serial, start, ticket)
  edit entry = @entries.get_or_insert_by(serial, new_entry)
  entry.unit.attach(names, start)
  entry.ticket = ticket
  entry.origin = origin
  @open_count += 1
  if @is_forgetting(serial) { wake(@save_ended) }
  @ledger.accept_order(serial)
  if withdrawer is some(call) and not @has_ended(serial) {
    @stop(serial, :withdrawn)
    @withdrawals.note_stop(serial, call)
  }
}

fn Tracker.ticket(self, serial: Serial) -> Ticket? { @entries.get(serial)?.ticket }

fn Tracker.has_accepted(self, serial: Serial, ticket: Ticket) -> Bool {
  claim result == (@ticket(serial) == ticket)

  @entries.get(serial)?.ticket == ticket
}

// Begins the call that has this ticket, which `changed` then wakes. Returns false if the unit had
// no playbook that was still going.
fn Tracker.withdraw(edit self, serial: Serial, call: Ticket, changed: tasks.Notify) -> Bool {
  claim result == not (old self).unit(serial).has_ended()
  claim is_stopped((old self).latest(serial), @latest(serial), :withdrawn)
  claim if result { @has_woken(serial) }
  claim if result and @ledger.has_storage { @is_saving_withdrawal(serial) }
  claim others_are_unchanged(old self, self, serial)

  // It also stops an order that's being saved, and any that's resumed before it returns.
  claim if (old @offers).get(serial) is some(before) {
    @offers.get(serial) is some(now) and now.ticket == before.ticket and now.withdrawer is not none
  }

  claim @withdrawals.is_waiting(serial, call)

  @withdrawals.begin(serial, call, changed)
  if edit @offers.get(serial) is some(offer) { offer.withdrawer = offer.withdrawer else call }
  entry = @entries.get(serial) else return false
  if entry.unit.has_ended() { return false }
  @stop(serial, :withdrawn)
  true
}

// Whether an order that began before this call is still being saved or open, or its withdrawal is
// still to be saved. A later order can't hold the call up.
fn Tracker.is_withdrawing(self, serial: Serial, call: Ticket) -> Bool {
  // Once it's false, the serial is free unless a later order has it.
  claim result or not @unit(serial).is_attached or not covers(call, @entries.get(serial)?.origin)

  if @offers.get(serial) is some(offer) and covers(call, offer.origin) { return true }
  entry = @entries.get(serial) else return false
  covers(call, entry.origin) and (entry.unit.is_attached or @is_saving_withdrawal(serial))
}

// Whether this call has stopped a playbook as it was accepted, or will if it is.
fn Tracker.has_stopped_offer(self, serial: Serial, call: Ticket) -> Bool {
  @withdrawals.has_stopped(serial, call)
    or (@offers.get(serial) is some(offer)
      and offer.withdrawer == call
      and offer.playbook.outcome is none)
}

fn Tracker.end_withdrawal(edit self, serial: Serial, call: Ticket) {
  claim identical(@entries, old @entries)

  @withdrawals.end(serial, call)
}

// Whether a restart could still find a withdrawn order unfinished.
fn Tracker.is_saving_withdrawal(self, serial: Serial) -> Bool { @ledger.withdrawing.has(serial) }

// Returns false if there was no order that could be dropped.
fn Tracker.forget(edit self, serial: Serial) -> Bool {
  spec before = (old self).unit(serial)

  claim result
    == (@is_open
      and before.latest is not none
      and not before.is_attached
      and not @offers.has(serial))
  claim if result {
    before.has_ended() and @latest(serial) is none
  } else {
    identical(self, old self)
  }

  claim if result and @ledger.has_storage { @is_forgetting(serial) }
  claim others_are_unchanged(old self, self, serial) and identical(@offers, old @offers)

  if not @is_open or @offers.has(serial) { return false }
  edit entry = @entries.get(serial) else return false
  if not entry.unit.forget() { return false }
  @ledger.forget_order(serial)
  true
}

// Whether a restart could still bring back an order that was forgotten.
fn Tracker.is_forgetting(self, serial: Serial) -> Bool { @ledger.forgetting.has(serial) }

// Has the watch decide what the cancel of this serial's run means.
fn Tracker.refer(edit self, serial: Serial) {
  claim identical(@entries, old @entries)
  claim wake(@referral) called

  @referred.add(serial)
  wake(@referral)
}

fn Tracker.is_referred(self, serial: Serial) -> Bool { @is_open and @referred.has(serial) }

// Withdraws one of the playbooks that were referred, and returns its serial.
fn Tracker.withdraw_referred(edit self) -> Serial? {
  claim if result is some(serial) {
    (old @referred).has(serial)
      and not @referred.has(serial)
      and is_stopped((old self).latest(serial), @latest(serial), :withdrawn)
      and @has_woken(serial)
      and others_are_unchanged(old self, self, serial)
  } else {
    @referred.is_empty() and identical(self, old self)
  }

  if @referred.is_empty() { return none }
  serial = copy @referred.key_at(0)
  _ = @referred.swap_remove(serial)
  @stop(serial, :withdrawn)
  serial
}

fn Tracker.referral_key(self) -> tasks.Notify { @referral }

fn Tracker.report(self, serial: Serial) -> Report? {
  claim if @latest(serial) is some(playbook) {
    result == playbook.report(serial)
  } else {
    result is none
  }

  entry = try @entries.get(serial)
  (try entry.unit.latest).report(serial)
}

// Returns the latest report of each serial that's listed, in order of serial.
fn Tracker.list(self) -> List<Report> {
  claim every report in result {
    @report(report.serial) == report
      and report.outcome != :completed
      and report.outcome != :withdrawn
  }

  claim every serial, entry in @entries {
    if entry.unit.has_order_to_resume() {
      any report in result { report.serial == serial }
    }
  }

  claim every at in 1..result.size { result[at - 1].serial <= result[at].serial }

  var reports = List<Report>()
  for serial, entry in @entries {
    if entry.unit.latest is some(playbook) and playbook.is_listed() {
      reports.push(playbook.report(serial))
    }
  }

  reports.sort_by(report => report.serial)
  reports
}

// Ends every playbook, and refuses any more.
fn Tracker.close(edit self) {
  claim not @is_open
  claim every serial: Serial {
    is_stopped((old self).latest(serial), @latest(serial), :watch_ended)
  }

  claim if old @is_open {
    wake(@closed) called and every serial: Serial { @has_woken(serial) }
  }

  if not @is_open { return }
  @is_open = false
  wake(@closed)
  @offers = Map()
  @withdrawals.wake_all()
  wake(@save_ended)
  for _, edit entry in @entries {
    entry.unit.stop(:watch_ended)
    wake(entry.changed)
  }

  @ledger.touch_all()
}

fn Tracker.is_closed(self) -> Bool { not @is_open }

fn Tracker.closed_key(self) -> tasks.Notify { @closed }

fn Tracker.copy_of(self, serial: Serial) -> Unit { @entries.get(serial)?.unit else Unit.new() }

fn Tracker.entry(self, serial: Serial) -> edit Entry {
  @entries.get(serial) else panic("a unit that has had a playbook keeps its entry")
}

fn new_entry() -> Entry { Entry { unit: Unit.new(), changed: tasks.Notify.new() } }

// This is here for the claims, which can't ask about calls of `wake_all` itself.
fn wake(key: tasks.Notify) { key.wake_all() }

// The state of all the units that one watch knows, which its tasks share. This file has that state
// and the claims that all of its methods keep. Each of its jobs has a part in tracker/.

must only panic explicitly

part tracker/events, tracker/offers, tracker/accepting, tracker/steps, tracker/orders
part tracker/withdrawing, tracker/canceled_runs, tracker/saving

import tasks
import ./ledger { Backup, Ledger }
import ./progress { Interruption, Progress, Report }
import ./serial { Serial }
import ./snapshot { Snapshot }
import ./ticket { Ticket, TicketRoll }
import ./unit {
  Presence, Refusal, Start, Unit, UnitState, has_begun, has_finished_step, has_regained_sight,
  has_started_step, is_stopped, presence_of,
}
import ./withdraw_calls { WithdrawCalls, covers }

pub data Event { serial: Serial, state: UnitState }

// The most playbooks that may be open at once.
pub type Limit = Int where it >= 1

// - `changed` wakes the tasks that wait for this unit alone.
// - `ticket` is from the `attach` or `resume` that gave it its latest playbook.
// - `attach_ticket` is from the `attach` that began that order, unless an earlier watch took it.
type Entry {
  unit: Unit,
  changed: tasks.Notify,
  ticket: Ticket? = none,
  attach_ticket: Ticket? = none,
}

// One with a ticket is kept even if its order was forgotten, since a task may still wait on its
// key.
fn Entry.is_blank(self) -> Bool {
  @unit.presence == :absent and @unit.latest is none and @ticket is none
}

// - `canceled_runs` has the serials whose runs were canceled, until the watch has withdrawn them or
//   closed. `run_canceled` wakes the task that withdraws them.
// - `save_ended` wakes the callers who wait for a save.
pub type Tracker {
  entries: Map<Serial, Entry> = Map(),
  tickets: TicketRoll = TicketRoll.new(),
  open_count: Size = 0,
  max_open: Limit?,
  is_open: Bool = true,
  closed: tasks.Notify,
  canceled_runs: Set<Serial> = Set(),
  run_canceled: tasks.Notify,
  ledger: Ledger,
  offers: Map<Serial, Offer> = Map(),
  save_ended: tasks.Notify,
  withdraw_calls: WithdrawCalls = WithdrawCalls.new(),
}
  // The open playbooks never outnumber the limit.
  claim @open_count == @entries.count((_, entry) => entry.unit.is_attached)
  claim if @max_open is some(limit) { @open_count + @offers.size <= limit }
  claim every method except [entry] { @max_open == old @max_open }

  // An order that's being saved never hides a playbook that's open.
  claim every serial, entry in @entries { not (entry.unit.is_attached and @offers.has(serial)) }

  // If it has been withdrawn, it stays so.
  claim every method except [entry] {
    every serial, now in @offers {
      if (old @offers).get(serial) is some(before) {
        now.ticket == before.ticket
          and (before.withdraw_ticket is none or now.withdraw_ticket == before.withdraw_ticket)
      }
    }
  }

  // Once the watch has ended, so has every playbook, for good.
  claim @is_open or every _, entry in @entries { entry.unit.has_ended() }
  claim every method except [close, entry] { @is_open == old @is_open }

  // Only `forget` drops an order, and even then its unit keeps the key that its tasks wait on.
  claim every method except [forget, entry] {
    every serial, before in old @entries {
      before.unit.latest is none or @unit(serial).latest is not none
    }
  }
  claim every method except [entry] {
    @closed == old @closed and every serial, before in old @entries {
      (before.unit.latest is none and before.ticket is none)
        or @entries.get(serial)?.changed == before.changed
    }
  }

  // Only the terminal's word changes a unit's state, or lets a step run again, and only `detach`
  // makes way for another playbook.
  claim every method except [hear, lose_sight, regain_sight, entry] {
    every serial: Serial { @unit(serial).presence == (old self).unit(serial).presence }
  }
  claim every method except [hear, regain_sight, start_step, entry] {
    every serial: Serial { identical(@unit(serial).ran, (old self).unit(serial).ran) }
  }
  claim every method except [attach, open_playbook, detach, entry] {
    every serial: Serial {
      @unit(serial).is_attached == (old self).unit(serial).is_attached
    }
  }

  // Whatever changes a unit that has a backup has the next save look at it. Its snapshot shows a
  // step as started beforehand, and doesn't say whether it's attached.
  claim every method except [start_step, detach, entry] {
    every serial: Serial {
      identical(@unit(serial), (old self).unit(serial))
        or not @ledger.backups.has(serial)
        or @ledger.touched.has(serial)
    }
  }

  // Only a save that has ended makes the watch believe that the storage holds something.
  claim every method except [end_save, entry] {
    @ledger.has_storage == (old @ledger).has_storage and every serial, backup in @ledger.backups {
      backup is not :holds(_) or (old @ledger).backups.get(serial) == backup
    }
  }

  // A withdrawal or a forgetting is done with only after a save, or once another order has taken
  // its place in the storage. Nothing but another such call then makes anyone wait again.
  claim every method except [attach, open_playbook, end_save, entry] {
    every serial in (old @ledger).unsaved_forgettings { @ledger.unsaved_forgettings.has(serial) }
      and every serial in (old @ledger).unsaved_withdrawals {
        @ledger.unsaved_withdrawals.has(serial)
      }
  }
  claim every method except [forget, entry] {
    every serial in @ledger.unsaved_forgettings { (old @ledger).unsaved_forgettings.has(serial) }
  }
  claim every method except [entry] {
    every serial in @ledger.unsaved_withdrawals {
      (old @ledger).unsaved_withdrawals.has(serial) or @latest(serial)?.outcome == :withdrawn
    }
  }

  // A playbook's run can tell that it's the unit's until another is attached.
  claim every method except [attach, open_playbook, entry] {
    every serial, before in old @entries {
      (before.unit.latest is none and before.ticket is none)
        or @entries.get(serial)?.ticket == before.ticket
    }
  }

// A unit that has no entry is the same as one that nothing has happened to.
spec fn Tracker.unit(self, serial: Serial) -> Unit {
  if @entries.get(serial) is some(entry) { entry.unit } else { Unit.new() }
}

spec fn Tracker.latest(self, serial: Serial) -> Progress? { @unit(serial).latest }

spec fn others_are_unchanged(before: Tracker, after: Tracker, serial: Serial) -> Bool {
  every other: Serial {
    other == serial or identical(after.unit(other), before.unit(other))
  }
}

// A task that isn't woken would miss its unit's change, and might wait forever.
spec fn Tracker.has_woken(self, serial: Serial) -> Bool {
  if @entries.get(serial) is some(entry) and entry.unit.latest is not none {
    wake(entry.changed) called
  } else {
    true
  }
}

pub shared port Units = Tracker {
  // In this file.
  new_ticket,
  close,
  is_closed,
  closed_key,

  // In tracker/events.stet.
  hear,
  lose_sight,
  regain_sight,

  // In tracker/offers.stet and tracker/accepting.stet.
  check,
  offer,
  is_awaiting_save,
  retract,
  attach,

  // In tracker/steps.stet.
  changed_key,
  can_start_step,
  start_step,
  is_in_step,
  finish_step,
  stop,
  has_ended,
  detach,

  // In tracker/orders.stet.
  ticket,
  report,
  list,
  forget,
  is_saving_forgetting,

  // In tracker/withdrawing.stet.
  begin_withdraw,
  must_withdraw_wait,
  withdraw_answer,
  end_withdraw,

  // In tracker/canceled_runs.stet.
  note_canceled_run,
  is_cancel_unexplained,
  withdraw_canceled_run,
  run_canceled_key,

  // In tracker/saving.stet.
  has_storage,
  has_changes,
  work_key,
  save_ended_key,
  begin_save,
  end_save,
}

pub fn wait_until_closed() { _ = Units.closed_key().wait_until(() => Units.is_closed()) }

pub fn Tracker.new(max_open: Limit? = none) -> Tracker {
  claim result.is_open and result.entries.is_empty() and result.max_open == max_open

  Tracker {
    max_open,
    closed: tasks.Notify.new(),
    run_canceled: tasks.Notify.new(),
    ledger: Ledger.new(has_storage: false),
    save_ended: tasks.Notify.new(),
  }
}

fn Tracker.new_ticket(edit self) -> Ticket { @tickets.issue() }

// Ends every playbook, and refuses any more.
fn Tracker.close(edit self) {
  claim not @is_open
  claim every serial: Serial {
    is_stopped((old self).latest(serial), @latest(serial), :watch_ended)
  }

  claim if old @is_open {
    wake(@closed) called and every serial: Serial { @has_woken(serial) }
  }

  if not @is_open { return }
  @is_open = false
  wake(@closed)
  @offers = Map()
  @withdraw_calls.wake_all()
  wake(@save_ended)
  for _, edit entry in @entries {
    entry.unit.stop(:watch_ended)
    wake(entry.changed)
  }

  @ledger.touch_all()
}

fn Tracker.is_closed(self) -> Bool { not @is_open }

fn Tracker.closed_key(self) -> tasks.Notify { @closed }

fn Tracker.copy_of(self, serial: Serial) -> Unit { @entries.get(serial)?.unit else Unit.new() }

fn Tracker.entry(self, serial: Serial) -> edit Entry {
  @entries.get(serial) else panic("a unit that has had a playbook keeps its entry")
}

fn new_entry() -> Entry { Entry { unit: Unit.new(), changed: tasks.Notify.new() } }

// This is here for the claims, which can't ask about calls of `wake_all` itself.
fn wake(key: tasks.Notify) { key.wake_all() }

// Attaches provisioning steps to an ONU's serial, and runs them once that unit is operational.

pub module

part core/lifecycle

import runs
import tasks
import ./core/desk as desk_calls
import ./core/own_runs { OwnRuns, RunSet }
import ./core/playbook as playbooks
import ./core/progress
import ./core/serial as serials
import ./core/snapshot { Snapshot }
import ./core/tracker { Tracker, Units }
import ./core/unit

pub type Serial = serials.Serial
pub type InvalidSerial = serials.InvalidSerial
pub type UnitState = unit.UnitState
pub type Event = tracker.Event
pub type Limit = tracker.Limit
pub type Playbook = playbooks.Playbook
pub type Refusal = unit.Refusal
pub type Report = progress.Report
pub type StepReport = progress.StepReport
pub type StepStatus = progress.StepStatus
pub type Outcome = progress.Outcome
pub type Record = snapshot.Record

// Keeps the watch from spinning on a terminal that's down.
const reconnect_delay = 1s

const save_retry_delay = 1s

// The line terminal's registration events. Only the task that calls `watch` uses this port, so its
// provider may own a connection.
pub port Terminal {
  // Waits for an event, and returns all that have arrived, oldest first. Answer `lost` if some may
  // have been missed, as when a connection drops, and connect again at the next call. Any answer
  // but `events` or `complete` counts as that, so don't time out on a terminal that's only quiet.
  //
  // `from_scratch` says that the watch knows no unit's state, as at its first call and after a
  // loss. Then begin with the present state of each unit that's registered, in as many answers as
  // you like. Once you've given them all, even if there are none, answer `complete`, and each unit
  // that you've left out since the loss deregisters. Without that, none is taken to have left.
  next_events(from_scratch: Bool) within forever -> events(List<Event>) | complete | lost
}

// Keeps a record for each serial, for one watch at a time. That watch makes one call at a time,
// from a task of its own, so a provider keeps any state in a shared port.
pub port Storage {
  // Returns every record, in any order. Answer `failed` if any can't be read, and never leave one
  // out.
  load() within forever -> loaded(List<Record>) | failed

  // Replaces or adds the record with each key. Answer `saved` only once all of them would survive a
  // power cut. After any other answer, or a kill, each has to be either the old record or the new
  // one, and a write that you've given up on must never land after a later one.
  save(records: [Record]) keeps within forever -> saved | failed
}

pub type StorageError = unreadable | damaged(key: Text)

StorageError is Shown {
  fn text(self) -> LogLine {
    match self {
      :unreadable => "the saved orders can't be read"
      :damaged(key) => "the saved record {key} is damaged"
    }
  }
}

// Where playbooks are attached while a watch lasts. Tasks, steps and `on_end` may all use it.
pub type Desk {
  // These are written inside `watch`, so they reach its state wherever they're called.
  attach_playbook: later fn(Serial, take Playbook, take later fn(Report), unit.Start) fails Refusal,
  withdraw_playbook: later fn(Serial) -> Bool,
  forget_order: later fn(Serial) -> Bool,
  find_report: later fn(Serial) -> Report?,
  list_reports: later fn() -> List<Report>,
}

// Attaches a playbook and returns at once, or with storage once it's saved. Its steps run when the
// unit is operational, which it may be already. `on_end` is called once, when the playbook has
// ended and no step of it is running.
pub fn Desk.attach(self, serial: Serial, take playbook: Playbook, take on_end: later fn(Report))
    fails Refusal uses tasks {
  @attach_playbook(serial, playbook, on_end, :afresh)
}

// Carries this serial's listed order on as a new playbook, which has to have the same steps. Those
// that its report shows as done don't run. With `took_effect`, nor does the one that was
// interrupted or failed, which otherwise may run again only in a later registration.
pub fn Desk.resume(
  self,
  serial: Serial,
  take playbook: Playbook,
  take on_end: later fn(Report),
  took_effect: Bool = false,
) fails Refusal uses tasks {
  @attach_playbook(serial, playbook, on_end, :resumed(took_effect))
}

// Stops this serial's playbook, as when an order is canceled, and waits for its running step to
// return, so that another playbook can be attached. Returns false if there was none to stop, but
// still waits for the step of one that has just ended. With storage, it then waits until the
// withdrawal is saved. A cancel of the caller cuts only the waits short.
//
// It also stops an order that's being saved, and one that's resumed while it waits. Those are
// accepted, and run no step. An `attach` that begins after this call is left alone.
pub fn Desk.withdraw(self, serial: Serial) -> Bool uses tasks { @withdraw_playbook(serial) }

// Drops this serial's latest order, whatever its outcome, so that it has no report and can't be
// resumed. Returns false if it has none, if its playbook is still open, if another order for it is
// being saved, or if the watch has ended. Steps that have run still can't run again in the same
// registration.
//
// With storage, the order is dropped at once, and this then waits until that's saved, even if an
// earlier call dropped it. A cancel of the caller cuts only the wait short.
pub fn Desk.forget(self, serial: Serial) -> Bool uses tasks { @forget_order(serial) }

// Reports on the last playbook that was attached to this serial, whether or not it has ended,
// unless it has been forgotten.
pub fn Desk.report(self, serial: Serial) -> Report? uses tasks { @find_report(serial) }

// Returns the latest report of each serial whose playbook is unfinished, or ended as anything but
// `completed` or `withdrawn`, in order of serial.
pub fn Desk.list(self) -> List<Report> uses tasks { @list_reports() }

// Watches the terminal, and calls `take_orders` to attach playbooks. Returns once that has returned
// and every playbook has reported.
//
// With `max_open`, a playbook is refused as `too_many` while that many are open. One is open from
// when it's accepted until its serial can take another, so its own `on_end` may use its place.
//
// If this call is canceled or `take_orders` fails, the playbooks that are left report
// `:watch_ended` first. Their `on_end` can then still wait for up to 5 s.
pub fn watch<E: Copy>(max_open: Limit? = none, take_orders: scope concurrent fn(Desk) fails E)
    fails E uses Terminal, tasks {
  with Units = Tracker.new(max_open) { run_watch(take_orders) }
}

// Like `watch`, but it begins with what `Storage` holds, and saves each change there. It fails
// before it takes any order if that's unreadable or damaged.
//
// It returns, or passes on a failure of `take_orders`, only once everything is saved. If it's
// canceled, it tries for 5 s at most.
pub fn watch_with_storage<E: Copy>(
  max_open: Limit? = none,
  take_orders: scope concurrent fn(Desk) fails E,
) fails E | StorageError uses Terminal, Storage, tasks {
  saved = load() else return
  with Units = Tracker.restore(max_open, saved) { run_watch_with_storage(take_orders) }
}

fn new_desk() -> Desk {
  Desk {
    attach_playbook: desk_calls.attach,
    withdraw_playbook: desk_calls.withdraw,
    forget_order: desk_calls.forget,
    find_report: serial => Units.report(serial),
    list_reports: () => Units.list(),
  }
}

fn listen() {
  // Each batch is passed on as it came, and each gap is, before the terminal is asked again.
  claim before Units.hear(heard) {
    last Terminal.next_events returned :events(events) and events == heard
  }

  claim before Terminal.next_events {
    after Terminal.next_events returned :events(events) { Units.hear(events) called }
  }

  claim before Terminal.next_events {
    after Terminal.next_events returned :lost | :timed_out | :malformed | :canceled {
      Units.lose_sight called
    }
  }

  claim before Terminal.next_events {
    after Terminal.next_events returned :complete { Units.regain_sight called }
  }

  // No playbook is stopped for a loss that didn't happen, or for states that may be incomplete.
  claim before Units.lose_sight {
    not (last Terminal.next_events returned :events(_) | :complete)
  }

  claim before Units.regain_sight { last Terminal.next_events returned :complete }

  // The terminal is asked for every state just when the watch has none.
  claim before Terminal.next_events(from_scratch) {
    from_scratch == not (last Terminal.next_events returned :events(_) | :complete)
  }

  var is_in_touch = false
  while tasks.may_wait() {
    answer = Terminal.next_events(from_scratch: not is_in_touch)
    is_in_touch = answer is :events(_) | :complete
    match answer {
      :events(events) => Units.hear(events)
      :complete => Units.regain_sight()
      :lost | :timed_out | :malformed | :canceled => {
        if tasks.is_canceled() { return }
        Units.lose_sight()
        _ = tasks.sleep(reconnect_delay)
      }
    }
  }
}

// Returns none if the watch is canceled first.
fn load() -> Map<Serial, Snapshot>? fails StorageError {
  claim if succeeds and result is some(saved) {
    last Storage.load returned :loaded(records) and saved.size == records.size
  }

  :loaded(records) = Storage.load() else {
    if tasks.is_canceled() { return none }
    fail :unreadable
  }

  var saved = Map<Serial, Snapshot>()
  for record in records {
    (serial, unit_snapshot) = Snapshot.from_record(record) else fail :damaged(record.key)
    if saved.has(serial) { fail :damaged(record.key) }
    saved[serial] = unit_snapshot
  }

  saved
}

// Makes one save at a time, of all that has changed by then. Returns once the watch has closed and
// everything is saved, or when it may wait no longer.
fn save_until_closed() {
  while tasks.may_wait() {
    _ = Units.work_key().wait_until(() => Units.has_changes() or Units.is_closed())
    if not Units.has_changes() { return }
    if not save_changes() { _ = tasks.sleep(save_retry_delay) }
  }
}

// Returns false if the save seems to have failed.
fn save_changes() -> Bool {
  // No other answer is taken for a save that worked.
  claim before Units.end_save(_, is_saved) { is_saved == (last Storage.save returned :saved) }
  claim after Storage.save returned _ { Units.end_save called }

  changes = Units.begin_save()
  if changes.is_empty() { return true }
  is_saved = Storage.save(changes.map(((serial, changed)) => changed.record(serial))) is :saved
  Units.end_save(changes.map(((serial, _)) => serial), is_saved)
  is_saved
}

// A playbook's steps, and the runs that play them and deliver its report.

import runs
import tasks
import ./own_runs
import ./progress { Report }
import ./serial { Serial }
import ./ticket { Ticket }
import ./tracker { Units, wait_until_closed }

// Long enough that the runtime looks at its sockets, and the terminal's provider gets all the turns
// that it needs. A sleep of 0s does neither: it only lets the tasks that are ready have one turn.
const catch_up_time = 1ms

pub type Playbook { steps: List<Step> = [] }

// `action` returns the reason if it fails.
type Step { name: Text, action: later fn(Serial) -> Text? }

pub fn Playbook.new() -> Playbook { Playbook {} }

// Adds a step at the end. `action` runs later, with copies of what it captures, and may use ports,
// wait and fail. If it fails, the report has that failure's text. If the playbook is stopped while
// it runs, its waits are canceled.
pub fn Playbook.add<E: Shown>(edit self, name: Str, action: concurrent fn(Serial) fails E) {
  from action

  @steps.push(Step {
    name,
    action: serial => {
      action(serial) catch problem { return "{problem}" }
      none
    },
  })
}

internal fn Playbook.names(self) -> List<Text> { @steps.map(step => step.name) }

// Returns the reason if the step fails.
fn Playbook.run_step(self, step: Size, serial: Serial) -> Text? { @steps[step].action(serial) }

// Starts the run that plays this playbook and reports on it, which outlasts this call. It does
// neither unless the caller has the order accepted before it next waits.
internal fn start_run(
  serial: Serial,
  take playbook: Playbook,
  take on_end: later fn(Report),
  ticket: Ticket,
) {
  // There's no way around the claims of `play_if_accepted`, `run_next_step` and `free_serial`.
  claim never uses run_next_step except [play_if_accepted]
  claim never uses Playbook.run_step except [run_next_step]
  claim never uses Units.start_step except [run_next_step]
  claim never uses Units.finish_step except [run_next_step]
  claim never uses Units.detach except [free_serial]

  _ = runs.start(
    () => play_if_accepted(serial, playbook, ticket),
    at_end: ending => if Units.ticket(serial) == ticket { send_report(serial, ending, on_end) },
  )
}

fn play_if_accepted(serial: Serial, playbook: Playbook, ticket: Ticket) {
  // An order that wasn't accepted never runs, even if another for its serial was.
  claim before play {
    last Units.ticket(serial) returned some(accepted) and accepted == ticket
  } except [play]

  // A run begins at once, before its order has been accepted. This gives the turn back to the
  // caller, which accepts it, is refused or is stopped before this goes on.
  _ = tasks.sleep(0s)
  _guard = own_runs.add_this_run()
  if Units.ticket(serial) == ticket { play(serial, playbook) }
}

// Returns once the playbook has ended or its run is canceled, and its last step has returned.
//
// A step can stop its own run, and from here that looks just like a cancel of the watch. So each
// cancel is only noted, and the watch explains it (see tracker/canceled_runs.stet).
fn play(serial: Serial, playbook: Playbook) {
  changed = Units.changed_key(serial)
  while not Units.has_ended(serial) and not is_canceled() {
    _ = changed.wait_until(() => Units.can_start_step(serial) or Units.has_ended(serial))
    tasks.cancel_when(
      () => run_next_step(serial, playbook),
      () => {
        _ = changed.wait_until(() => Units.has_ended(serial))

        // Only a cancel gets here during a step, and the step may be slow to return.
        if Units.is_in_step(serial) { Units.note_canceled_run(serial) }
      },
    )
  }

  // This is for a playbook that has ended too, since `on_end` mustn't attach to a canceled watch.
  if is_canceled() { Units.note_canceled_run(serial) }
}

fn run_next_step(serial: Serial, playbook: Playbook) {
  // A step's code runs just when the record has started that step, and only once.
  claim before Playbook.run_step(_, step, unit) {
    unit == serial
      and last Units.start_step(serial) returned some(started)
      and started == step
      and Playbook.run_step never called
  } except [Playbook.run_step]

  claim (Playbook.run_step called) == (Units.start_step returned some(_)) except [Playbook.run_step]

  // The record is told how the step ended, and only once it has.
  claim before Units.finish_step(unit, failure) {
    unit == serial and last Playbook.run_step returned told and told == failure
  } except [Playbook.run_step]

  claim after Playbook.run_step returned _ {
    Units.finish_step called or is_canceled returned true
  } except [Playbook.run_step]

  // A run that's canceled starts no step, and marks none as done.
  claim before Units.start_step { last is_canceled returned false } except [Playbook.run_step]
  claim before Units.finish_step {
    after Playbook.run_step returned _ { is_canceled returned false }
  } except [Playbook.run_step]

  let_watch_catch_up()
  if is_canceled() { return }

  // Nothing may wait between these two lines, or the unit could leave in between.
  step = Units.start_step(serial) else return
  failure = playbook.run_step(step, serial)

  // A step that a cancel cut short may return as if all were well.
  let_watch_catch_up()
  if not is_canceled() { Units.finish_step(serial, failure) }
}

// The record may be behind the terminal, whose events are only read while other code waits.
internal fn let_watch_catch_up() { _ = tasks.sleep(catch_up_time) }

// This is here for the claims, which can't ask about calls of `tasks.is_canceled` itself.
fn is_canceled() -> Bool { tasks.is_canceled() }

// This is outside the playbook's run, so there's a report even if that was killed. It can't wait,
// so a playbook whose cancel is still unexplained is freed by the run that reports it.
fn send_report(serial: Serial, ending: runs.Ending, take on_end: later fn(Report)) {
  claim free_serial called or Units.is_cancel_unexplained returned true except [on_end]

  settled: Report? = if Units.is_cancel_unexplained(serial) {
    none
  } else {
    free_serial(serial, ending)
  }

  // A run that starts after the watch's cancel doesn't get that cancel, so it's passed on here. A
  // panic in `on_end` is logged, and ends nothing else.
  _ = runs.try_start(() => {
    _guard = own_runs.add_this_run()
    report = settled else free_serial_once_settled(serial, ending)
    tasks.cancel_when(() => as_cleanup(() => on_end(report)), wait_until_closed)
  }) catch runs.Panicked(_) {
    return
  }
}

// A step's stop doesn't reach this new run, but the watch's cancel may. So if the wait runs out, as
// when a step has held the core all that time, the playbook ends as `watch_ended`.
fn free_serial_once_settled(serial: Serial, ending: runs.Ending) -> Report {
  claim free_serial called

  _ = as_cleanup(
    () => Units.changed_key(serial).wait_until(() => not Units.is_cancel_unexplained(serial))
  )
  free_serial(serial, ending)
}

fn free_serial(serial: Serial, ending: runs.Ending) -> Report {
  // A playbook whose run was cut off is ended first, or it would keep its serial for good.
  claim before Units.detach(unit) {
    unit == serial and match ending {
      :panicked => Units.stop(serial, :crashed) called
      :returned | :stopped => Units.stop(serial, :watch_ended) called
    }
  }

  claim Units.detach called

  match ending {
    :panicked => Units.stop(serial, :crashed)
    :returned | :stopped => Units.stop(serial, :watch_ended)
  }

  Units.detach(serial)
}

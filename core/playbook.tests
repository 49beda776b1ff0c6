// Whether a cancel reaches a playbook's run before the watch has closed depends on the order of
// tasks. These tests call the run's parts directly, with nothing else there to stop the playbook.

import ./own_runs { OwnRuns, RunSet }
import ./tracker { Event, Tracker, withdraw_canceled_runs }
import /tests/helpers { Journal, Lines, ann, note, slow_steps, wait }

with Units = Tracker.new(), OwnRuns = RunSet.new(), Journal = Lines.new()

// Returns a playbook that's attached to an operational unit, and has no run of its own.
fn ready_playbook() -> Playbook {
  playbook = slow_steps(["vlan", "billing"])
  Units.hear([Event { serial: ann(), state: :operational }])
  Units.attach(ann(), playbook.names(), :afresh, Units.new_ticket())
  playbook
}

fn shown_report() -> Text { "{Units.report(ann()) else panic("it was attached")}" }

test "a run that's been canceled starts no step" {
  runs.scope(() => tasks.limit_waits(0s, () => run_next_step(ann(), ready_playbook())))
  expect Journal.lines().is_empty()
  Units.close()
  expect shown_report() == "HWTC0000000A watch_ended: vlan canceled, billing canceled"
}

test "a step that a cancel cut short isn't done, though it returns as usual" {
  runs.scope(() => tasks.limit_waits(5s, () => run_next_step(ann(), ready_playbook())))
  expect Journal.lines() == ["start vlan", "abandon vlan"]
  Units.close()
  expect shown_report() == "HWTC0000000A watch_ended: vlan interrupted, billing canceled"
}

test "a run that's canceled while it waits reports only once the watch has said why" {
  is_watch_canceled = each(true, false)
  runs.scope(() => {
    playbook = ready_playbook()
    Units.hear([Event { serial: ann(), state: :registered }])
    tasks.limit_waits(5s, () => play(ann(), playbook))
    send_report(ann(), :returned, note)
    wait(1h)
    runs.stop_all()
    wait(1s)
    expect Journal.lines().is_empty()
    if is_watch_canceled { Units.close() } else { tasks.limit_waits(1s, withdraw_canceled_runs) }
  })

  outcome = if is_watch_canceled { "watch_ended" } else { "withdrawn" }
  expect Journal.lines() == ["HWTC0000000A {outcome}: vlan canceled, billing canceled"]
  expect Units.is_closed() == is_watch_canceled
}

test "a cancel that outlasts even the report's wait for the watch is taken for the watch's" {
  runs.scope(() => {
    playbook = ready_playbook()
    tasks.limit_waits(5s, () => play(ann(), playbook))
    send_report(ann(), :returned, note)
    runs.stop_all()
  })

  expect Journal.lines().last() == "HWTC0000000A watch_ended: vlan interrupted, billing canceled"
  expect not Units.is_cancel_unexplained(ann())
}

test "a run that's cut off in a step reports why, and frees its serial" {
  (ending, outcome) = each((runs.Ending.stopped, "watch_ended"), (runs.Ending.panicked, "crashed"))
  runs.scope(() => {
    _ = ready_playbook()
    expect Units.start_step(ann()) == 0
    send_report(ann(), ending, note)
  })

  expect Journal.lines() == ["HWTC0000000A {outcome}: vlan interrupted, billing canceled"]
  expect Units.attach(ann(), ["profile"], :afresh, Units.new_ticket()) succeeds
}

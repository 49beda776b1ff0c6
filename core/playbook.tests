// Whether a cancel reaches a playbook's run before the watch has closed depends on the order of
// tasks. These tests call the run's parts directly, with nothing else there to stop the playbook.

import ./units { Event, Tracker }
import /tests/helpers { Journal, Lines, ann, note, slow_steps }

with Units = Tracker.new(), Journal = Lines.new()

// Returns a playbook that's attached to an operational unit, and has no run of its own.
fn ready_playbook() -> Playbook {
  playbook = slow_steps(["vlan", "billing"])
  Units.hear([Event { serial: ann(), state: :operational }])
  Units.attach(ann(), playbook.names(), Units.new_ticket())
  playbook
}

fn shown_report() -> Text { "{Units.report(ann()) else panic("it was attached")}" }

test "a run that's been canceled starts no step" {
  runs.scope(() => tasks.limit_waits(0s, () => run_next_step(ann(), ready_playbook())))
  expect Journal.lines().is_empty()
  expect shown_report() == "HWTC0000000A watch_ended: vlan canceled, billing canceled"
}

test "a step that a cancel cut short isn't done, though it returns as usual" {
  runs.scope(() => tasks.limit_waits(5s, () => run_next_step(ann(), ready_playbook())))
  expect Journal.lines() == ["start vlan", "abandon vlan"]
  expect shown_report() == "HWTC0000000A watch_ended: vlan interrupted, billing canceled"
}

test "a run that's canceled while it waits ends the watch before its playbook reports" {
  runs.scope(() => {
    playbook = ready_playbook()
    Units.hear([Event { serial: ann(), state: :registered }])
    tasks.limit_waits(5s, () => play(ann(), playbook))
  })

  expect shown_report() == "HWTC0000000A watch_ended: vlan canceled, billing canceled"
  expect Units.is_closed()
}

test "a run that's cut off in a step reports why, and frees its serial" {
  (ending, outcome) = each((runs.Ending.stopped, "watch_ended"), (runs.Ending.panicked, "crashed"))
  runs.scope(() => {
    _ = ready_playbook()
    expect Units.start_step(ann()) == 0
    send_report(ann(), ending, note)
  })

  expect Journal.lines() == ["HWTC0000000A {outcome}: vlan interrupted, billing canceled"]
  expect Units.attach(ann(), ["profile"], Units.new_ticket()) succeeds
}

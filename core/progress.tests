fn shown(progress: Progress) -> Text { "{progress.report(Serial.parse("HWTC00000001"))}" }

// Returns a playbook of three steps, of which the second is running.
fn halfway() -> Progress {
  var progress = Progress.new(["vlan", "profile", "billing"])
  expect progress.start_step() == 0
  progress.finish_step(none)
  expect progress.start_step() == 1
  progress
}

test "steps run one at a time until all are done" {
  var progress = halfway()
  expect shown(progress) == "HWTC00000001 unfinished: vlan done, profile running, billing pending"
  expect progress.start_step() is none

  progress.finish_step(none)
  expect progress.start_step() == 2
  progress.finish_step(none)
  expect progress.start_step() is none
  expect shown(progress) == "HWTC00000001 completed: vlan done, profile done, billing done"
  expect progress.report(Serial.parse("HWTC00000001")).stopped_at() is none
}

test "a step that fails cancels the rest" {
  var progress = halfway()
  progress.finish_step("no such profile")
  expect progress.start_step() is none
  expect shown(progress)
    == `HWTC00000001 failed("no such profile"): vlan done, profile failed, billing canceled`
}

test "a step that's running at a stop stays interrupted, however it ends" {
  var progress = halfway()
  progress.stop(:deregistered)
  progress.finish_step(if each(true, false) { "too late" } else { none })
  expect progress.start_step() is none
  expect shown(progress)
    == "HWTC00000001 deregistered: vlan done, profile interrupted, billing canceled"
  expect progress.report(Serial.parse("HWTC00000001")).stopped_at()
    == StepReport { name: "profile", status: :interrupted }
}

test "a playbook with no steps is complete" { expect Progress.new([]).outcome == :completed }

// How far one playbook has come, and the report that says so.

must only panic explicitly

import bytes { Bytes }
import ./serial { Serial }

// A step that's `interrupted` or has `failed` may still have had some or all of its effect. One
// that's `canceled` never started.
pub type StepStatus = pending | running | done | failed | interrupted | canceled

pub type Outcome =
  | completed
  | failed(reason: Text)  // A step failed.
  | crashed               // A step panicked, or the playbook was killed for lack of memory.
  | deregistered
  | terminal_lost  // Events may have been missed after the first step had started.
  | withdrawn
  | watch_ended  // The watch was canceled, or the code that takes orders failed.
  | restarted    // It was unfinished when an earlier watch last saved it.

// An outcome that comes from outside the playbook.
pub type Interruption = Outcome where it is not :completed | :failed(_)

pub data StepReport { name: Text, status: StepStatus }

// `outcome` is none until the playbook has ended.
pub data Report { serial: Serial, steps: List<StepReport>, outcome: Outcome? }

Report is Shown {
  fn text(self) -> Text {
    steps = @steps.map(step => "{step.name} {step.status}").join(", ")
    outcome = if @outcome is some(ended) { "{ended}" } else { "unfinished" }
    "{@serial} {outcome}: {steps}"
  }
}

// Returns the first step that isn't done, which is where a playbook that ended early stopped.
pub fn Report.stopped_at(self) -> StepReport? {
  claim (result is none) == every step in @steps { step.status == :done }
  claim every at, step in @steps {
    if step.status != :done and every earlier in 0..at { @steps[earlier].status == :done } {
      result == step
    }
  }

  @steps.first_where(step => step.status != :done)
}

// Steps run one at a time and in order, so two counts give the status of each. Both include the
// `skipped` steps, which a resumed playbook takes as done.
//
// `is_retry` says that the next step was begun before this playbook was resumed. If the playbook
// ends first, that step counts as started. So it's false once it has ended, and needn't be saved.
pub type Progress {
  pub readonly names: List<Text>,
  pub readonly skipped: Size,
  pub readonly started: Size,
  pub readonly done: Size,
  pub readonly outcome: Outcome?,
  pub readonly is_retry: Bool = false,
} where skipped <= done <= started <= names.size, started <= done + 1
  claim (@outcome is some(:completed)) == (@done == @names.size)
  claim if @outcome is some(:failed(_)) { @started == @done + 1 }
  claim if @is_retry { @outcome is none and @started == @skipped }
  claim every method { @names == old @names and @skipped == old @skipped }

  // Once it has ended, nothing starts and the record stands.
  claim every method {
    if old @outcome is not none { self == old self }
  }

pub Progress is Bytes { skip is_retry }

pub fn Progress.new(take names: List<Text>, skipped: Size = 0, is_retry: Bool = false) -> Progress {
  require skipped <= names.size, not is_retry or skipped < names.size

  outcome: Outcome? = if skipped == names.size { :completed } else { none }
  Progress { names, skipped, started: skipped, done: skipped, outcome, is_retry }
}

// How many steps the order has begun, in this playbook or an earlier one.
pub spec fn Progress.reached(self) -> Int {
  @started + if @is_retry { 1 } else { 0 }
}

// Whether one of its own steps has started, if it hasn't ended.
pub fn Progress.has_begun(self) -> Bool { @started > @skipped }

pub fn Progress.is_ready(self) -> Bool { @outcome is none and @started == @done }

// Whether the operator still has to see to this order.
pub fn Progress.is_listed(self) -> Bool { @outcome is not some(:completed | :withdrawn) }

pub fn Progress.status(self, step: Size) -> StepStatus {
  claim (result == :done) == (step < @done)
  claim (result is :pending | :canceled) == (step >= @started)
  claim (result is :pending | :running) == (step >= @done and @outcome is none)
  claim (result == :canceled) == (step >= @started and @outcome is not none)

  // Only the step whose failure ended the playbook is blamed for it.
  claim (result == :failed) == (step == @done and @outcome is some(:failed(_)))
  claim (result == :interrupted)
    == (@done <= step < @started and @outcome is some(why) and why is not :failed(_))

  if step < @done { return :done }
  if step >= @started {
    return if @outcome is none { :pending } else { :canceled }
  }

  match @outcome {
    none => :running
    some(:failed(_)) => :failed
    some(_) => :interrupted
  }
}

pub fn Progress.report(self, serial: Serial) -> Report {
  claim result.serial == serial and result.outcome == @outcome
  claim result.steps.size == @names.size
  claim every at, step in result.steps { step.name == @names[at] and step.status == @status(at) }

  // It says where the playbook stopped, unless that has completed.
  claim (result.stopped_at() is none) == (@outcome is some(:completed))
  claim if result.stopped_at() is some(step) { step == result.steps[@done] }

  steps = List.filled_by(@names.size, at => StepReport { name: @names[at], status: @status(at) })
  Report { serial, steps, outcome: @outcome }
}

// Starts the next step and returns its position, unless one is running or the playbook has ended.
pub fn Progress.start_step(edit self) -> Size? {
  claim (result is not none) == (old @outcome is none and old @started == old @done)
  claim if result is some(step) {
    step == old @started and @started == step + 1
  } else {
    @started == old @started
  }

  claim @done == old @done and @outcome == old @outcome

  if not @is_ready() { return none }
  @started += 1
  @is_retry = false
  @done
}

// Records that the running step has returned or failed. If the playbook ended meanwhile, the step
// stays interrupted.
pub fn Progress.finish_step(edit self, take failure: Text?) {
  claim if (old self).status(old @done) != :running {
    self == old self
  } else if old failure is some(reason) {
    @outcome == :failed(reason) and @status(old @done) == :failed
  } else {
    @done == old @done + 1 and @outcome is none | some(:completed)
  }

  claim @started == old @started

  if @outcome is not none or @started == @done { return }
  if failure is some(reason) {
    @outcome = :failed(reason)
  } else {
    @done += 1
    if @done == @names.size { @outcome = :completed }
  }
}

// Ends the playbook early, unless it has ended already.
pub fn Progress.stop(edit self, take why: Interruption) {
  claim @outcome == (old @outcome else old why)
  claim @started == (old self).reached() and @done == old @done

  if @outcome is not none { return }
  @outcome = why
  if @is_retry { @started += 1 }
  @is_retry = false
}

// Returns this playbook with no more than `size` bytes of its failure's reason.
pub fn Progress.with_reason_cut(take self, size: Size) -> Progress {
  some(:failed(reason)) = @outcome else return self
  Progress { ..self, outcome: :failed(reason.first_bytes(size)) }
}

// A playbook's steps, and the task that runs them.

import runs
import tasks
import ./progress { Report }
import ./serial { Serial }
import ./units { Units }

pub type Playbook { steps: List<Step> = [] }

// `action` returns the reason if it fails.
type Step { name: Text, action: later fn(Serial) -> Text? }

pub fn Playbook.new() -> Playbook { Playbook {} }

// Adds a step at the end. `action` runs later, with copies of what it captures, and may use ports,
// wait and fail. If it fails, the report has that failure's text. If the playbook is stopped while
// it runs, its waits are canceled.
pub fn Playbook.add<E: Shown>(edit self, name: Str, action: concurrent fn(Serial) fails E) {
  from action

  @steps.push(Step {
    name,
    action: serial => {
      action(serial) catch problem { return "{problem}" }
      none
    },
  })
}

internal fn Playbook.names(self) -> List<Text> { @steps.map(step => step.name) }

// Starts a task that outlasts this call, and that runs the playbook when its unit is ready.
pub fn attach(serial: Serial, take playbook: Playbook, take on_end: later fn(Report)) {
  changed = Units.attach(serial, playbook.names())
  _ = runs.start(() => {
    // A run begins inside its caller, and none of the operator's code should.
    _ = tasks.sleep(0s)
    play(serial, playbook, changed)

    // A cancel of the watch may reach this task first, and `on_end` may try to attach.
    if tasks.is_canceled() { Units.close() }
    as_cleanup(() => on_end(Units.detach(serial)))
  })
}

pub fn withdraw(serial: Serial) -> Bool {
  changed = Units.withdraw(serial) else return false
  _ = changed.wait_until(() => not Units.is_stopping(serial))
  true
}

// Returns once the playbook has ended, and its last step has returned.
fn play(serial: Serial, playbook: Playbook, changed: tasks.Notify) {
  while not Units.has_ended(serial) {
    _ = changed.wait_until(() => Units.can_start_step(serial) or Units.has_ended(serial))

    // A bug in a step ends that playbook alone, and it still reports.
    tasks.isolated(
      () => tasks.cancel_when(
        () => run_next_step(serial, playbook),
        () => { _ = changed.wait_until(() => Units.has_ended(serial)) },
      )
    ) catch tasks.StopReport(stop) {
      stop_if_canceled(serial)
      Units.finish_step(serial, "{stop}")
    }
  }
}

fn run_next_step(serial: Serial, playbook: Playbook) {
  stop_if_canceled(serial)

  // Nothing may wait between these two lines, or the unit could leave in between.
  step = Units.start_step(serial) else return
  failure = playbook.steps[step].action(serial)

  // If the step never waited, the watch hasn't had a turn to hear what happened meanwhile.
  _ = tasks.sleep(0s)
  stop_if_canceled(serial)
  Units.finish_step(serial, failure)
}

// A step that a cancel cut short may return as if all were well, and mustn't be recorded as done.
fn stop_if_canceled(serial: Serial) {
  if tasks.is_canceled() { Units.stop(serial, :watch_ended) }
}

// The runs that a watch starts itself, to play playbooks and to deliver reports. It keeps track of
// them so that it can hold a cancel back from its scope until they've ended (see lifecycle.stet).
//
// A scope that's canceled stops its runs one by one, and each stop costs as much as there are tasks
// ready, so the whole takes quadratic time. Closing the watch ends all of its own in linear time.

import tasks

pub shared port OwnRuns = RunSet {
  add,
  remove,
  any_run,
  note_cancel,
  is_watch_canceled,
  canceled_key,
}

// Each run is a unit of work. A count wouldn't do, since a run that's killed for lack of memory may
// never get to say that it has ended.
pub type RunSet {
  runs: Set<tasks.UnitId> = Set(),
  was_canceled: Bool = false,
  canceled: tasks.Notify,
}

pub fn RunSet.new() -> RunSet { RunSet { canceled: tasks.Notify.new() } }

fn RunSet.add(edit self, run: tasks.UnitId) { @runs.add(run) }

fn RunSet.remove(edit self, run: tasks.UnitId) { _ = @runs.swap_remove(run) }

fn RunSet.any_run(self) -> tasks.UnitId? {
  if @runs.is_empty() { none } else { @runs.key_at(0) }
}

fn RunSet.note_cancel(edit self) {
  @was_canceled = true
  @canceled.wake_all()
}

fn RunSet.is_watch_canceled(self) -> Bool { @was_canceled }

fn RunSet.canceled_key(self) -> tasks.Notify { @canceled }

pub unique type RunGuard { run: tasks.UnitId } cleanup OwnRuns.remove(run)

// Each of the watch's runs calls this, and holds the result until it ends.
pub fn add_this_run() -> RunGuard {
  guard = RunGuard { run: tasks.current_unit() }
  OwnRuns.add(guard.run)
  guard
}

// Calls `f`. The caller's cancel or deadline reaches it only once the watch's own runs have ended,
// or 5 s later.
pub fn hold_back_cancel<E>(f: fn() fails E) fails E {
  tasks.cancel_when(
    () => as_cleanup(() => tasks.cancel_when(f, wait_to_pass_cancel_on)),
    wait_for_cancel,
  )
}

// This is outside `as_cleanup`, so it's canceled as soon as the caller is.
fn wait_for_cancel() {
  while tasks.may_wait() { _ = tasks.sleep(forever) }
  OwnRuns.note_cancel()
}

fn wait_to_pass_cancel_on() {
  _ = OwnRuns.canceled_key().wait_until(() => OwnRuns.is_watch_canceled())
  while tasks.may_wait() and OwnRuns.any_run() is some(run) {
    tasks.cancel_on_end(run, () => if not run.has_ended() { _ = tasks.sleep(forever) })
    if run.has_ended() { OwnRuns.remove(run) }
  }
}

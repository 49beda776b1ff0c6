// How a watch runs, and how it ends.
//
// A watch has a task that listens to the terminal, one that serves orders, and with storage one
// that saves. It ends by closing. That stops every playbook as `watch_ended`, refuses any more
// orders, cancels the code that takes them, and tells those tasks to return. Closing twice does no
// harm, and only this file does it, for one of four reasons:
//
// 1. The work is done. `take_orders` has returned, and so has every run, so each playbook has
//    reported (`serve_orders`).
// 2. `take_orders` has failed (`take_orders_until_closed`).
// 3. Nobody is listening, because the caller is canceled or out of time (`listen_until_closed`).
// 4. Nobody is saving (`keep_saving`).
//
// Once it's closed, each playbook's step returns and its `on_end` is called, the last changes are
// saved, and then the watch returns or passes the failure on. After a cancel, the reports and the
// saves share 5 s.
//
// A cancel would also stop the runs directly, but that's slow, so `own_runs.hold_back_cancel` keeps
// it from them until closing has ended the watch's own. A panic in one of the three tasks skips all
// of this, as a kill would.

part of onu

fn run_watch<E: Copy>(take_orders: scope concurrent fn(Desk) fails E) fails E {
  _ = tasks.all(listen_until_closed, () => serve_orders(take_orders))
}

fn run_watch_with_storage<E: Copy>(take_orders: scope concurrent fn(Desk) fails E) fails E {
  // A failure would cancel the saving, so it's held back until that's done.
  var failure: E? = none
  _ = tasks.all(() => run_watch(take_orders) catch problem { failure = problem }, keep_saving)
  if failure is some(problem) { fail problem }
}

fn serve_orders<E: Copy>(take_orders: scope concurrent fn(Desk) fails E) fails E {
  // The caller's deadline is held back along with its cancel, so `take_orders` gets its own copy.
  time_left = if tasks.is_canceled() { 0s } else { tasks.deadline_left() }
  with OwnRuns = RunSet.new() {
    own_runs.hold_back_cancel(
      () => runs.scope(() => take_orders_until_closed(take_orders, time_left))
    )
  }

  Units.close()
}

fn take_orders_until_closed<E: Copy>(take_orders: concurrent fn(Desk) fails E, time_left: Duration)
    fails E {
  tasks.cancel_when(
    () => tasks.limit_waits(time_left, () => take_orders(new_desk())),
    tracker.wait_until_closed,
  ) catch problem {
    // The scope passes this on only once its runs have ended.
    Units.close()
    fail problem
  }
}

fn listen_until_closed() {
  _ = tasks.race(listen, tracker.wait_until_closed, () => {
    // This returns as soon as it's canceled, by the caller or by the end of another side.
    tracker.withdraw_canceled_runs()

    // Nobody would hear of a deregistration now, so no step may go on. This doesn't wait for
    // `listen` to return, since a provider may take seconds to clean up after a cancel.
    Units.close()
  })
}

// As a cleanup, the saving outlasts a cancel by 5 s.
fn keep_saving() {
  as_cleanup(save_until_closed)
  Units.close()
}

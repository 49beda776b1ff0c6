// Cancels small and large watches in each state that their playbooks can be in. The time that takes
// should grow only in proportion to the orders, so it's compared for each order.

import onu { Desk, Playbook }
import runs
import tasks
import /test/support/rig {
  Batch, CuedTerminal, Notes, Rows, SlowStorage, Table, Tally, Wrong, first_serials, serial_of,
}

const few = 4096
const many = 65_536

const allowed_growth = 3

type State = waiting | in_step | slow_to_stop | in_on_end

// What the code that takes orders does once it has attached them, unless it leaves that to a run.
type Taker = returns | waits | fails_when_canceled | starts_a_run

data Trial { state: State, taker: Taker, has_storage: Bool, is_deadline: Bool }

const trials: List<Trial> = [
  Trial { state: :waiting, taker: :returns, has_storage: false, is_deadline: false },
  Trial { state: :waiting, taker: :waits, has_storage: true, is_deadline: true },
  Trial { state: :in_step, taker: :returns, has_storage: false, is_deadline: true },
  Trial { state: :in_step, taker: :fails_when_canceled, has_storage: true, is_deadline: false },
  Trial { state: :slow_to_stop, taker: :waits, has_storage: false, is_deadline: false },
  Trial { state: :in_on_end, taker: :returns, has_storage: false, is_deadline: false },
  Trial { state: :in_step, taker: :starts_a_run, has_storage: true, is_deadline: false },
]

fn dawdle() {
  for _ in 0..3 { _ = tasks.sleep(1ms) }
}

data Canceled {}

// Notes "ready" for each playbook that reaches this state.
fn attach_all(desk: Desk, state: State, count: Size) {
  var playbook = Playbook.new()
  playbook.add("vlan", _ => if state != :in_on_end {
    Notes.add("ready")
    _ = tasks.sleep(forever)
    if state == :slow_to_stop { as_cleanup(dawdle) }
  })

  tasks.each_index(count, number => {
    desk.attach(serial_of(number), playbook, _ => {
      if state == :in_on_end {
        Notes.add("ready")
        while not is_over(desk) { _ = tasks.sleep(100ms) }
      }

      Notes.add("report")
    }) catch refusal {
      if refusal != :watch_ended { panic("an order was refused") }
      return
    }

    if state == :waiting { Notes.add("ready") }
  })
}

fn take_orders(desk: Desk, trial: Trial, count: Size) {
  if trial.taker == :starts_a_run {
    _ = runs.start(() => attach_all(desk, trial.state, count))
    return
  }

  attach_all(desk, trial.state, count)
  if trial.taker != :returns { _ = tasks.sleep(forever) }
  if trial.taker == :fails_when_canceled { fail Canceled {} }
}

// A cancel doesn't reach `on_end` for 5 s, so it asks the desk.
fn is_over(desk: Desk) -> Bool {
  desk.resume(serial_of(0), Playbook.new(), _ => {}) catch refusal {
    return refusal == :watch_ended
  }

  false
}

fn watch(trial: Trial, count: Size) {
  {
    if trial.has_storage {
      onu.watch_with_storage(desk => take_orders(desk, trial, count))
    } else {
      onu.watch(desk => take_orders(desk, trial, count))
    }
  } catch Canceled(_) {}
}

// Returns once every playbook is in the trial's state, or at the deadline if there is one.
fn wait_to_cancel(trial: Trial, count: Size, edit canceled_at: MonotonicTime) {
  while trial.is_deadline or Notes.count("ready") < count {
    if tasks.sleep(10ms) is not :woke { return }
  }

  canceled_at = Clock.monotonic()
}

// Returns how long the watch took to return, or none if the deadline came before it was ready.
fn time_cancel(trial: Trial, count: Size, deadline: Duration) -> Duration? {
  units_up = if trial.state == :waiting { 0 } else { count }
  all_up = Batch { serials: first_serials(units_up), state: :operational }
  with Notes = Tally.new(),
      Table = Rows.new(),
      onu.Terminal = CuedTerminal.new([all_up]),
      onu.Storage = SlowStorage { save_time: 1ms } {
    var canceled_at = Clock.monotonic() + deadline
    tasks.limit_waits(
      deadline,
      () => tasks.cancel_when_with(
        edit canceled_at,
        () => watch(trial, count),
        at => wait_to_cancel(trial, count, edit at),
      ),
    )

    if Notes.count("ready") < count { return none }
    reports = Notes.count("report")
    if reports != count { fail Wrong { what: "{trial}: {reports} reports" } }
    Clock.monotonic() - canceled_at
  }
}

fn time_for_each_order(trial: Trial, count: Size) -> Duration {
  var deadline = if trial.is_deadline { 30us * count } else { forever }
  loop {
    if time_cancel(trial, count, deadline) is some(took) { return took / count }
    deadline = deadline * 2
  }
}

fn is_in_proportion(trial: Trial) -> Bool {
  (small, large) = (time_for_each_order(trial, few), time_for_each_order(trial, many))
  Console.print("{trial}: {small} for each of {few}, and {large} for each of {many}")
  large <= small * allowed_growth
}

fn main() -> u8 {
  // Other work on the machine may slow one try down, but quadratic time slows them all.
  slow = trials.filter(trial => not (is_in_proportion(trial) or is_in_proportion(trial)))
  if slow.is_empty() { 0 } else { 1 }
}

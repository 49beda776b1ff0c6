// Cancels small and large watches in each state that their playbooks can be in. The time that takes
// should grow only in proportion to the orders, so it's compared for each order.

import onu { Desk, Playbook, Record, Serial }
import runs
import tasks

const few = 4096
const many = 65_536

const allowed_growth = 3

type State = waiting | in_step | slow_to_stop | in_on_end

// What the code that takes orders does once it has attached them, unless it leaves that to a run.
type Taker = returns | waits | fails_when_canceled | starts_a_run

data Trial { state: State, taker: Taker, has_storage: Bool, is_deadline: Bool }

const trials: List<Trial> = [
  Trial { state: :waiting, taker: :returns, has_storage: false, is_deadline: false },
  Trial { state: :waiting, taker: :waits, has_storage: true, is_deadline: true },
  Trial { state: :in_step, taker: :returns, has_storage: false, is_deadline: true },
  Trial { state: :in_step, taker: :fails_when_canceled, has_storage: true, is_deadline: false },
  Trial { state: :slow_to_stop, taker: :waits, has_storage: false, is_deadline: false },
  Trial { state: :in_on_end, taker: :returns, has_storage: false, is_deadline: false },
  Trial { state: :in_step, taker: :starts_a_run, has_storage: true, is_deadline: false },
]

// `ready` counts the playbooks that have reached the trial's state.
shared port Counts = Tally { add_ready, ready, add_report, reports }

type Tally { ready_count: Int = 0, report_count: Int = 0 }

fn Tally.add_ready(edit self) { @ready_count += 1 }

fn Tally.ready(self) -> Int { @ready_count }

fn Tally.add_report(edit self) { @report_count += 1 }

fn Tally.reports(self) -> Int { @report_count }

type Sink {}

Sink is onu.Storage {
  fn load(self) -> onu.Storage.load { :loaded([]) }

  fn save(self, _records: [Record]) -> onu.Storage.save {
    if tasks.sleep(1ms) is :woke { :saved } else { :canceled }
  }
}

fn serial_of(number: Int) -> Serial {
  Serial.parse("HWTC{number.hex(8)}") catch _ { panic("the number has eight digits") }
}

type Line { units_up: Size }

Line is onu.Terminal {
  fn next_events(self, from_scratch: Bool) -> onu.Terminal.next_events {
    if from_scratch {
      return :events(List.filled_by(@units_up, n => onu.Event {
        serial: serial_of(n),
        state: :operational,
      }))
    }

    _ = tasks.sleep(forever)
    :canceled
  }
}

fn dawdle() {
  for _ in 0..3 { _ = tasks.sleep(1ms) }
}

data Canceled {}

fn attach_all(desk: Desk, state: State, count: Size) {
  var playbook = Playbook.new()
  playbook.add("vlan", _ => if state != :in_on_end {
    Counts.add_ready()
    _ = tasks.sleep(forever)
    if state == :slow_to_stop { as_cleanup(dawdle) }
  })

  tasks.each_index(count, number => {
    desk.attach(serial_of(number), playbook, _ => {
      if state == :in_on_end {
        Counts.add_ready()
        while not is_over(desk) { _ = tasks.sleep(100ms) }
      }

      Counts.add_report()
    }) catch refusal {
      if refusal != :watch_ended { panic("an order was refused") }
      return
    }

    if state == :waiting { Counts.add_ready() }
  })
}

fn take_orders(desk: Desk, trial: Trial, count: Size) {
  if trial.taker == :starts_a_run {
    _ = runs.start(() => attach_all(desk, trial.state, count))
    return
  }

  attach_all(desk, trial.state, count)
  if trial.taker != :returns { _ = tasks.sleep(forever) }
  if trial.taker == :fails_when_canceled { fail Canceled {} }
}

// A cancel doesn't reach `on_end` for 5 s, so it asks the desk.
fn is_over(desk: Desk) -> Bool {
  desk.resume(serial_of(0), Playbook.new(), _ => {}) catch refusal {
    return refusal == :watch_ended
  }

  false
}

fn watch(trial: Trial, count: Size) {
  {
    if trial.has_storage {
      onu.watch_with_storage(desk => take_orders(desk, trial, count))
    } else {
      onu.watch(desk => take_orders(desk, trial, count))
    }
  } catch Canceled(_) {}
}

data Wrong { what: Text }

// Returns once every playbook is in the trial's state, or at the deadline if there is one.
fn wait_to_cancel(trial: Trial, count: Size, edit canceled_at: MonotonicTime) {
  while trial.is_deadline or Counts.ready() < count {
    if tasks.sleep(10ms) is not :woke { return }
  }

  canceled_at = Clock.monotonic()
}

// Returns how long the watch took to return, or none if the deadline came before it was ready.
fn time_cancel(trial: Trial, count: Size, deadline: Duration) -> Duration? {
  units_up = if trial.state == :waiting { 0 } else { count }
  with Counts = Tally {}, onu.Terminal = Line { units_up }, onu.Storage = Sink {} {
    var canceled_at = Clock.monotonic() + deadline
    tasks.limit_waits(
      deadline,
      () => tasks.cancel_when_with(
        edit canceled_at,
        () => watch(trial, count),
        at => wait_to_cancel(trial, count, edit at),
      ),
    )

    if Counts.ready() < count { return none }
    if Counts.reports() != count { fail Wrong { what: "{trial}: {Counts.reports()} reports" } }
    Clock.monotonic() - canceled_at
  }
}

fn time_for_each_order(trial: Trial, count: Size) -> Duration {
  var deadline = if trial.is_deadline { 30us * count } else { forever }
  loop {
    if time_cancel(trial, count, deadline) is some(took) { return took / count }
    deadline = deadline * 2
  }
}

fn is_in_proportion(trial: Trial) -> Bool {
  (small, large) = (time_for_each_order(trial, few), time_for_each_order(trial, many))
  Console.print("{trial}: {small} for each of {few}, and {large} for each of {many}")
  large <= small * allowed_growth
}

fn main() -> u8 {
  // Other work on the machine may slow one try down, but quadratic time slows them all.
  slow = trials.filter(trial => not (is_in_proportion(trial) or is_in_proportion(trial)))
  if slow.is_empty() { 0 } else { 1 }
}

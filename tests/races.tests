// Has several tasks attach, withdraw, forget, plug and unplug at once, and checks the rules from
// outside: by what the terminal has answered, and what the steps saw themselves do.

import onu { Desk, Event, Playbook, Report, Serial, UnitState }
import sim
import tasks
import ./helpers { Customer, Trouble, ann, bo, saved_report, serial_of, wait }

with onu, Witness = Sightings {}

type Name = vlan | profile | billing
type Manner = quick | slow | slow_to_stop | failing

type Action =
  | attach(Customer, List<(Name, Manner)>)
  | withdraw(Customer)
  | forget(Customer)
  | report(Customer, UnitState)
  | drop_connection
  | pause

type Actions = List<Action> where it.size <= 8

// `registration` is how many times the unit had deregistered when the step started. `is_whole`
// says that it returned with no failure, cancel or deregistration.
data Run { order: Int, serial: Serial, name: Text, registration: Int, is_whole: Bool? = none }

shared port Witness = Sightings {
  new_order,
  start,
  end,
  runs_of,
  accept,
  close,
  forget,
  is_forgotten,
}

type Sightings { orders: Int = 0, runs: List<Run> = [], forgotten: Set<Int> = Set() }

fn Sightings.new_order(edit self) -> Int {
  @orders += 1
  @orders
}

fn Sightings.start(edit self, take run: Run) {
  expect not @is_forgotten(run.order)
  for earlier in @runs.filter(each_run => each_run.serial == run.serial) {
    expect earlier.is_whole is not none
    expect (earlier.name, earlier.registration) != (run.name, run.registration)
    expect earlier.order != run.order or earlier.is_whole == true
  }

  @runs.push(run)
}

fn Sightings.end(edit self, order: Int, is_whole: Bool) {
  at = @runs.find_last_where(run => run.order == order) else panic("it has started")
  @runs[at].is_whole = is_whole
}

fn Sightings.runs_of(self, order: Int) -> List<Run> { @runs.filter(run => run.order == order) }

fn Sightings.forget(edit self, order: Int) {
  expect not @is_forgotten(order)
  expect @runs_of(order).all(run => run.is_whole is not none)
  @forgotten.add(order)
}

fn Sightings.is_forgotten(self, order: Int) -> Bool { @forgotten.has(order) }

// These two are only for their recorded calls, which include one that a simulated panic cut off.
fn Sightings.accept(self, order: Int, serial: Serial, registration: Int) {
  _ = (order, serial, registration)
}

fn Sightings.close(self, order: Int, report: Report) { _ = (order, report) }

fn expect_one_report_each() {
  reported = Witness.close.calls.map(call => call.args.order)
  expect reported.sorted() == Witness.accept.calls.map(call => call.args.order).sorted()
}

fn expect_last_reports_saved() {
  for serial in [ann(), bo()] {
    last = Witness.close.calls.last_where(call => call.args.report.serial == serial)
    expect saved_report(serial) == match last {
      some(call) if not Witness.is_forgotten(call.args.order) => "{call.args.report}"
      else => "none"
    }
  }
}

fn is_registered(states: [UnitState?]) -> Bool {
  states.last_where(state => state is not none) is some(some(:registered | :operational))
}

// Returns what the terminal has said of a unit so far, with none for each gap in its events.
fn history(serial: Serial) -> List<UnitState?> {
  var states = List<UnitState?>()
  for call in onu.Terminal.next_events.calls {
    match call.result {
      some(:events(events)) => for event in events {
        is_news = event.state != :deregistered or is_registered(states)
        if event.serial == serial and is_news { states.push(event.state) }
      }
      some(:complete) => if states.last() is some(none) and is_registered(states) {
        states.push(:deregistered)
      }
      some(_) => states.push(none)
      none => {}
    }
  }

  states
}

fn departures(serial: Serial) -> Int { history(serial).count(state => state == :deregistered) }

fn run_step(order: Int, serial: Serial, name: Str, manner: Manner) {
  accepted = Witness.accept.calls.first_where(call => call.args.order == order)
  registration = accepted?.args.registration else panic("an order ran that wasn't accepted")
  expect history(serial).last() is some(some(:operational))
  expect departures(serial) == registration
  Witness.start(Run { order, serial, name, registration })

  if manner != :quick { wait(2s) }
  if manner == :slow_to_stop { as_cleanup(() => wait(2s)) }
  is_whole = manner != :failing and not tasks.is_canceled() and departures(serial) == registration
  Witness.end(order, is_whole)
  if manner == :failing { fail Trouble {} }
}

fn check_report(order: Int, names: [Text], report: Report) {
  Witness.close(order, report)
  runs = Witness.runs_of(order)
  expect report.steps.map(step => step.name) == names
  expect runs.map(run => run.name) == names.first_items(runs.size)
  expect runs.all(run => run.is_whole is not none)
  expect (report.outcome == :completed) == (report.stopped_at() is none)
  for at, step in report.steps {
    match step.status {
      :done => expect runs[at].is_whole == true
      :failed | :interrupted => expect at == runs.size - 1
      :canceled => expect at >= runs.size
      :pending | :running => expect false
    }
  }
}

fn attach(desk: Desk, serial: Serial, steps: [(Name, Manner)]) {
  order = Witness.new_order()
  names = steps.map(((name, _)) => "{name}")
  var playbook = Playbook.new()
  for (name, manner) in steps {
    playbook.add("{name}", unit => run_step(order, unit, "{name}", manner))
  }

  desk.attach(serial, playbook, report => check_report(order, names, report)) catch _ { return }
  Witness.accept(order, serial, departures(serial))
}

fn forget(desk: Desk, serial: Serial) {
  latest = Witness.accept.calls.last_where(call => call.args.serial == serial)?.args.order
  if desk.forget(serial) {
    Witness.forget(latest else panic("there was no order to forget"))
  }
}

fn act(desk: Desk, action: Action) {
  match action {
    :attach(customer, steps) => attach(desk, serial_of(customer), steps)
    :withdraw(customer) => _ = desk.withdraw(serial_of(customer))
    :forget(customer) => forget(desk, serial_of(customer))
    :report(customer, state) => onu.Line.queue([Event { serial: serial_of(customer), state }])
    :drop_connection => onu.Line.drop()
    :pause => wait(2s)
  }
}

// Each script runs in a task of its own. At the end both units come up, so all playbooks can end.
fn take_orders(desk: Desk, scripts: [List<Action>]) {
  _ = tasks.map(
    scripts,
    script => for action in script {
      act(desk, action)
      wait(0s)
    },
  )
  onu.plug_in(ann())
  onu.plug_in(bo())
}

fn play(scripts: [List<Action>]) { onu.watch(desk => take_orders(desk, scripts)) }

const whole_order: List<(Name, Manner)> = [
  (:vlan, :slow),
  (:profile, :quick),
  (:billing, :slow_to_stop),
]

test "the rules hold whatever operators and the terminal do at once" (
  first: Actions,
  second: Actions,
) {
  busy: List<Action> = [:attach(:ann, whole_order), :report(:ann, :operational)]
  simulate(only: [], () => play([busy + first, second]))
  expect_one_report_each()
}

test "the rules hold however saves fail, and the storage ends with each last report" (
  first: Actions,
  second: Actions,
  is_slow: Bool,
) {
  if is_slow { onu.Shelf.set_delay(1s) }
  busy: List<Action> = [:attach(:ann, whole_order), :report(:ann, :operational)]
  simulate(only: [:error], () => {
    onu.watch_with_storage(desk => take_orders(desk, [busy + first, second])) catch problem {
      expect problem is onu.StorageError(:unreadable)
    }
  })

  expect_one_report_each()
  expect_last_reports_saved()
}

test "the rules hold when two operators withdraw and forget at once, while a third attaches" {
  onu.Shelf.set_delay(each(0s, 1s))
  forgetting: List<Action> = [:withdraw(:ann), :forget(:ann)]
  simulate(only: [:error], () => {
    onu.watch_with_storage(desk => {
      attach(desk, ann(), whole_order)
      take_orders(desk, [forgetting, forgetting, [:pause, :attach(:ann, whole_order)]])
    }) catch problem {
      expect problem is onu.StorageError(:unreadable)
    }
  })

  expect_one_report_each()
  expect_last_reports_saved()
}

test "the rules hold when the terminal's answers are late, and the watch is cut off at any time" {
  orders: List<Action> = [
    :attach(:ann, whole_order),
    :attach(:bo, whole_order),
    :pause,
    :pause,
    :attach(:ann, whole_order),
    :withdraw(:bo),
  ]
  events: List<Action> = [
    :report(:ann, :operational),
    :report(:bo, :operational),
    :pause,
    :report(:ann, :deregistered),
    :report(:ann, :operational),
  ]

  // `task_panic` also kills the very call that delivers a report, which nothing could make up for.
  // bugs_in_steps.tests kills a playbook at the other points.
  simulate(except: [:task_panic], () => tasks.limit_waits(1s * Sim.below(14), () => play([
    orders,
    events,
  ])))
  expect_one_report_each()
}

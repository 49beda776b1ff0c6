// Compares a whole watch with a plain model of SPEC.md and NOTES.md, one action at a time. The
// races check that nothing forbidden happens. This also checks that all that should happen does,
// and that each answer and report is exactly right.

import onu { Desk, Event, Limit, Outcome, Playbook, Refusal, Report, Serial, StepReport, UnitState }
import tasks
import ./helpers { Customer, Journal, Lines, Trouble, ann, bo, note, serial_of, wait }

with onu, Journal = Lines.new(), Valves = Orders {}

type Name = vlan | profile | billing
type Names = List<Name> where it.size <= 3
type Batch = List<(Customer, UnitState)> where it.size <= 3

// A step runs until an action has it succeed or fail, or until it's canceled.
type Action =
  | attach(Customer, Names)
  | resume(Customer, other_steps: Names?, took_effect: Bool)
  | withdraw(Customer)
  | forget(Customer)
  | succeed(Customer)
  | break_down(Customer)
  | plug_in(Customer)
  | send(Batch)
  | drop_connection(missed: Batch)

type Actions = List<Action> where it.size <= 24

// `tried` has the steps that the order has begun, in any of its playbooks. `lines` is what the
// journal should have of this unit.
type Model {
  serial: Serial,
  state: UnitState = :deregistered,
  ran: List<Text> = [],
  report: Report? = none,
  has_begun: Bool = false,
  tried: List<Text> = [],
  lines: List<Text> = [],
}

fn Model.is_going(self) -> Bool { @report is some(report) and report.outcome is none }

fn Model.listed(self) -> Report? {
  if @report?.outcome == :completed or @report?.outcome == :withdrawn { none } else { @report }
}

fn Model.steps(self) -> List<StepReport> { @report?.steps else [] }

fn Model.running(self) -> Size? { @steps().find_where(step => step.status == :running) }

fn Model.set(edit self, at: Size, status: onu.StepStatus) {
  if edit @report is some(report) { report.steps[at].status = status }
}

fn Model.end(edit self, outcome: Outcome) {
  if not @is_going() { return }
  edit report = @report else return
  for edit step in report.steps {
    if step.status == :pending {
      step.status = if @tried.has(step.name) { :interrupted } else { :canceled }
    }

    if step.status == :running {
      step.status = :interrupted
      @lines.push("{@serial} abandon {step.name}")
    }
  }

  report.outcome = outcome
  @lines.push("{report}")
}

// Does whatever needs no further action.
fn Model.settle(edit self) {
  if not @is_going() or @running() is not none { return }
  at = @steps().find_where(step => step.status == :pending) else return @end(:completed)
  if @state != :operational { return }
  name = @steps()[at].name
  @set(at, :running)
  @ran.push(name)
  @tried.push(name)
  @has_begun = true
  @lines.push("{@serial} start {name}")
}

fn Model.attach(edit self, names: [Text], is_full: Bool) -> Refusal? {
  if @is_going() { return :already_attached }
  for at, name in names {
    if names[..at].has(name) { return :repeated_step(name) }
    if @ran.has(name) { return :already_ran(name) }
  }

  refusal = @accept(names.map(name => StepReport { name, status: :pending }), is_full)
  if refusal is none { @tried = [] }
  refusal
}

fn Model.resume(edit self, names: [Text], took_effect: Bool, is_full: Bool) -> Refusal? {
  if @is_going() { return :already_attached }
  if @listed() is none { return :nothing_to_resume }
  if @steps().map(step => step.name) != names { return :different_steps }
  var steps = @steps()
  for edit step in steps {
    is_done = step.status == :done or (took_effect and step.status is :interrupted | :failed)
    step.status = if is_done { :done } else { :pending }
    if not is_done and @ran.has(step.name) { return :already_ran(step.name) }
  }

  @accept(steps, is_full)
}

fn Model.accept(edit self, steps: [StepReport], is_full: Bool) -> Refusal? {
  if is_full { return :too_many }
  @report = Report { serial: @serial, steps, outcome: none }
  @has_begun = false
  none
}

fn Model.forget(edit self) -> Bool {
  if @report is none or @is_going() { return false }
  @report = none
  true
}

fn Model.hear(edit self, state: UnitState) {
  if state == :deregistered and @state != :deregistered {
    @end(:deregistered)
    @ran = []
  }

  @state = state
}

// Of the states that the unit went through in a gap, only the last shows afterward.
fn Model.miss(edit self, states: [UnitState]) {
  if @has_begun { @end(:terminal_lost) }
  if states.last() is some(state) { @hear(state) }
}

// The old watch is really ended by a failure, so its playbook reports. The new one mustn't know.
fn Model.restart(edit self, missed: [UnitState]) {
  if @is_going() {
    @end(:watch_ended)
    if edit @report is some(report) { report.outcome = :restarted }
  }

  @miss(missed)
}

// Tells a unit's running step how to end.
shared port Valves = Orders { order, take_order }

type Orders { succeeds_by_serial: Map<Serial, Bool> = Map() }

fn Orders.order(edit self, serial: Serial, is_success: Bool) {
  @succeeds_by_serial[serial] = is_success
}

fn Orders.take_order(edit self, serial: Serial) -> Bool? { @succeeds_by_serial.swap_remove(serial) }

fn run_step(serial: Serial, name: Str) {
  Journal.add("{serial} start {name}")
  while tasks.sleep(1s) is :woke {
    is_success = Valves.take_order(serial) else continue
    if is_success { return }
    fail Trouble {}
  }

  Journal.add("{serial} abandon {name}")
}

fn playbook_of(names: [Text]) -> Playbook {
  var playbook = Playbook.new()
  for name in names { playbook.add(name, unit => run_step(unit, name)) }
  playbook
}

fn attach(desk: Desk, serial: Serial, names: [Text]) -> Refusal? {
  desk.attach(serial, playbook_of(names), note) catch refusal { return refusal }
  none
}

fn resume(desk: Desk, serial: Serial, names: [Text], took_effect: Bool) -> Refusal? {
  desk.resume(serial, playbook_of(names), note, took_effect) catch refusal { return refusal }
  none
}

fn events_of(batch: Batch) -> List<Event> {
  batch.map(((customer, state)) => Event { serial: serial_of(customer), state })
}

fn states_of(serial: Serial, events: [Event]) -> List<UnitState> {
  events.filter(event => event.serial == serial).map(event => event.state)
}

fn act(desk: Desk, max_open: Limit?, edit models: [Model], action: Action) {
  is_full = models.count(model => model.is_going()) == max_open
  match action {
    :attach(customer, steps) => {
      names = steps.map(name => "{name}")
      expect attach(desk, serial_of(customer), names)
        == models[Int(customer)].attach(names, is_full)
    }
    :resume(customer, other_steps, took_effect) => {
      edit model = models[Int(customer)]
      names = if other_steps is some(steps) {
        steps.map(name => "{name}")
      } else {
        model.steps().map(step => step.name)
      }

      expect resume(desk, model.serial, names, took_effect)
        == model.resume(names, took_effect, is_full)
    }
    :withdraw(customer) => {
      expect desk.withdraw(serial_of(customer)) == models[Int(customer)].is_going()
      models[Int(customer)].end(:withdrawn)
    }
    :forget(customer) => expect desk.forget(serial_of(customer)) == models[Int(customer)].forget()
    :succeed(customer) | :break_down(customer) => {
      edit model = models[Int(customer)]
      at = model.running() else return
      is_success = action is :succeed(_)
      Valves.order(model.serial, is_success)
      model.set(at, if is_success { :done } else { :failed })
      if not is_success { model.end(:failed("Trouble")) }
    }
    :plug_in(customer) => {
      onu.plug_in(serial_of(customer))
      models[Int(customer)].hear(:operational)
    }
    :send(batch) => {
      onu.send(events_of(batch))
      for (customer, state) in batch { models[Int(customer)].hear(state) }
    }
    :drop_connection(missed) => {
      events = events_of(missed)
      onu.Line.queue(events)
      onu.drop_connection()
      for edit model in models { model.miss(states_of(model.serial, events)) }
    }
  }
}

fn lines_of(serial: Serial) -> List<Text> {
  Journal.lines().filter(line => line.starts_with("{serial}"))
}

data NoMoreOrders {}

fn new_models() -> List<Model> { [Model { serial: ann() }, Model { serial: bo() }] }

fn expect_agreement(desk: Desk, edit models: [Model]) {
  wait(2s)
  for edit model in models {
    model.settle()
    expect desk.report(model.serial) == model.report
    expect lines_of(model.serial) == model.lines
  }

  // Bo's serial comes before Ann's.
  expect desk.list() == models.reversed().filter_map(model => model.listed())
}

fn compare(actions: [Action], max_open: Limit? = none) {
  expect onu.watch(max_open, desk => {
    var models = new_models()
    for action in actions {
      act(desk, max_open, edit models, action)
      expect_agreement(desk, edit models)
    }

    fail NoMoreOrders {}
  }) fails NoMoreOrders {}
}

// One watch's actions, and the events that go unheard after it's killed.
data Life { actions: List<Action>, missed: Batch } where actions.size <= 8
type Lives = List<Life> where it.size <= 4

data Killed { models: List<Model>, records: List<onu.Record> }

// Returns the models and the storage as they stood after the last action.
fn live(first_models: [Model], actions: [Action], max_open: Limit?) -> Killed {
  onu.watch_with_storage(max_open, desk => {
    var models = copy first_models
    expect_agreement(desk, edit models)
    for action in actions {
      act(desk, max_open, edit models, action)
      expect_agreement(desk, edit models)
    }

    fail Killed { models, records: onu.Shelf.records() }
  }) catch Killed(killed) {
    return killed
  }

  panic("taking orders always fails")
}

fn compare_across_restarts(lives: [Life], max_open: Limit?) {
  var models = new_models()
  for life in lives {
    killed = live(models, life.actions, max_open)
    models = killed.models
    onu.Shelf.clear()
    onu.Shelf.put(killed.records)

    events = events_of(life.missed)
    onu.Line.queue(events)
    onu.Line.hang_up()
    for edit model in models { model.restart(states_of(model.serial, events)) }
  }

  _ = live(models, [], max_open)
}

test "a watch agrees with the model" (actions: Actions) { compare(actions) }

test "a watch with room for one playbook agrees with the model" (actions: Actions) {
  compare(actions, max_open: 1)
}

test "a watch agrees with the model from the middle of two playbooks" (actions: Actions) {
  busy: List<Action> = [
    :attach(:ann, [:vlan, :profile, :billing]),
    :attach(:bo, [:vlan]),
    :plug_in(:ann),
    :succeed(:ann),
  ]
  compare(busy + actions)
}

test "a watch agrees with the model from two orders that stopped partway" (actions: Actions) {
  stopped: List<Action> = [
    :attach(:ann, [:vlan, :profile, :billing]),
    :attach(:bo, [:vlan, :billing]),
    :plug_in(:ann),
    :plug_in(:bo),
    :succeed(:ann),
    :break_down(:bo),
    :send([(:ann, :deregistered)]),
  ]
  compare(stopped + actions)
}

test "a watch agrees with the model from an order that was resumed" (actions: Actions) {
  resumed: List<Action> = [
    :attach(:ann, [:vlan, :billing]),
    :plug_in(:ann),
    :send([(:ann, :deregistered)]),
    :resume(:ann, none, false),
  ]
  compare(resumed + actions)
}

test "watches with storage agree with the model across restarts" (lives: Lives, is_limited: Bool) {
  actions: List<Action> = [
    :attach(:ann, [:vlan, :profile, :billing]),
    :plug_in(:ann),
    :succeed(:ann),
    :attach(:bo, [:vlan]),
  ]
  compare_across_restarts([Life { actions, missed: [] }] + lives, if is_limited { 1 } else { none })
}

// Kills watches, and slows and fails their saves, at any point. The rules are checked from outside:
// by which orders were accepted, which were forgotten, and which steps' code began.

import onu { Desk, Event, Health, Playbook, Serial }
import sim
import tasks
import ./helpers { Customer, Tenths, ann, bo, serial_of, wait, watch_until_killed }

with onu, Witness = Sightings {}

type SaveHealth = Health where it != :unreadable

type Action =
  | attach(Customer)
  | resume(Customer, took_effect: Bool)
  | withdraw(Customer)
  | forget(Customer)
  | plug_in(Customer)
  | unplug(Customer)
  | drop_out(Customer)
  | drop_connection
  | pause(Tenths)
  | set_delay(Tenths)
  | set_health(SaveHealth)

type Life = List<Action> where it.size <= 8
type Lives = List<Life> where it.size <= 4

// - `ran` has the steps that have begun since the unit was last plugged in afresh.
// - `accepted` is the number of its latest accepted order, `names` has that order's steps, and
//   `begun` has those of them that it began, even before it was resumed.
// - `doubts` counts the orders since then that may have been saved without being accepted.
// - `forgettings` counts the calls since then that may have dropped it.
// - `gone` has the steps of each order whose forgetting has been saved.
data Seen {
  is_plugged_in: Bool = false,
  ran: List<Text> = [],
  accepted: Int? = none,
  names: List<Text> = [],
  begun: List<Text> = [],
  doubts: Int = 0,
  forgettings: Int = 0,
  gone: List<List<Text>> = [],
}

shared port Witness = Sightings {
  of,
  plug,
  offer,
  refuse,
  accept,
  begin,
  try_to_forget,
  keep,
  bury,
  next_turn,
}

type Sightings { units: Map<Serial, Seen> = Map(), orders: Int = 0, turns: Size = 0 }

fn Sightings.of(self, serial: Serial) -> Seen { @units.get(serial) else Seen {} }

fn Sightings.seen(edit self, serial: Serial) -> edit Seen { @units.get_or_insert(serial, Seen {}) }

fn Sightings.plug(edit self, serial: Serial, is_plugged_in: Bool) {
  edit seen = @seen(serial)
  if is_plugged_in and not seen.is_plugged_in { seen.ran = [] }
  seen.is_plugged_in = is_plugged_in
}

fn Sightings.offer(edit self, serial: Serial) -> Int {
  @seen(serial).doubts += 1
  @orders += 1
  @orders
}

fn Sightings.refuse(edit self, serial: Serial) { @seen(serial).doubts -= 1 }

fn Sightings.accept(edit self, serial: Serial, order: Int, names: [Text]) {
  edit seen = @seen(serial)
  seen.accepted = order
  if names != seen.names { seen.begun = [] }
  seen.names = names
  seen.doubts = 0
  seen.forgettings = 0
}

fn Sightings.begin(edit self, serial: Serial, order: Int, name: Str) {
  edit seen = @seen(serial)
  expect seen.accepted == order
  expect not seen.ran.has(name)
  seen.ran.push(name)
  seen.begun.push(name)
}

fn Sightings.try_to_forget(edit self, serial: Serial) { @seen(serial).forgettings += 1 }

fn Sightings.keep(edit self, serial: Serial) { @seen(serial).forgettings -= 1 }

fn Sightings.bury(edit self, serial: Serial, names: [Text]) { @seen(serial).gone.push(names) }

fn Sightings.next_turn(edit self) -> Size {
  @turns += 1
  @turns - 1
}

fn order(desk: Desk, serial: Serial, took_effect: Bool?) {
  (number, before) = (Witness.offer(serial), desk.report(serial))

  // A new order's last step tells it from every other.
  names: List<Text> = if took_effect is not none and before is some(report) {
    report.steps.map(step => step.name)
  } else {
    ["vlan", "billing", "close order {number}"]
  }

  var playbook = Playbook.new()
  for name in names {
    playbook.add(name, unit => {
      Witness.begin(unit, number, name)
      wait(1s)
    })
  }

  {
    match took_effect {
      none => desk.attach(serial, playbook, _ => {})
      some(it_did) => desk.resume(serial, playbook, _ => {}, it_did)
    }
  } catch refusal {
    if refusal == :not_saved {
      expect desk.report(serial) == before
    } else {
      Witness.refuse(serial)
    }

    return
  }

  Witness.accept(serial, number, names)
}

fn forget(desk: Desk, serial: Serial) {
  names = desk.report(serial)?.steps.map(step => step.name) else []
  Witness.try_to_forget(serial)
  match tasks.within(3s, () => desk.forget(serial)) {
    :whole(true) => Witness.bury(serial, names)
    :whole(false) | :cut_short(false) => Witness.keep(serial)
    :cut_short(true) => {}
  }
}

fn act(desk: Desk, action: Action) {
  match action {
    :attach(customer) => order(desk, serial_of(customer), none)
    :resume(customer, took_effect) => order(desk, serial_of(customer), took_effect)
    :withdraw(customer) => _ = tasks.limit_waits(3s, () => desk.withdraw(serial_of(customer)))
    :forget(customer) => forget(desk, serial_of(customer))
    :plug_in(customer) => {
      Witness.plug(serial_of(customer), true)
      onu.plug_in(serial_of(customer))
    }
    :drop_out(customer) => {
      Witness.plug(serial_of(customer), true)
      onu.send([Event { serial: serial_of(customer), state: :registered }])
    }
    :unplug(customer) => {
      Witness.plug(serial_of(customer), false)
      onu.unplug(serial_of(customer))
    }
    :drop_connection => onu.drop_connection()
    :pause(tenths) => wait(100ms * tenths)
    :set_delay(tenths) => onu.Shelf.set_delay(100ms * tenths)
    :set_health(health) => onu.Shelf.set_health(health)
  }
}

// Checks what a new watch has found.
fn expect_nothing_lost(desk: Desk) {
  for serial in [ann(), bo()] {
    seen = Witness.of(serial)
    if desk.report(serial) is some(found) {
      expect not seen.gone.has(found.steps.map(step => step.name))
    } else if seen.forgettings > 0 {
      continue
    }

    if seen.accepted is none { continue }
    report = desk.report(serial) else panic("an accepted order was lost")
    expect report.outcome is not none
    if seen.doubts > 0 { continue }
    expect report.steps.map(step => step.name) == seen.names
    for step in report.steps {
      expect not (step.status == :canceled and seen.begun.has(step.name))
    }
  }
}

// Tries to make every step run again, in the registration that each unit is in.
const last_life: List<Action> = [
  :set_health(:working),
  :set_delay(0),
  :plug_in(:ann),
  :plug_in(:bo),
  :resume(:ann, false),
  :attach(:bo),
  :attach(:ann),
  :resume(:ann, true),
  :resume(:bo, true),
  :pause(30),
]

fn live_through(scripts: [List<Action>]) {
  for script in scripts {
    watch_until_killed(desk => {
      expect_nothing_lost(desk)
      for action in script { act(desk, action) }
    })
  }
}

test "no step runs twice and no order is lost, whatever is done between kills" (
  first: Life,
  lives: Lives,
) {
  busy: List<Action> = [:attach(:ann), :plug_in(:ann)]
  var scripts: List<List<Action>> = [busy + first]
  for life in lives { scripts.push(life) }
  live_through(scripts + [last_life])
}

// Goes on with the action after the last that was begun. Returns false if the load failed.
fn carry_on(script: [Action]) -> Bool {
  onu.watch_with_storage(desk => {
    expect_nothing_lost(desk)
    while script.get(Witness.next_turn()) is some(action) { act(desk, action) }
    for serial in [ann(), bo()] { _ = desk.withdraw(serial) }
  }) catch problem {
    expect problem is onu.StorageError(:unreadable)
    return false
  }

  true
}

test "no step runs twice and no order is lost, at any crash and whichever save fails" {
  first: List<Action> = [
    :set_delay(each(0, 3)),
    :attach(:ann),
    :plug_in(:ann),
    :pause(18),
    :unplug(:ann),
    :pause(1),
    :resume(:ann, false),
    :plug_in(:ann),
    :attach(:bo),
    :pause(30),
  ]
  script = first + last_life

  simulate(only: [:crash, :error], () => sim.with_crashes(() => while not carry_on(script) {}))
}

test "no order comes back once its forgetting is saved, whatever is done between kills" (
  first: Life,
  lives: Lives,
) {
  over: List<Action> = [:attach(:ann), :attach(:bo), :plug_in(:ann), :pause(15), :withdraw(:ann)]
  var scripts: List<List<Action>> = [over + first]
  for life in lives { scripts.push(life + [:forget(:ann)]) }
  live_through(scripts + [last_life])
}

test "a forgotten order doesn't come back or repeat a step, wherever the process crashes" {
  script: List<Action> = [
    :set_delay(each(0, 3)),
    :attach(:ann),
    :attach(:bo),
    :plug_in(:ann),
    :pause(18),
    :withdraw(:ann),
    :forget(:ann),
    :attach(:ann),
    :forget(:bo),
    :unplug(:ann),
    :attach(:ann),
  ]

  simulate(only: [:crash, :error], () => sim.with_crashes(() => while not carry_on(script) {}))
}

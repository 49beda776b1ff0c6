// The harms that the spec rules out, proved over any series of calls on one unit's record. They're
// stated by what a customer would see, and not by what the record keeps.

import ./core/ledger { Ledger }
import ./core/progress { Interruption, Progress }
import ./core/serial { Serial }
import ./core/snapshot { Snapshot }
import ./core/unit { Start, Unit }

// All that can happen to a unit.
pub type Call =
  | attach(List<Text>, Start)
  | detach
  | forget
  | come_up
  | drop_out
  | leave
  | lose_sight
  | regain_sight
  | start_step
  | finish_step(Text?)
  | stop(Interruption)

// Returns the name of the step that the call started, if it did.
fn apply(edit unit: Unit, call: Call) -> Text? {
  match call {
    :attach(names, start) => unit.attach(names, start) catch _ {}
    :detach => unit.detach()
    :forget => _ = unit.forget()
    :come_up => unit.hear(:operational)
    :drop_out => unit.hear(:registered)
    :leave => unit.hear(:deregistered)
    :lose_sight => unit.lose_sight()
    :regain_sight => unit.regain_sight()
    :finish_step(failure) => unit.finish_step(failure)
    :stop(why) => unit.stop(why)
    :start_step => {
      step = try unit.start_step()
      return (try unit.latest).names[step]
    }
  }

  none
}

// Nobody is billed twice: however many playbooks are attached or forgotten, and however often the
// terminal is lost, no step starts a second time until its unit has left or is missing from
// complete states.
pub fn starts_of_one_step(take unit: Unit, calls: [Call], name: Text) -> Int {
  claim result <= 1

  var starts = 0, is_mentioned = true
  for call in calls {
    invariant starts == 0 or (starts == 1 and unit.ran.has(name))
    invariant if starts == 1 and is_mentioned { unit.presence != :unconfirmed }

    if call is :leave or (call is :regain_sight and not is_mentioned) { starts = 0 }
    if call is :lose_sight { is_mentioned = false }
    if call is :come_up | :drop_out { is_mentioned = true }
    if apply(edit unit, call) == name { starts += 1 }
  }

  starts
}

// Once a unit has left, its playbook gets no further, even if the unit comes back and the step that
// was running returns.
pub fn leaving_is_final(take unit: Unit, calls: [Call]) -> Bool {
  require unit.presence != :absent
  require every call in calls { call is not :attach(_, _) }
  claim result

  done_before = unit.latest?.done
  unit.hear(:deregistered)
  var is_forgotten = false
  for call in calls {
    invariant unit.has_ended()

    if call is :forget { is_forgotten = true }
    if apply(edit unit, call) is not none { return false }
  }

  unit.latest?.done == done_before or (is_forgotten and unit.latest is none)
}

// No order is canceled by mistake: while a unit hasn't been heard to register, either ever or since
// it last left, nothing that the terminal says makes a new order report `deregistered`.
pub fn is_canceled_while_absent(
  take unit: Unit,
  names: List<Text>,
  start: Start,
  calls: [Call],
) -> Bool {
  require unit.presence == :absent
  require every call in calls { call is not :come_up | :drop_out | :stop(:deregistered) }
  claim not result

  unit.attach(names, start) catch _ { return false }
  for call in calls { _ = apply(edit unit, call) }
  unit.latest?.outcome == :deregistered
}

// Nobody is locked out: whatever has run before, a step can run once its unit has registered again.
pub fn runs_after_registering_again(take unit: Unit, name: Text) -> Bool {
  // An order that's still waiting for its unit keeps the serial, and is the one that will run.
  require unit.presence != :absent or unit.has_ended()
  claim result

  unit.hear(:deregistered)
  _ = apply(edit unit, :detach)
  _ = apply(edit unit, :attach([name], :afresh))
  _ = apply(edit unit, :come_up)
  apply(edit unit, :start_step) == name
}

// Whether this step would show as canceled if the playbook ended now.
fn would_cancel(take latest: Progress?, step: Size) -> Bool {
  edit playbook = latest else return false
  playbook.stop(:withdrawn)
  playbook.status(step) == :canceled
}

// Nobody is billed twice by resuming, either: however often an order is stopped and resumed, a step
// that it has begun never shows as canceled. In `calls`, none is a restart.
pub fn cancels_a_begun_step(take unit: Unit, step: Size, calls: [Call?]) -> Bool {
  require unit.latest is some(playbook) and playbook.status(step) is not :pending | :canceled
  require every call in calls { call is not some(:attach(_, :afresh)) }
  claim not result

  for call in calls {
    invariant not would_cancel(unit.latest, step)

    match call {
      some(on_unit) => _ = apply(edit unit, on_unit)
      none => unit = Unit.restore((copy unit).snapshot())
    }
  }

  unit.latest is some(last) and last.status(step) == :canceled
}

// All that can happen to a unit whose watch has storage. A save may be written at any time until it
// ends, whether or not it then seems to have worked, and the process may be killed at any time.
pub type SavedCall =
  | on_unit(Call)
  | take_order
  | begin_save
  | begin_save_of_order(List<Text>, Start)
  | write
  | end_save(is_saved: Bool)
  | restart

// `disk` is what the storage really holds.
type World { serial: Serial, unit: Unit, ledger: Ledger, disk: Snapshot }

fn World.new(serial: Serial, disk: Snapshot) -> World {
  var ledger = Ledger.new(has_storage: true)
  ledger.restore(serial, disk)
  World { serial, unit: Unit.restore(disk), ledger, disk }
}

fn World.writing(self) -> Snapshot? {
  if @ledger.backups.get(@serial) is some(:writing(snapshot)) { snapshot } else { none }
}

spec fn World.is_ledger_right(self) -> Bool {
  if @ledger.backups.get(@serial) is some(:holds(held)) { held == @disk } else { true }
}

// Whether this watch knows that the step has started, and so will the next, whenever that begins.
spec fn World.remembers(self, name: Text) -> Bool {
  @unit.ran.has(name)
    and @disk.ran.has(name)
    and if @writing() is some(snapshot) { snapshot.ran.has(name) } else { true }
}

// Returns the name of the step that the call started, if it did. An order and a step wait for the
// storage just as `Tracker.attach` and `Tracker.start_step` claim to.
fn World.apply(edit self, call: SavedCall) -> Text? {
  claim if (old self).is_ledger_right() { @is_ledger_right() }
  claim if (old self).is_ledger_right() and result is some(name) {
    not (old @unit).ran.has(name) and @remembers(name) and @unit.presence == :operational
  }

  claim if (old self).is_ledger_right()
      and (old self).keeps_order()
      and not may_replace_order(call) {
    @keeps_order()
  }

  match call {
    :on_unit(:start_step) if not @ledger.holds(@serial, @unit.snapshot()) => {}
    :on_unit(:attach(names, start)) => {
      @unit.check(names, start) catch _ { return none }
      if @ledger.holds(@serial, @unit.snapshot_with(names, start)) {
        @unit.attach(names, start) catch _ {}
        @ledger.accept_order(@serial)
      }
    }
    :on_unit(:forget) => if @unit.forget() { @ledger.forget_order(@serial) }
    :on_unit(other) => return apply(edit @unit, other)
    :take_order => @ledger.take_order(@serial)
    :begin_save => if @writing() is none { _ = @ledger.begin_save(@serial, @unit.snapshot()) }
    :begin_save_of_order(names, start) => if @writing() is none {
      @unit.check(names, start) catch _ { return none }
      _ = @ledger.begin_save(@serial, @unit.snapshot_with(names, start))
    }
    :write => if @writing() is some(snapshot) { @disk = snapshot }
    :end_save(is_saved) => if @writing() is some(snapshot) {
      if is_saved { @disk = snapshot }
      @ledger.end_save(@serial, is_saved)
    }
    :restart => self = World.new(@serial, copy @disk)
  }

  none
}

// Nobody is billed twice after a restart either, wherever the process is killed and whichever saves
// fail. A restart hides events just as a loss does.
pub fn starts_across_restarts(
  serial: Serial,
  disk: Snapshot,
  calls: [SavedCall],
  name: Text,
) -> Int {
  claim result <= 1

  var world = World.new(serial, disk), starts = 0, is_mentioned = false
  for call in calls {
    invariant world.is_ledger_right()
    invariant starts == 0 or starts == 1
    invariant if starts == 1 {
      world.remembers(name) and not (is_mentioned and world.unit.presence == :unconfirmed)
    }

    if call is :on_unit(:leave) or (call is :on_unit(:regain_sight) and not is_mentioned) {
      starts = 0
    }

    if call is :on_unit(:lose_sight) | :restart { is_mentioned = false }
    if call is :on_unit(:come_up | :drop_out) { is_mentioned = true }
    if world.apply(call) == name { starts += 1 }
  }

  starts
}

// Whether a snapshot has this order, with each step that has started shown as started.
spec fn shows(snapshot: Snapshot, order: Progress?) -> Bool {
  order is some(real)
    and snapshot.latest is some(saved)
    and saved.names == real.names
    and saved.skipped == real.skipped
    and saved.started >= real.reached()
}

spec fn World.keeps_order(self) -> Bool {
  shows(@disk, @unit.latest)
    and if @writing() is some(snapshot) { shows(snapshot, @unit.latest) } else { true }
}

fn may_replace_order(call: SavedCall) -> Bool {
  call is :restart | :begin_save_of_order(_, _) | :on_unit(:attach(_, _) | :forget)
}

// No accepted order is lost: until it's forgotten or another is offered, a kill at any point leaves
// it in the storage, and no step whose code has begun shows there as canceled.
pub fn survives_a_kill(
  serial: Serial,
  disk: Snapshot,
  earlier: [SavedCall],
  names: List<Text>,
  start: Start,
  later: [SavedCall],
) -> Bool {
  require every call in later { not may_replace_order(call) }
  claim result

  var world = World.new(serial, disk)
  for call in earlier {
    invariant world.is_ledger_right()

    _ = world.apply(call)
  }

  if world.unit.is_attached { return true }
  _ = world.apply(:on_unit(:attach(names, start)))
  if not world.unit.is_attached { return true }
  for call in later {
    invariant world.is_ledger_right() and world.keeps_order()
    invariant world.unit.latest?.names == names

    _ = world.apply(call)
  }

  real = world.unit.latest else return false
  found = Unit.restore(world.disk).latest else return false
  found.names == names and found.started >= real.started
}

// A forgotten order stays forgotten: from when `forget` may stop waiting, and until another order
// is offered, no watch has an order for the unit, however often the process is killed.
pub fn comes_back_once_forgotten(
  serial: Serial,
  disk: Snapshot,
  earlier: [SavedCall],
  later: [SavedCall],
) -> Bool {
  require every call in later {
    call is not :begin_save_of_order(_, _) | :on_unit(:attach(_, _))
  }

  claim not result

  var world = World.new(serial, disk)
  for call in earlier {
    invariant world.serial == serial and world.ledger.has_storage

    _ = world.apply(call)
  }

  if world.unit.latest is none or world.unit.is_attached { return false }
  _ = world.apply(:on_unit(:forget))
  for call in later {
    invariant world.serial == serial and world.unit.latest is none
    invariant if not world.ledger.unsaved_forgettings.has(serial) {
      world.disk.latest is none and world.writing()?.latest is none
    }

    // A kill before the save may bring the order back.
    if call is :restart and world.ledger.unsaved_forgettings.has(serial) { return false }
    _ = world.apply(call)
  }

  world.unit.latest is not none
}

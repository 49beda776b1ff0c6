// The rules for one ONU: when a playbook may be attached, when a step may start, and what the
// terminal's events do to both.

must only panic explicitly

import ./progress { Interruption, Outcome, Progress }
import ./snapshot { Snapshot }

// A unit is `registered` while the terminal knows it but it isn't in service, either because it's
// still being ranged or because it has dropped out of operational state.
pub type UnitState = registered | operational | deregistered

// What the watch knows of a unit. One that's `unconfirmed` was registered or operational before the
// latest loss, and hasn't been mentioned since.
pub type Presence = absent | unconfirmed | registered | operational

pub table presence_of(state: UnitState) -> Presence {
  :registered   => :registered
  :operational  => :operational
  :deregistered => :absent
}

// Whether a new playbook begins at its first step, or carries on the unit's latest order.
// `took_effect` is the operator's word on the step that was interrupted or failed.
pub type Start = afresh | resumed(took_effect: Bool)

pub type Refusal =
  | already_attached
  | nothing_to_resume
  | different_steps
  | repeated_step(name: Text)
  | already_ran(name: Text)
  | watch_ended
  | too_many
  | not_saved

Refusal is Shown {
  fn text(self) -> LogLine {
    match self {
      :already_attached => "this serial has a playbook that hasn't reported yet"
      :nothing_to_resume => "this serial has no order that stopped partway"
      :different_steps => "the playbook's steps aren't those of the order that it would resume"
      :repeated_step(name) => "the playbook has two steps named {name}"
      :already_ran(name) => "the step {name} has already run since this unit registered"
      :watch_ended => "the terminal is no longer being watched"
      :too_many => "the watch has as many open playbooks as its limit allows"
      :not_saved => "the order couldn't be saved"
    }
  }
}

// - `ran` has the names of the steps that have started in this registration, in any playbook.
// - `latest` is the last playbook that was attached, unless that has been forgotten.
// - `is_attached` stays true after that has ended, until its last step has returned. So an
//   interrupted step never overlaps the next playbook's.
pub type Unit {
  pub readonly presence: Presence = :absent,
  pub readonly ran: Set<Text> = Set(),
  pub readonly latest: Progress? = none,
  pub readonly is_attached: Bool = false,
}
  claim if @latest is some(playbook) and playbook.outcome is none {
    @is_attached
      and are_distinct(playbook.names)
      and every at in playbook.started..playbook.names.size { not @ran.has(playbook.names[at]) }
  }

  claim if @latest is none { not @is_attached }

  // A unit that isn't registered has nothing to repeat.
  claim if @presence == :absent { identical(@ran, Set()) }

  // Only the terminal's word makes a unit operational, or lets a step run again.
  claim every method except [hear, regain_sight] {
    (old @presence == :operational or @presence != :operational) and every name: Text {
      if (old @ran).has(name) { @ran.has(name) }
    }
  }

  // Nothing else holds a unit's steps up, either.
  claim every method except [hear, lose_sight, regain_sight] { @presence == old @presence }
  claim every method except [hear, regain_sight, start_step] { identical(@ran, old @ran) }

  // Only `detach` makes way for another playbook, and only `attach` and `forget` change which
  // steps there are.
  claim every method except [attach, detach] { @is_attached == old @is_attached }
  claim every method except [attach, forget] { @latest?.names == (old @latest)?.names }

  // Only `start_step` starts a step, only `finish_step` marks one as done, and a playbook that has
  // ended stays as it is until it's replaced or forgotten.
  claim every method except [attach, forget, start_step] {
    reached(@latest) == reached(old @latest)
      and (has_ended(@latest) or started(@latest) == started(old @latest))
  }
  claim every method except [attach, forget, finish_step] { done(@latest) == done(old @latest) }
  claim every method except [attach, forget] {
    if has_ended(old @latest) { @latest == old @latest }
  }

spec fn are_distinct(names: [Text]) -> Bool {
  every a in 0..names.size {
    every b in 0..a { names[a] != names[b] }
  }
}

spec fn started(latest: Progress?) -> Int { latest?.started else 0 }

spec fn reached(latest: Progress?) -> Int {
  if latest is some(playbook) { playbook.reached() } else { 0 }
}

spec fn done(latest: Progress?) -> Int { latest?.done else 0 }

pub spec fn has_begun(latest: Progress?) -> Bool { started(latest) > (latest?.skipped else 0) }

spec fn has_ended(latest: Progress?) -> Bool { latest is none or latest?.outcome is not none }

// Whether `after` is `before`, stopped for this reason. If it had ended, it's the same as it was.
pub spec fn is_stopped(before: Progress?, after: Progress?, why: Outcome) -> Bool {
  if before is some(going) and going.outcome is none {
    after is some(stopped)
      and stopped.outcome == why
      and stopped.names == going.names
      and stopped.skipped == going.skipped
      and stopped.started == going.reached()
      and stopped.done == going.done
  } else {
    after == before
  }
}

// Whether `saved` is `latest` as a new watch should find it.
spec fn is_saved_as(latest: Progress?, saved: Progress?) -> Bool {
  if latest is some(ended) and ended.outcome is some(:failed(reason)) {
    saved is some(kept)
      and kept.outcome == :failed(reason.first_bytes(1024))
      and kept.names == ended.names
      and kept.skipped == ended.skipped
      and kept.started == ended.started
      and kept.done == ended.done
  } else {
    is_stopped(latest, saved, :restarted)
  }
}

pub fn Unit.new() -> Unit { Unit {} }

// Returns what the storage should hold of this unit. A step that may start is in it as started
// already, since its code has to wait for that to be saved.
pub fn Unit.snapshot(self) -> Snapshot {
  claim every name in @ran { result.ran.has(name) }
  claim if not @can_start_step() {
    identical(result.ran, @ran) and is_saved_as(@latest, result.latest)
  }

  claim if @can_start_step() {
    @latest is some(now)
      and result.latest is some(saved)
      and saved.names == now.names
      and saved.outcome == :restarted
      and saved.done == now.done
      and saved.started == now.started + 1
      and every name: Text {
        result.ran.has(name) == (@ran.has(name) or name == now.names[now.done])
      }
  }

  var ahead = self
  _ = ahead.start_step()
  Snapshot.new(ahead.ran, ahead.latest)
}

// Returns what the storage has to hold before this order is accepted.
pub fn Unit.snapshot_with(self, names: [Text], start: Start) -> Snapshot {
  proved require @accepts(names, start)

  Snapshot.new(@ran, @next_playbook(names, start))
}

// Returns the unit as a new watch knows it, which is as after a loss of the terminal.
pub fn Unit.restore(snapshot: Snapshot) -> Unit {
  claim result.latest == snapshot.latest and result.ran == snapshot.ran and not result.is_attached
  claim result.presence == if snapshot.ran.is_empty() { :absent } else { :unconfirmed }

  if snapshot.ran.is_empty() { return Unit { latest: snapshot.latest } }
  Unit { presence: :unconfirmed, ran: snapshot.ran, latest: snapshot.latest }
}

// Whether no step is left to run.
pub fn Unit.has_ended(self) -> Bool {
  claim result == has_ended(@latest)

  @latest is none or @latest?.outcome is not none
}

pub fn Unit.can_start_step(self) -> Bool {
  claim result
    == (@presence == :operational and not has_ended(@latest) and started(@latest) == done(@latest))

  @presence == :operational and @latest is some(playbook) and playbook.is_ready()
}

// Whether a new playbook takes the step at this position as done, going by the latest report.
pub spec fn Unit.skips(self, start: Start, at: Size) -> Bool {
  start is :resumed(took_effect)
    and @latest is some(before)
    and (before.status(at) == :done
      or (took_effect and before.status(at) is :interrupted | :failed))
}

fn Unit.steps_to_skip(self, start: Start) -> Size {
  :resumed(took_effect) = start else return 0
  before = @latest else return 0
  if took_effect { before.started } else { before.done }
}

// Returns the playbook that this order begins as.
pub fn Unit.next_playbook(self, take names: List<Text>, start: Start) -> Progress {
  proved require @accepts(names, start)

  skipped = @steps_to_skip(start)
  is_retry = start != :afresh and @latest is some(before) and skipped < before.started
  Progress.new(names, skipped, is_retry)
}

pub spec fn Unit.has_order_to_resume(self) -> Bool {
  @latest is some(before) and before.outcome != :completed and before.outcome != :withdrawn
}

pub spec fn Unit.accepts(self, names: [Text], start: Start) -> Bool {
  not @is_attached
    and (start == :afresh or (@has_order_to_resume() and @latest?.names == names))
    and are_distinct(names)
    and every at in @steps_to_skip(start)..names.size { not @ran.has(names[at]) }
}

// Fails if this unit can't take a playbook with these steps.
pub fn Unit.check(self, names: [Text], start: Start) fails Refusal {
  spec may_resume = start != :afresh and not @is_attached

  claim succeeds == @accepts(names, start)

  // A refusal's reason is true.
  claim (fails :already_attached) == @is_attached
  claim (fails :nothing_to_resume) == (may_resume and not @has_order_to_resume())
  claim (fails :different_steps)
    == (may_resume and @has_order_to_resume() and @latest?.names != names)
  claim if fails :repeated_step(name) { names.count(each => each == name) > 1 }
  claim if fails :already_ran(name) { names.has(name) and @ran.has(name) }
  claim never (fails :watch_ended | :too_many | :not_saved)

  if @is_attached { fail :already_attached }
  if start != :afresh {
    before = @latest else fail :nothing_to_resume
    if not before.is_listed() { fail :nothing_to_resume }
    if before.names != names { fail :different_steps }
  }

  skipped = @steps_to_skip(start)
  var seen = Set<Text>()
  for at, name in names {
    invariant every earlier: Text { seen.has(earlier) == names[..at].has(earlier) }

    if seen.has(name) { fail :repeated_step(name) }
    if at >= skipped and @ran.has(name) { fail :already_ran(name) }
    seen.add(name)
  }
}

pub fn Unit.attach(edit self, take names: List<Text>, start: Start = :afresh) fails Refusal {
  claim succeeds == (old self).accepts(old names, start)
  claim if succeeds {
    @is_attached
      and @latest is some(playbook)
      and playbook.names == old names
      and playbook.started == (old self).steps_to_skip(start)
      and not has_begun(playbook)
      and (playbook.outcome is none) == (playbook.started < playbook.names.size)
  }

  // Exactly the steps that were done, or that the operator said took effect, are skipped.
  claim if succeeds and @latest is some(playbook) {
    every at in 0..playbook.names.size {
      playbook.status(at) == if (old self).skips(start, at) { :done } else { :pending }
    }
  }

  // A new order carries nothing over, and a resumed one has begun just the steps that it had.
  claim if succeeds {
    reached(@latest) == if start == :afresh { 0 } else { reached(old @latest) }
  }

  claim if fails { identical(self, old self) }

  @check(names, start)
  @latest = @next_playbook(names, start)
  @is_attached = true
}

// Makes way for another playbook, once this one has ended and its last step has returned.
pub fn Unit.detach(edit self) {
  claim @is_attached == not has_ended(@latest)
  claim @latest == old @latest

  if @has_ended() { @is_attached = false }
}

// Drops the latest order, unless there's none or it's still open. The steps that have run are
// remembered, or a new order could repeat them in this registration.
pub fn Unit.forget(edit self) -> Bool {
  claim result == (old @latest is not none and not old @is_attached)
  claim if result { has_ended(old @latest) and @latest is none } else { identical(self, old self) }

  if @latest is none or @is_attached { return false }
  @latest = none
  true
}

// Takes in the state that the terminal has reported. A deregistration counts only if the unit was
// registered, since a terminal may repeat one after a new playbook has been attached.
pub fn Unit.hear(edit self, state: UnitState) {
  spec has_left = state == :deregistered and old @presence != :absent

  claim @presence == presence_of(state)
  claim if not has_left { @latest == old @latest and identical(@ran, old @ran) }
  claim if has_left {
    is_stopped(old @latest, @latest, :deregistered) and every name: Text { not @ran.has(name) }
  }

  claim if has_left and old @latest is some(before) and before.outcome is none {
    @latest is some(after) and after.outcome == :deregistered and every at in 0..before.names.size {
      after.status(at) == match before.status(at) {
        :running => :interrupted
        :pending => if at < before.reached() { :interrupted } else { :canceled }
        else => before.status(at)
      }
    }
  }

  if state == :deregistered and @presence != :absent {
    @stop(:deregistered)
    @ran = Set()
  }

  @presence = presence_of(state)
}

// Takes in that events may have been missed. One may have been a deregistration, so a playbook that
// has begun can't go on. It may also not have been, so the steps that have run are remembered.
pub fn Unit.lose_sight(edit self) {
  claim @presence == if old @presence == :absent { :absent } else { :unconfirmed }
  claim if has_begun(old @latest) {
    is_stopped(old @latest, @latest, :terminal_lost)
  } else {
    @latest == old @latest
  }

  if @presence != :absent { @presence = :unconfirmed }
  if @latest is some(playbook) and playbook.has_begun() { @stop(:terminal_lost) }
}

// An unconfirmed unit deregisters, and any other stays as it is.
pub spec fn has_regained_sight(before: Unit, after: Unit) -> Bool {
  if before.presence != :unconfirmed { return identical(after, before) }
  after.presence == :absent
    and after.is_attached == before.is_attached
    and is_stopped(before.latest, after.latest, :deregistered)
    and every name: Text { not after.ran.has(name) }
}

// Takes in that the terminal has now given the state of every unit that's registered.
pub fn Unit.regain_sight(edit self) {
  claim has_regained_sight(old self, self)

  if @presence == :unconfirmed { @hear(:deregistered) }
}

// The next step starts exactly when the unit is operational and the playbook is between steps.
pub spec fn has_started_step(before: Unit, after: Unit, position: Size?) -> Bool {
  may_start = before.presence == :operational
    and not has_ended(before.latest)
    and started(before.latest) == done(before.latest)
  step = position else return not may_start and identical(after, before)
  may_start
    and before.latest is some(was)
    and after.latest is some(now)
    and now.names == was.names
    and now.started == was.started + 1
    and was.status(step) == :pending
    and now.status(step) == :running
    and every earlier in 0..step { was.status(earlier) == :done }
    and not before.ran.has(was.names[step])
    and every name: Text {
      after.ran.has(name) == (name == was.names[step] or before.ran.has(name))
    }
}

// Starts the next step and returns its position, if it may start now.
pub fn Unit.start_step(edit self) -> Size? {
  claim has_started_step(old self, self, result)

  if @presence != :operational { return none }
  edit playbook = @latest else return none
  step = try playbook.start_step()
  @ran.add(playbook.names[step])
  step
}

// A failure ends the playbook with its reason, and a success ends it only after the last step. If
// no step was running, nothing changes.
pub spec fn has_finished_step(before: Progress?, after: Progress?, failure: Text?) -> Bool {
  if before is some(was) and was.status(was.done) == :running {
    after is some(now)
      and now.names == was.names
      and now.started == was.started
      and if failure is some(reason) {
        now.done == was.done and now.outcome == :failed(reason)
      } else {
        now.done == was.done + 1 and now.outcome is none | some(:completed)
      }
  } else {
    after == before
  }
}

pub fn Unit.finish_step(edit self, take failure: Text?) {
  // A step is recorded as done only if it was still running, and didn't fail.
  claim if old @latest is some(before) {
    @latest is some(after) and every at in 0..before.names.size {
      (after.status(at) == :done)
        == (before.status(at) == :done or (before.status(at) == :running and old failure is none))
    }
  }

  claim has_finished_step(old @latest, @latest, old failure)

  if edit @latest is some(playbook) { playbook.finish_step(failure) }
}

pub fn Unit.stop(edit self, take why: Interruption) {
  claim is_stopped(old @latest, @latest, old why)

  if edit @latest is some(playbook) { playbook.stop(why) }
}

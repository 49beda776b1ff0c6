// The harms that the spec rules out, proved over any series of calls on one unit's record. They're
// stated by what a customer would see, and not by what the record keeps.

import ./core/progress { Interruption }
import ./core/unit { Start, Unit }

// All that can happen to a unit.
pub type Call =
  | attach(List<Text>, Start)
  | detach
  | come_up
  | drop_out
  | leave
  | lose_sight
  | regain_sight
  | start_step
  | finish_step(Text?)
  | stop(Interruption)

// Returns the name of the step that the call started, if it did.
fn apply(edit unit: Unit, call: Call) -> Text? {
  match call {
    :attach(names, start) => unit.attach(names, start) catch _ {}
    :detach => unit.detach()
    :come_up => unit.hear(:operational)
    :drop_out => unit.hear(:registered)
    :leave => unit.hear(:deregistered)
    :lose_sight => unit.lose_sight()
    :regain_sight => unit.regain_sight()
    :finish_step(failure) => unit.finish_step(failure)
    :stop(why) => unit.stop(why)
    :start_step => {
      step = try unit.start_step()
      return (try unit.latest).names[step]
    }
  }

  none
}

// Nobody is billed twice: however many playbooks are attached, and however often the terminal is
// lost, no step starts a second time until its unit has left or is missing from complete states.
pub fn starts_of_one_step(take unit: Unit, calls: [Call], name: Text) -> Int {
  claim result <= 1

  var starts = 0, is_mentioned = true
  for call in calls {
    invariant starts == 0 or (starts == 1 and unit.ran.has(name))
    invariant if starts == 1 and is_mentioned { unit.presence != :unconfirmed }

    if call is :leave or (call is :regain_sight and not is_mentioned) { starts = 0 }
    if call is :lose_sight { is_mentioned = false }
    if call is :come_up | :drop_out { is_mentioned = true }
    if apply(edit unit, call) == name { starts += 1 }
  }

  starts
}

// Once a unit has left, its playbook gets no further, even if the unit comes back and the step that
// was running returns.
pub fn leaving_is_final(take unit: Unit, calls: [Call]) -> Bool {
  require unit.presence != :absent
  require every call in calls { call is not :attach(_, _) }
  claim result

  done_before = unit.latest?.done
  unit.hear(:deregistered)
  for call in calls {
    invariant unit.has_ended() and unit.latest?.done == done_before

    if apply(edit unit, call) is not none { return false }
  }

  unit.latest?.done == done_before
}

// No order is canceled by mistake: while a unit hasn't been heard to register, either ever or since
// it last left, nothing that the terminal says makes a new order report `deregistered`.
pub fn is_canceled_while_absent(
  take unit: Unit,
  names: List<Text>,
  start: Start,
  calls: [Call],
) -> Bool {
  require unit.presence == :absent
  require every call in calls { call is not :come_up | :drop_out | :stop(:deregistered) }
  claim not result

  unit.attach(names, start) catch _ { return false }
  for call in calls { _ = apply(edit unit, call) }
  unit.latest?.outcome == :deregistered
}

// Nobody is locked out: whatever has run before, a step can run once its unit has registered again.
pub fn runs_after_registering_again(take unit: Unit, name: Text) -> Bool {
  // An order that's still waiting for its unit keeps the serial, and is the one that will run.
  require unit.presence != :absent or unit.has_ended()
  claim result

  unit.hear(:deregistered)
  _ = apply(edit unit, :detach)
  _ = apply(edit unit, :attach([name], :afresh))
  _ = apply(edit unit, :come_up)
  apply(edit unit, :start_step) == name
}

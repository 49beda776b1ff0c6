fn unit_with(names: List<Text>) -> Unit {
  var unit = Unit {}
  unit.attach(names)
  unit
}

test "a step starts only while the unit is operational" {
  var unit = unit_with(["vlan", "billing"])
  expect unit.start_step() is none
  unit.hear(:registered)
  expect unit.start_step() is none
  unit.hear(:operational)
  expect unit.start_step() == 0

  unit.hear(:registered)
  unit.finish_step(none)
  expect unit.start_step() is none
  unit.hear(:operational)
  expect unit.start_step() == 1
}

test "a playbook doesn't go on when its unit comes back" {
  var unit = unit_with(["vlan"])
  unit.hear(:registered)
  unit.hear(:deregistered)
  unit.hear(:operational)
  expect unit.start_step() is none
  expect unit.latest?.outcome == :deregistered
}

test "a serial has one playbook until that has ended and is detached" {
  var unit = unit_with(["vlan"])
  unit.detach()
  expect unit.attach(["billing"]) fails :already_attached
  unit.hear(:registered)
  unit.hear(:deregistered)
  expect unit.attach(["billing"]) fails :already_attached
  unit.detach()
  expect unit.attach(["billing"]) succeeds
}

test "a step can run again only in another registration" {
  var unit = unit_with(["vlan", "billing"])
  unit.hear(:operational)
  expect unit.start_step() == 0
  unit.finish_step("busy")
  unit.detach()

  unit.hear(:registered)
  unit.hear(:operational)
  expect unit.attach(["vlan", "billing"]) fails :already_ran("vlan")
  unit.hear(:deregistered)
  expect unit.attach(["vlan", "billing"]) succeeds
}

test "a playbook can't have the same step twice" {
  expect unit_with(["vlan", "billing", "vlan"]) fails Refusal.repeated_step("vlan")
}

test "a refusal says why" {
  expect "{Refusal.already_attached}" == "this serial has a playbook that hasn't reported yet"
  expect "{Refusal.repeated_step("vlan")}" == "the playbook has two steps named vlan"
  expect "{Refusal.already_ran("vlan")}"
    == "the step vlan has already run since this unit registered"
  expect "{Refusal.nothing_to_resume}" == "this serial has no order that stopped partway"
  expect "{Refusal.different_steps}"
    == "the playbook's steps aren't those of the order that it would resume"
  expect "{Refusal.not_saved}" == "the order couldn't be saved"
  expect "{Refusal.too_many}" == "the watch has as many open playbooks as its limit allows"
}

test "a step is saved as started from when it may start, and no longer if it then may not" {
  var unit = unit_with(["vlan"])
  waiting = unit.snapshot()
  unit.hear(:operational)
  ready = unit.snapshot()
  expect ready.ran.has("vlan") and ready.latest?.started == 1
  unit.hear(:registered)
  expect unit.snapshot() == waiting

  unit.hear(:operational)
  expect unit.start_step() == 0
  expect unit.snapshot() == ready
}

test "a restored unit's steps can run again only once it's found to have left" {
  var before = unit_with(["vlan"])
  before.hear(:operational)
  var unit = Unit.restore(before.snapshot())
  expect unit.snapshot() == before.snapshot()
  expect unit.attach(["vlan"]) fails :already_ran("vlan")
  unit.regain_sight()
  expect unit.attach(["vlan"]) succeeds
}

// A server stops a request wherever it has got to, as at a limit. Each of its calls then has to
// have happened in full or not at all.

import onu { Desk }
import sim
import tasks
import ./helpers { Journal, Lines, ann, note, saved_report, slow_steps, wait }

with onu, Journal = Lines.new()

type Call = attach | withdraw | forget | report
type Calls = List<Call> where 1 <= it.size <= 4
type Microseconds = Int where 1 <= it <= 40

fn call_until_stopped(desk: Desk, calls: Calls) {
  var round = 0
  loop {
    for call in calls {
      round += 1
      match call {
        :attach => desk.attach(ann(), slow_steps(["step {round}"]), note) catch _ {}
        :withdraw => _ = desk.withdraw(ann())
        :forget => _ = desk.forget(ann())
        :report => _ = desk.report(ann())
      }
    }
  }
}

test "wherever a request is stopped, what it attached ends, reports once and frees its place" (
  calls: Calls,
  cpu_time: Microseconds,
  is_limited: Bool,
) {
  max_open: onu.Limit? = if is_limited { 1 } else { none }
  sim.allow_panics(1)
  tasks.limit_waits(1h, () => onu.watch(max_open, desk => {
    limits = tasks.Limits { cpu: :total(1us * cpu_time) }
    expect tasks.isolated(limits, () => call_until_stopped(desk, calls)) fails tasks.StopReport {
      reason: :cpu,
      ..,
    }

    onu.plug_in(ann())
    wait(1m)
    if desk.report(ann()) is some(latest) {
      expect latest.outcome is not none
      expect Journal.lines().count(line => line == "{latest}") == 1
    }

    expect desk.attach(ann(), slow_steps(["billing"]), note) succeeds
  }))
}

test "with storage, wherever a request is stopped, its order is kept in full or not at all" (
  calls: Calls,
  cpu_time: Microseconds,
) {
  sim.allow_panics(1)
  tasks.limit_waits(1h, () => onu.watch_with_storage(max_open: 1, desk => {
    limits = tasks.Limits { cpu: :total(1us * cpu_time) }
    expect tasks.isolated(limits, () => call_until_stopped(desk, calls)) fails tasks.StopReport {
      reason: :cpu,
      ..,
    }

    onu.plug_in(ann())
    wait(1m)
    latest = desk.report(ann())
    expect saved_report(ann()) == if latest is some(report) { "{report}" } else { "none" }
    is_forgotten = latest is none and calls.has(:forget)
    expect is_forgotten or Journal.lines().last() == latest.map(report => "{report}")
    expect desk.attach(ann(), slow_steps(["billing"]), note) succeeds
  }))
}

// The first order's run has been started by then, and finds that its serial has a playbook.
test "an order that's cut off before it's accepted never runs or reports, though another follows" {
  is_plugged_in = each(true, false)
  simulate(replay: "task_panic(Units.attach, 1)", () => onu.watch(desk => {
    if is_plugged_in { onu.plug_in(ann()) }
    _ = tasks.all(
      () => desk.attach(ann(), slow_steps(["gold"]), note),
      () => {
        expect tasks.isolated(
          () => desk.attach(ann(), slow_steps(["silver"]), note)
        ) fails tasks.StopReport { .. }
      },
    )

    onu.plug_in(ann())
  }))

  expect Journal.lines() == ["start gold", "end gold", "HWTC0000000A completed: gold done"]
}

test "an order that's cut off between its save and its acceptance never runs or reports" {
  simulate(replay: "task_panic(Units.attach, 1)", () => onu.watch_with_storage(desk => {
    onu.plug_in(ann())
    expect tasks.isolated(
      () => desk.attach(ann(), slow_steps(["silver"]), note)
    ) fails tasks.StopReport { .. }
    desk.attach(ann(), slow_steps(["gold"]), note)
  }))

  expect Journal.lines() == ["start gold", "end gold", "HWTC0000000A completed: gold done"]
}

test "a playbook outlasts the request that attached it, and that request's deadline" {
  onu.watch(desk => {
    tasks.limit_waits(1s, () => tasks.isolated(() => {
      desk.attach(ann(), slow_steps(["vlan"]), note)
      wait(1h)
    }))

    wait(1h)
    onu.plug_in(ann())
  })

  expect Journal.lines() == ["start vlan", "end vlan", "HWTC0000000A completed: vlan done"]
}

fn numbered_serial(number: Int) -> onu.Serial { onu.Serial.parse("HWTC{number.hex(8)}") }

test "a request that runs out of CPU time while it attaches leaves no serial locked" {
  sim.allow_panics(1)
  order_count = 1000
  limits = tasks.Limits { cpu: :total(1us * each(1..10)) }
  tasks.limit_waits(1h, () => onu.watch(desk => {
    expect tasks.isolated(
      limits,
      () => for n in 0..order_count { desk.attach(numbered_serial(n), slow_steps(["vlan"]), note) },
    ) fails tasks.StopReport { reason: :cpu, .. }

    accepted =
      List.filled_by(order_count, numbered_serial).filter(one => desk.report(one) is not none)
    for serial in accepted { onu.plug_in(serial) }
    wait(1m)
    expect Journal.lines().count(line => line.ends_with("completed: vlan done")) == accepted.size
  }))
}

import onu { Playbook }
import sim
import ./helpers { Journal, Lines, ann, bo, note, slow_steps, wait }

with onu, Journal = Lines.new()

test "a step that panics ends its own playbook, and no other" {
  sim.allow_panics(1)
  waits_first = each(true, false)
  onu.watch(desk => {
    var playbook = Playbook.new()
    playbook.add("vlan", _ => {
      if waits_first { wait(1s) }
      panic("a bug")
    })

    playbook.add("billing", _ => Journal.add("billed"))
    desk.attach(ann(), playbook, note)
    desk.attach(bo(), slow_steps(["vlan"]), note)
    onu.plug_in(bo())
    onu.plug_in(ann())
  })

  expect Journal.lines() == [
    "start vlan",
    "HWTC0000000A crashed: vlan interrupted, billing canceled",
    "end vlan",
    "ALCL0000000B completed: vlan done",
  ]
}

test "a step that ignores its cancel is stopped, and is still recorded as interrupted" {
  onu.watch(desk => {
    var playbook = Playbook.new()
    playbook.add("vlan", _ => loop { wait(1s) })
    desk.attach(ann(), playbook, note)
    onu.plug_in(ann())
    wait(5s)
    desk.attach(bo(), slow_steps(["vlan"]), note)
    onu.unplug(ann())
    wait(1m)
    onu.plug_in(bo())
  })

  expect Journal.lines() == [
    "HWTC0000000A deregistered: vlan interrupted",
    "start vlan",
    "end vlan",
    "ALCL0000000B completed: vlan done",
  ]
}

test "a panic in on_end leaves the watch running" {
  sim.allow_panics(1)
  onu.watch(desk => {
    desk.attach(ann(), Playbook.new(), _ => panic("a bug"))
    wait(1s)
    desk.attach(ann(), slow_steps(["vlan"]), note)
    onu.plug_in(ann())
  })

  expect Journal.lines() == ["start vlan", "end vlan", "HWTC0000000A completed: vlan done"]
}

test "a playbook that's killed between steps, as at a memory limit, still reports" {
  simulate(replay: "task_panic(Units.start_step, 2)", () => onu.watch(desk => {
    desk.attach(ann(), slow_steps(["vlan", "billing"]), note)
    onu.plug_in(ann())
  }))

  expect Journal.lines()
    == ["start vlan", "end vlan", "HWTC0000000A crashed: vlan done, billing canceled"]
}

// A cancel looks the same to a playbook's run whether a step or the watch's caller is behind it.
// The first has to end just that playbook, and the second all of them, in any order of tasks.

import onu { Playbook }
import runs
import sim
import tasks
import ./helpers { Journal, Lines, ann, bo, cy, note, reports, slow_steps, wait }

with onu, Journal = Lines.new()

type Stopper = the_step | its_task | its_watchdog | its_siblings
type Sequel = returns | waits | gives_up | cleans_up

fn stop_own_run(stopper: Stopper) {
  run = runs.current() else panic("a step is part of a run")
  match stopper {
    :the_step => run.stop()
    :its_task => _ = tasks.all(() => wait(forever), () => run.stop())
    :its_watchdog => {
      _ = runs.start(() => {
        wait(1s)
        run.stop()
      })

      wait(forever)
    }
    :its_siblings => tasks.cancel_siblings()
  }
}

fn go_on(sequel: Sequel) {
  match sequel {
    :returns => {}
    :waits => wait(1h)
    :gives_up => runs.sleep(1h)
    :cleans_up => as_cleanup(() => wait(1h))
  }
}

test "however a step stops its run, that playbook is withdrawn and the others go on" (
  stopper: Stopper,
  sequel: Sequel,
  is_last_step: Bool,
  is_taking_orders: Bool,
) {
  simulate(only: [], () => onu.watch(max_open: 2, desk => {
    var playbook = Playbook.new()
    playbook.add("vlan", _ => {
      stop_own_run(stopper)
      go_on(sequel)
    })

    if not is_last_step { playbook.add("billing", _ => Journal.add("billed")) }
    desk.attach(ann(), playbook, report => {
      note(report)
      expect desk.attach(cy(), slow_steps(["vlan"]), note) succeeds
    })

    desk.attach(bo(), slow_steps(["vlan", "billing"]), note)
    for serial in [bo(), cy(), ann()] { onu.plug_in(serial) }
    if is_taking_orders { wait(1h) }
  }))

  expect reports().sorted() == [
    "ALCL0000000B completed: vlan done, billing done",
    "HWTC0000000A withdrawn: vlan interrupted{if is_last_step { "" } else { ", billing canceled" }}",
    "ZTEG0000000C completed: vlan done",
  ]
  expect not Journal.lines().has("billed")
}

test "a step that ignores the stop of its run doesn't make it a crash" {
  stopper = each(Stopper.all)
  onu.watch(desk => {
    var playbook = Playbook.new()
    playbook.add("vlan", _ => {
      stop_own_run(stopper)
      loop { wait(1s) }
    })

    desk.attach(ann(), playbook, note)
    onu.plug_in(ann())
  })

  expect Journal.lines() == ["HWTC0000000A withdrawn: vlan interrupted"]
}

test "a step that stops every run withdraws the open playbooks, and the watch goes on" {
  onu.watch(desk => {
    var playbook = Playbook.new()
    playbook.add("vlan", _ => runs.stop_all())
    desk.attach(ann(), playbook, note)
    desk.attach(bo(), slow_steps(["vlan"]), note)
    onu.plug_in(ann())
    wait(1m)
    expect Journal.lines().sorted()
      == ["ALCL0000000B withdrawn: vlan canceled", "HWTC0000000A withdrawn: vlan interrupted"]
    expect desk.attach(cy(), Playbook.new(), note) succeeds
  })
}

test "a cancel of the watch is never taken for a step's, and no on_end can attach after it" (
  sequel: Sequel,
  is_deadline: Bool,
  is_taking_orders: Bool,
) {
  simulate(
    only: [],
    () => tasks.limit_waits(
      if is_deadline { 1m } else { forever },
      () => tasks.cancel_when(
        () => onu.watch(desk => {
          var playbook = Playbook.new()
          playbook.add("vlan", _ => {
            wait(forever)
            go_on(sequel)
          })

          for serial in [ann(), bo()] {
            desk.attach(serial, playbook, report => {
              note(report)
              expect desk.attach(cy(), Playbook.new(), note) fails :watch_ended
            })
          }

          onu.plug_in(ann())
          if is_taking_orders { wait(forever) }
        }),
        () => wait(2m),
      ),
    ),
  )

  expect Journal.lines().sorted()
    == ["ALCL0000000B watch_ended: vlan canceled", "HWTC0000000A watch_ended: vlan interrupted"]
}

test "a step that stops its own run withdraws its own playbook, and no other" {
  onu.watch(desk => {
    var playbook = Playbook.new()
    playbook.add("vlan", _ => if runs.current() is some(run) { run.stop() })
    playbook.add("billing", _ => Journal.add("billed"))
    desk.attach(ann(), playbook, note)
    desk.attach(bo(), slow_steps(["vlan", "billing"]), note)
    onu.plug_in(ann())
    wait(1m)
    expect Journal.lines() == ["HWTC0000000A withdrawn: vlan interrupted, billing canceled"]

    onu.plug_in(bo())
    wait(1m)
    expect Journal.lines().last() == "ALCL0000000B completed: vlan done, billing done"
    expect desk.attach(cy(), slow_steps(["vlan", "billing"]), note) succeeds
    onu.plug_in(cy())
  })
}

import onu { Playbook }
import tasks
import ./helpers {
  Journal, Lines, ann, note, saved_report, slow_steps, slow_to_stop, wait, whole_order,
}

with onu, Journal = Lines.new()

test "a waiting playbook can be replaced" {
  onu.watch(desk => {
    expect not desk.withdraw(ann())
    desk.attach(ann(), slow_steps(["silver"]), note)
    expect desk.withdraw(ann())
    desk.attach(ann(), slow_steps(["gold"]), note)
    onu.plug_in(ann())
    wait(1m)
    expect not desk.withdraw(ann())
    expect desk.report(ann())?.outcome == :completed
  })

  expect Journal.lines() == [
    "HWTC0000000A withdrawn: silver canceled",
    "start gold",
    "end gold",
    "HWTC0000000A completed: gold done",
  ]
}

test "withdrawing interrupts the running step, and waits for it" {
  onu.watch(desk => {
    desk.attach(ann(), slow_steps(["vlan", "billing"]), note)
    onu.plug_in(ann())
    wait(5s)
    expect desk.withdraw(ann())
    expect Journal.lines() == [
      "start vlan",
      "abandon vlan",
      "HWTC0000000A withdrawn: vlan interrupted, billing canceled",
    ]
  })
}

test "a step can withdraw its own playbook" {
  onu.watch(desk => {
    var playbook = Playbook.new()
    playbook.add("check order", serial => { expect desk.withdraw(serial) })
    playbook.add("billing", _ => Journal.add("billed"))
    desk.attach(ann(), playbook, note)
    onu.plug_in(ann())
  })

  expect Journal.lines() == ["HWTC0000000A withdrawn: check order interrupted, billing canceled"]
}

test "withdrawing a playbook that has just ended waits for its step, so another can be attached" {
  ending = each("deregistered", "terminal_lost", "withdrawn")
  onu.watch(desk => {
    desk.attach(ann(), slow_to_stop(["silver"], 2s), note)
    onu.plug_in(ann())
    wait(5s)
    match ending {
      "deregistered" => onu.unplug(ann())
      "terminal_lost" => onu.drop_connection()

      // This caller runs out of time before the step has returned.
      else => expect tasks.limit_waits(1s, () => desk.withdraw(ann()))
    }

    expect Journal.lines().is_empty()
    expect not desk.withdraw(ann())
    desk.attach(ann(), slow_steps(["gold"]), note)
    onu.plug_in(ann())
  })

  expect Journal.lines() == [
    "undo silver",
    "HWTC0000000A {ending}: silver interrupted",
    "start gold",
    "end gold",
    "HWTC0000000A completed: gold done",
  ]
}

test "a playbook with no steps, which ends as it's attached, can be replaced at once" {
  onu.watch(desk => {
    desk.attach(ann(), Playbook.new(), note)
    expect not desk.withdraw(ann())
    desk.attach(ann(), slow_steps(["gold"]), note)
    onu.plug_in(ann())
  })

  expect Journal.lines()
    == ["HWTC0000000A completed: ", "start gold", "end gold", "HWTC0000000A completed: gold done"]
}

test "of two operators who withdraw at once, one stops the playbook, and both wait for its step" {
  simulate(only: [], () => onu.watch(desk => {
    desk.attach(ann(), slow_to_stop(["silver"], 2s), note)
    onu.plug_in(ann())
    wait(5s)
    answers = tasks.map_index(2, _ => {
      has_stopped_it = desk.withdraw(ann())
      expect Journal.lines().has("undo silver")
      has_stopped_it
    })

    expect answers.sorted() == [false, true]
  }))
}

test "an interrupted step that withdraws its own playbook waits for itself only in a cleanup" {
  is_in_cleanup = each(true, false)
  onu.watch(desk => {
    var playbook = Playbook.new()
    playbook.add("vlan", serial => {
      wait(forever)
      began = Clock.monotonic()
      if is_in_cleanup {
        expect not as_cleanup(() => desk.withdraw(serial))
      } else {
        expect not desk.withdraw(serial)
      }

      Journal.add("waited {(Clock.monotonic() - began + 500ms).seconds()} s")
    })

    desk.attach(ann(), playbook, note)
    onu.plug_in(ann())
    wait(5s)
    onu.unplug(ann())
  })

  expect Journal.lines() == [
    "waited {if is_in_cleanup { 5 } else { 0 }} s",
    "HWTC0000000A deregistered: vlan interrupted",
  ]
}

test "with storage, withdrawing stops the playbook at once, and returns once that's saved" {
  onu.watch_with_storage(desk => {
    desk.attach(ann(), slow_steps(["vlan", "billing"]), note)
    onu.plug_in(ann())
    wait(5s)
    onu.Shelf.set_health(:failing)
    withdrawn = "HWTC0000000A withdrawn: vlan interrupted, billing canceled"
    _ = tasks.all(
      () => {
        // The second call follows one that ran out of time, and has to wait too.
        is_second_call = each(true, false)
        if is_second_call { expect tasks.limit_waits(1s, () => desk.withdraw(ann())) }
        expect desk.withdraw(ann()) == not is_second_call
        expect saved_report(ann()) == withdrawn
      },
      () => {
        wait(100ms)
        expect Journal.lines() == ["start vlan", "abandon vlan", withdrawn]
        wait(1h)
        onu.Shelf.set_health(:working)
      },
    )
  })
}

test "withdrawing waits for no save if there's no withdrawal to save" {
  onu.watch_with_storage(desk => {
    onu.Shelf.set_health(:failing)
    expect desk.attach(ann(), slow_steps(["vlan"]), note) fails :not_saved
    expect tasks.within(1s, () => desk.withdraw(ann())) is :whole(false)
    onu.Shelf.set_health(:working)
  })
}

test "withdraw returns once that's saved, though a new order runs out of time as the save ends" {
  simulate(only: [], () => onu.watch_with_storage(desk => {
    onu.Shelf.set_delay(50ms)
    desk.attach(ann(), slow_steps(["silver"]), note)
    _ = tasks.all(
      () => {
        expect tasks.within(1s, () => desk.withdraw(ann())) is :whole(true)
      },
      () => {
        wait(10ms)
        tasks.limit_waits(45ms, () => desk.attach(ann(), slow_steps(["gold"]), note)) catch _ {}
      },
    )

    onu.plug_in(ann())
  }))
}

test "a withdrawn order comes back as restarted if a canceled watch couldn't save it" {
  tasks.limit_waits(10s, () => onu.watch_with_storage(desk => {
    desk.attach(ann(), whole_order(), note)
    onu.Shelf.set_health(:failing)
    expect desk.withdraw(ann())
  }))

  expect Journal.lines()
    == ["HWTC0000000A withdrawn: vlan canceled, profile canceled, billing canceled"]
  onu.Shelf.set_health(:working)
  onu.watch_with_storage(desk => { expect desk.report(ann())?.outcome == :restarted })
}

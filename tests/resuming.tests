import onu { Desk, Playbook }
import tasks
import ./helpers {
  Journal, Lines, Trouble, ann, bo, listed, note, slow_steps, started, wait, watch_until_killed,
  whole_order,
}

with onu, Journal = Lines.new()

// Leaves Ann's unit in the middle of this step, 0 being the first.
fn run_until(desk: Desk, step: Int) {
  desk.attach(ann(), whole_order(), note)
  onu.plug_in(ann())
  wait(10s * step + 5s)
}

test "an order whose unit was unplugged goes on from the step that was interrupted" {
  onu.watch(desk => {
    run_until(desk, 1)
    onu.unplug(ann())
    wait(1s)
    expect listed(desk)
      == ["HWTC0000000A deregistered: vlan done, profile interrupted, billing canceled"]
    expect desk.resume(ann(), slow_steps(["vlan", "billing"]), note) fails :different_steps

    desk.resume(ann(), whole_order(), note)
    waiting = "HWTC0000000A unfinished: vlan done, profile pending, billing pending"
    expect listed(desk) == [waiting]
    expect desk.resume(ann(), whole_order(), note) fails :already_attached
    onu.drop_connection()
    expect listed(desk) == [waiting]
    onu.plug_in(ann())
  })

  expect started() == ["vlan", "profile", "profile", "billing"]
  expect Journal.lines().last() == "HWTC0000000A completed: vlan done, profile done, billing done"
}

test "in the same registration, an order goes on only if its interrupted step took effect" {
  onu.watch(desk => {
    run_until(desk, 1)
    onu.drop_connection()
    before = desk.report(ann())
    expect desk.resume(ann(), whole_order(), note) fails :already_ran("profile")
    expect desk.report(ann()) == before
    desk.resume(ann(), whole_order(), note, took_effect: true)
  })

  expect started() == ["vlan", "profile", "billing"]
  expect Journal.lines().last() == "HWTC0000000A completed: vlan done, profile done, billing done"
}

test "saying that a step took effect changes nothing if none was interrupted" {
  onu.watch(desk => {
    run_until(desk, 0)
    onu.send([onu.Event { serial: ann(), state: :registered }])
    wait(1m)
    onu.unplug(ann())
    wait(1s)
    desk.resume(ann(), whole_order(), note, took_effect: true)
    onu.plug_in(ann())
  })

  expect started() == ["vlan", "profile", "billing"]
}

test "with no step left, a resumed playbook completes at once, though its unit is gone" {
  onu.watch(desk => {
    run_until(desk, 2)
    onu.unplug(ann())
    wait(1s)
    desk.resume(ann(), whole_order(), note, took_effect: true)
    expect desk.report(ann())?.outcome == :completed
  })

  expect started() == ["vlan", "profile", "billing"]
  expect Journal.lines().last() == "HWTC0000000A completed: vlan done, profile done, billing done"
}

test "a loss stops a resumed playbook once one of its own steps has started" {
  onu.watch(desk => {
    run_until(desk, 0)
    onu.drop_connection()
    desk.resume(ann(), whole_order(), note, took_effect: true)
    wait(5s)
    onu.drop_connection()
  })

  expect Journal.lines().last()
    == "HWTC0000000A terminal_lost: vlan done, profile interrupted, billing canceled"
}

test "the reasons to refuse a resume come in their order" {
  tasks.limit_waits(1h, () => onu.watch(max_open: 1, desk => {
    run_until(desk, 1)
    expect desk.resume(ann(), Playbook.new(), note) fails :already_attached
    onu.drop_connection()
    expect desk.resume(bo(), slow_steps(["vlan", "vlan"]), note) fails :nothing_to_resume
    desk.attach(bo(), whole_order(), _ => {
      desk.resume(ann(), Playbook.new(), note) catch refusal { Journal.add("{refusal}") }
    })

    for names in [["vlan", "vlan", "billing"], ["profile", "vlan", "billing"]] {
      expect desk.resume(ann(), slow_steps(names), note) fails :different_steps
    }

    expect desk.resume(ann(), whole_order(), note) fails :already_ran("profile")
    expect desk.resume(ann(), whole_order(), note, took_effect: true) fails :too_many
  }))

  expect Journal.lines().last() == "the terminal is no longer being watched"
}

const billing_interrupted = "HWTC0000000A restarted: vlan done, profile done, billing interrupted"

test "an interrupted step still shows after any number of resumes and kills" {
  took_effect = each(true, false)
  watch_until_killed(desk => {
    run_until(desk, 2)
    onu.unplug(ann())
    wait(1s)
    desk.resume(ann(), whole_order(), note)
    waiting = "HWTC0000000A unfinished: vlan done, profile done, billing pending"
    expect listed(desk) == [waiting]
    onu.drop_connection()
    expect listed(desk) == [waiting]
  })

  watch_until_killed(desk => {
    expect listed(desk) == [billing_interrupted]
    desk.resume(ann(), whole_order(), note)
  })

  onu.watch_with_storage(desk => {
    expect listed(desk) == [billing_interrupted]
    desk.resume(ann(), whole_order(), note, took_effect)
    expect (desk.report(ann())?.outcome == :completed) == took_effect
    onu.plug_in(ann())
  })

  expect started()[..3] == ["vlan", "profile", "billing"]
  expect started()[3..] == if took_effect { [] } else { ["billing"] }
  expect Journal.lines().last() == "HWTC0000000A completed: vlan done, profile done, billing done"
}

test "a failed step shows as interrupted if the resumed playbook ends first, but not in a new one" {
  is_resumed = each(true, false)
  onu.watch(desk => {
    var failing = slow_steps(["vlan"])
    failing.add("profile", _ => fail Trouble {})
    failing.add("billing", _ => Journal.add("start billing"))
    desk.attach(ann(), failing, note)
    onu.plug_in(ann())
    wait(1m)
    onu.unplug(ann())
    desk.resume(ann(), whole_order(), note)
    for state in [onu.UnitState.registered, :deregistered] {
      onu.send([onu.Event { serial: ann(), state }])
    }

    wait(1s)
    expect Journal.lines().last()
      == "HWTC0000000A deregistered: vlan done, profile interrupted, billing canceled"
    if is_resumed {
      desk.resume(ann(), whole_order(), note, took_effect: true)
      onu.plug_in(ann())
    } else {
      desk.attach(ann(), whole_order(), note)
      expect desk.withdraw(ann())
    }
  })

  expect started() == if is_resumed { ["vlan", "billing"] } else { ["vlan"] }
  expect Journal.lines().last()
    == if is_resumed {
      "HWTC0000000A completed: vlan done, profile done, billing done"
    } else {
      "HWTC0000000A withdrawn: vlan canceled, profile canceled, billing canceled"
    }
}

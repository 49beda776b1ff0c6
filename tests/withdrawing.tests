import onu { Playbook }
import ./helpers { Journal, Lines, ann, note, slow_steps, wait }

with onu, Journal = Lines.new()

test "a waiting playbook can be replaced" {
  onu.watch(desk => {
    expect not desk.withdraw(ann())
    desk.attach(ann(), slow_steps(["silver"]), note)
    expect desk.withdraw(ann())
    desk.attach(ann(), slow_steps(["gold"]), note)
    onu.plug_in(ann())
    wait(1m)
    expect not desk.withdraw(ann())
    expect desk.report(ann())?.outcome == :completed
  })

  expect Journal.lines() == [
    "HWTC0000000A withdrawn: silver canceled",
    "start gold",
    "end gold",
    "HWTC0000000A completed: gold done",
  ]
}

test "withdrawing interrupts the running step, and waits for it" {
  onu.watch(desk => {
    desk.attach(ann(), slow_steps(["vlan", "billing"]), note)
    onu.plug_in(ann())
    wait(5s)
    expect desk.withdraw(ann())
    expect Journal.lines() == [
      "start vlan",
      "abandon vlan",
      "HWTC0000000A withdrawn: vlan interrupted, billing canceled",
    ]
  })
}

test "a step can withdraw its own playbook" {
  onu.watch(desk => {
    var playbook = Playbook.new()
    playbook.add("check order", serial => { expect desk.withdraw(serial) })
    playbook.add("billing", _ => Journal.add("billed"))
    desk.attach(ann(), playbook, note)
    onu.plug_in(ann())
  })

  expect Journal.lines() == ["HWTC0000000A withdrawn: check order interrupted, billing canceled"]
}

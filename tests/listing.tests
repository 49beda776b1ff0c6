import onu { Playbook }
import ./helpers { Journal, Lines, Trouble, ann, bo, cy, listed, note, slow_steps, wait }

with onu, Journal = Lines.new()

test "orders that are unfinished or stopped partway are listed, in order of serial" {
  onu.watch(desk => {
    expect desk.list().is_empty()
    var failing = Playbook.new()
    failing.add("vlan", _ => fail Trouble {})
    desk.attach(cy(), failing, note)
    for serial in [ann(), bo()] { desk.attach(serial, slow_steps(["vlan", "billing"]), note) }
    for serial in [ann(), cy()] { onu.plug_in(serial) }
    wait(15s)
    onu.unplug(ann())
    expect listed(desk) == [
      "ALCL0000000B unfinished: vlan pending, billing pending",
      "HWTC0000000A deregistered: vlan done, billing interrupted",
      `ZTEG0000000C failed("Trouble"): vlan failed`,
    ]

    onu.plug_in(bo())
  })
}

test "an order that has completed or was withdrawn isn't listed, nor a unit that has had none" {
  onu.watch(desk => {
    for serial in [ann(), bo()] { desk.attach(serial, slow_steps(["vlan"]), note) }
    for serial in [ann(), cy()] { onu.plug_in(serial) }
    expect desk.withdraw(bo())
    wait(1m)
    expect desk.list().is_empty()
  })
}

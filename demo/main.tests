// How an operator tests a playbook, with the package's fake terminal.

test "billing isn't told of a customer whose profile was rejected" with onu {
  Provisioning.send.answer_next(:accepted)
  Provisioning.send.answer_next(:rejected)
  order = Order { serial: "HWTC1A2B3C4D", vlan: 100, profile: "1G", address: "192.0.2.10" }
  serial = Serial.parse(order.serial)

  onu.watch(desk => {
    desk.attach(serial, playbook_for(order), report => {
      expect report.stopped_at() == onu.StepReport { name: "profile", status: :failed }
    })

    onu.plug_in(serial)
  })

  expect Provisioning.send.calls.map(call => call.args.command)
    == ["assign VLAN 100", "push profile 1G"]
}

test "the demo's second customer unplugs during their second step" {
  expect main() == 0
  expect Console.print.calls.last()?.args.t
    == "ALCL00C0FFEE deregistered: vlan done, profile interrupted, address canceled, billing canceled"
}

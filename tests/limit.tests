import onu { Event, Playbook }
import sim
import tasks
import ./helpers { Journal, Lines, Trouble, ann, bo, cy, note, reports, slow_steps, wait }

with onu, Journal = Lines.new()

test "a playbook over the limit is refused, until another gives its place back" {
  onu.watch(max_open: 2, desk => {
    playbook = slow_steps(["vlan", "billing"])
    desk.attach(ann(), playbook, _ => { expect desk.attach(cy(), playbook, note) succeeds })
    desk.attach(bo(), playbook, note)
    expect desk.attach(cy(), playbook, note) fails :too_many
    expect desk.report(cy()) is none
    expect desk.attach(ann(), playbook, note) fails :already_attached

    onu.plug_in(ann())
    wait(1m)
    expect desk.report(cy()) is not none
    expect desk.withdraw(bo())
    expect desk.attach(bo(), playbook, note) succeeds
    for serial in [bo(), cy()] { onu.plug_in(serial) }
  })

  expect reports().sorted() == [
    "ALCL0000000B completed: vlan done, billing done",
    "ALCL0000000B withdrawn: vlan canceled, billing canceled",
    "ZTEG0000000C completed: vlan done, billing done",
  ]
}

test "any other reason to refuse comes before the limit" {
  tasks.limit_waits(1h, () => onu.watch(max_open: 1, desk => {
    onu.plug_in(ann())
    desk.attach(ann(), slow_steps(["vlan"]), note)
    wait(1m)

    var playbook = Playbook.new()
    playbook.add("vlan", _ => {
      wait(forever)
      as_cleanup(() => wait(1s))
      desk.attach(cy(), Playbook.new(), note) catch refusal { Journal.add("{refusal}") }
    })

    desk.attach(bo(), playbook, _ => {})
    expect desk.attach(ann(), slow_steps(["vlan"]), note) fails :already_ran("vlan")
    expect desk.attach(cy(), slow_steps(["vlan", "vlan"]), note) fails :repeated_step("vlan")
    expect desk.attach(cy(), Playbook.new(), note) fails :too_many
    onu.plug_in(bo())
  }))

  expect Journal.lines().last() == "the terminal is no longer being watched"
}

type Ending = completed | failed | crashed | deregistered | missing | lost | withdrawn

test "however a playbook ends, it keeps its place until its step returns, and then gives it back" {
  ending = each(Ending.all)
  if ending == :crashed { sim.allow_panics(1) }
  onu.watch(max_open: 1, desk => {
    var playbook = Playbook.new()
    playbook.add("vlan", _ => {
      wait(10s)
      as_cleanup(() => wait(2s))
      expect desk.attach(bo(), Playbook.new(), note) fails :too_many
      if ending == :failed { fail Trouble {} }
      if ending == :crashed { panic("a bug") }
    })

    desk.attach(ann(), playbook, _ => {})
    onu.send([
      Event { serial: ann(), state: if ending == :missing { :registered } else { :operational } },
    ])
    wait(5s)
    match ending {
      :completed | :failed | :crashed => {}
      :deregistered => onu.unplug(ann())
      :missing => {
        onu.Line.queue([Event { serial: ann(), state: :deregistered }])
        onu.drop_connection()
      }
      :lost => onu.drop_connection()
      :withdrawn => expect desk.withdraw(ann())
    }

    wait(1m)
    expect desk.attach(bo(), slow_steps(["vlan"]), note) succeeds
    expect desk.attach(cy(), slow_steps(["vlan"]), note) fails :too_many
    onu.plug_in(bo())
  })
}

test "of three operators who want the last two places at once, just one is refused" {
  simulate(only: [], () => onu.watch(max_open: 2, desk => {
    serials = [ann(), bo(), cy()]
    are_accepted = tasks.map(serials, serial => {
      wait(0s)
      desk.attach(serial, slow_steps(["vlan"]), note) catch :too_many { return false }
      true
    })

    expect are_accepted.sorted() == [false, true, true]
    for serial in serials { onu.plug_in(serial) }
  }))

  expect Journal.lines().count(line => line.ends_with("completed: vlan done")) == 2
}

// Has 8,192 saved orders wait, on storage whose saves take 10 ms each. Then every unit comes up in
// one batch. Three steps of 10 s leave 5 s for all the saves, so they have to be shared.
// Then they're all forgotten at once, which has to share its saves too.

import onu { Desk }
import tasks
import ./support/rig {
  Batch, CuedTerminal, Notes, Rows, SlowStorage, Table, Tally, Wrong, first_serials, serial_of,
  slow_steps,
}

const unit_count = 8192
const time_allowed = 35s

fn take_orders(desk: Desk) {
  playbook = slow_steps(["vlan", "profile", "billing"])
  tasks.each_index(unit_count, number => desk.attach(serial_of(number), playbook, _ => {}))
  Notes.set_mark(Clock.monotonic())
  Notes.add("power on")
}

fn expect_all_completed(desk: Desk) {
  for serial in first_serials(unit_count) {
    if desk.report(serial)?.outcome != :completed { fail Wrong { what: "{serial} is incomplete" } }
  }
}

fn forget_all(desk: Desk) {
  tasks.each_index(unit_count, number => {
    serial = serial_of(number)
    if not desk.forget(serial) { fail Wrong { what: "{serial} wasn't forgotten" } }
  })
}

fn expect_all_forgotten(desk: Desk) {
  for serial in first_serials(unit_count) {
    if desk.report(serial) is not none { fail Wrong { what: "{serial} came back" } }
  }
}

fn main() -> u8 {
  all_up = Batch {
    serials: first_serials(unit_count),
    state: :operational,
    cue: "power on",
    times: 1,
  }

  with Notes = Tally.new(),
      Table = Rows.new(),
      onu.Terminal = CuedTerminal.new([all_up]),
      onu.Storage = SlowStorage { save_time: 10ms } {
    tasks.limit_waits(50s, () => onu.watch_with_storage(take_orders))
    took = Clock.monotonic() - (Notes.mark() else panic("the orders weren't taken in time"))
    onu.watch_with_storage(expect_all_completed)
    Console.print("{unit_count} completed in {took}")
    tasks.limit_waits(5s, () => onu.watch_with_storage(forget_all))
    onu.watch_with_storage(expect_all_forgotten)
    if took <= time_allowed { 0 } else { 1 }
  }
}

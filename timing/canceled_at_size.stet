// Cancels a watch that has 65,536 orders waiting, on storage whose saves take 100 ms each. Two are
// withdrawn just before, so the second withdrawal is in the watch's last save.

import onu { Desk, Outcome }
import tasks
import /test/support/rig {
  CuedTerminal, Notes, Rows, SlowStorage, Table, Tally, Wrong, first_serials, serial_of, slow_steps,
}

const order_count = 65_536
const time_allowed = 5s

fn take_orders(desk: Desk) {
  playbook = slow_steps(["vlan", "profile", "billing"])
  tasks.each_index(order_count, number => {
    desk.attach(serial_of(number), playbook, report => Notes.add("{report.serial}"))
  })

  _ = tasks.sleep(500ms)
  tasks.each_index(2, number => {
    _ = tasks.sleep(30ms * number)
    if number == 1 { Notes.set_mark(Clock.monotonic() + 50ms) }
    _ = desk.withdraw(serial_of(number))
  })
}

fn wait_for_cancel_time() {
  while tasks.sleep(1ms) is :woke {
    if Notes.mark() is some(at) and Clock.monotonic() >= at { return }
  }
}

fn count_wrong_outcomes(desk: Desk) -> Int {
  List.filled_by(order_count, number => number).count(number => {
    expected: Outcome = if number < 2 { :withdrawn } else { :watch_ended }
    desk.report(serial_of(number))?.outcome != expected
  })
}

fn main() {
  with Notes = Tally.new(),
      Table = Rows.new(),
      onu.Terminal = CuedTerminal.new([]),
      onu.Storage = SlowStorage { save_time: 100ms } {
    tasks.cancel_when(() => onu.watch_with_storage(take_orders), wait_for_cancel_time)
    took = Clock.monotonic() - (Notes.mark() else panic("the orders were taken"))
    Console.print("{order_count} canceled in {took}")
    onu.watch_with_storage(desk => if count_wrong_outcomes(desk) > 0 {
      fail Wrong { what: "{count_wrong_outcomes(desk)} orders weren't saved as they ended" }
    })

    if took > time_allowed { fail Wrong { what: "the watch was slow to return" } }
    if first_serials(order_count).any(serial => Notes.count("{serial}") != 1) {
      fail Wrong { what: "not every order reported once" }
    }
  }
}

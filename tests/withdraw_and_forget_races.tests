// The operator gets rid of an order, by `withdraw` and then `forget`. Whatever state the order is
// in, and whatever else happens to it, it gets no further. A later order is left alone.

import onu { Desk, Playbook, Report }
import sim
import tasks
import ./helpers { Tenths, ann, wait }

with onu, Witness = Sightings {}

// What an order's `on_end` does, unless it's the third to be called.
type Sequel = nothing | resume(took_effect: Bool) | resume_twice | attach

type Action =
  | attach(Sequel, patience: Tenths?)
  | resume(Sequel, took_effect: Bool)
  | plug_in
  | unplug
  | drop_connection
  | pause(Tenths)
  | set_failing(Bool)

type Actions = List<Action> where it.size <= 6

// Orders are numbered as their `attach` begins, and `unwanted` is how many there were when
// `withdraw` was called.
data Seen {
  orders: Int = 0,
  unwanted: Int = 0,
  has_returned: Bool = false,
  reports: Int = 0,
  withdrawals: Int = 0,
}

shared port Witness = Sightings { seen, new_order, note_withdraw, note_return, note_report }

type Sightings { so_far: Seen = Seen {} }

fn Sightings.seen(self) -> Seen { @so_far }

fn Sightings.new_order(edit self) -> Int {
  @so_far.orders += 1
  @so_far.orders
}

fn Sightings.note_withdraw(edit self) { @so_far.unwanted = @so_far.orders }

fn Sightings.note_return(edit self) { @so_far.has_returned = true }

fn Sightings.note_report(edit self, report: Report) {
  @so_far.reports += 1
  if report.outcome == :withdrawn { @so_far.withdrawals += 1 }
}

// A step's name has its order's number.
fn order_of(report: Report) -> Int {
  report.steps[0].name.cut(' ').0.to_int() else panic("it begins with a number")
}

// An order that's resumed once `withdraw` has returned is wanted after all.
fn playbook_of(order: Int) -> Playbook {
  is_wanted = Witness.seen().has_returned
  var playbook = Playbook.new()
  for name in ["vlan", "billing"] {
    playbook.add("{order} {name}", _ => {
      expect is_wanted or order > Witness.seen().unwanted
      wait(1s)
      as_cleanup(() => wait(1s))
    })
  }

  playbook
}

fn follow(desk: Desk, sequel: Sequel, report: Report) {
  expect report.outcome != :withdrawn or order_of(report) <= Witness.seen().unwanted
  Witness.note_report(report)
  if Witness.seen().reports > 2 { return }
  match sequel {
    :nothing => {}
    :resume(took_effect) => resume(desk, sequel, took_effect)
    :resume_twice => for _ in 0..2 { resume(desk, sequel, false) }
    :attach => attach(desk, :resume(false))
  }
}

fn attach(desk: Desk, sequel: Sequel) {
  desk.attach(
    ann(),
    playbook_of(Witness.new_order()),
    report => follow(desk, sequel, report),
  ) catch _ {}
}

fn resume(desk: Desk, sequel: Sequel, took_effect: Bool) {
  latest = desk.report(ann()) else return
  desk.resume(
    ann(),
    playbook_of(order_of(latest)),
    report => follow(desk, sequel, report),
    took_effect,
  ) catch _ {}
}

fn act(desk: Desk, action: Action) {
  match action {
    :attach(sequel, none) => attach(desk, sequel)
    :attach(sequel, some(tenths)) => tasks.limit_waits(100ms * tenths, () => attach(desk, sequel))
    :resume(sequel, took_effect) => resume(desk, sequel, took_effect)
    :plug_in => onu.plug_in(ann())
    :unplug => onu.unplug(ann())
    :drop_connection => onu.drop_connection()
    :pause(tenths) => wait(100ms * tenths)
    :set_failing(is_failing) => onu.Shelf.set_health(if is_failing { :failing } else { :working })
  }
}

// Returns what `withdraw` did.
fn get_rid_of_order(desk: Desk) -> Bool {
  Witness.note_withdraw()
  has_stopped_it = desk.withdraw(ann())
  Witness.note_return()
  is_last_order = Witness.seen().orders == Witness.seen().unwanted
  tasks.limit_waits(0s, () => { _ = desk.forget(ann()) })
  if is_last_order { expect desk.report(ann()) is none }
  has_stopped_it
}

fn race(desk: Desk, actions: [Action], delay: Tenths) {
  (has_stopped_it, _) = tasks.all(
    () => {
      wait(100ms * delay)
      get_rid_of_order(desk)
    },
    () => {
      for action in actions { act(desk, action) }
      wait(10s)
      onu.Shelf.set_health(:working)
    },
  )

  onu.plug_in(ann())
  wait(1m)
  expect Witness.seen().withdrawals == if has_stopped_it { 1 } else { 0 }
}

test "an order that's withdrawn and forgotten starts no step, and withdraw says if it stopped one" (
  sequel: Sequel,
  actions: Actions,
  delay: Tenths,
  has_storage: Bool,
) {
  onu.Shelf.set_delay(500ms)
  opening: List<Action> = [:plug_in, :attach(sequel, none), :pause(8), :unplug, :plug_in]
  simulate(only: [], () => if has_storage {
    onu.watch_with_storage(desk => race(desk, opening + actions, delay))
  } else {
    onu.watch(desk => race(desk, opening + actions, delay))
  })
}

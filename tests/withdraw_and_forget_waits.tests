// Whatever else is done to its serial meanwhile, a call waits for its own save and no longer. The
// storage says when that was made.

import onu { Desk, Record }
import sim
import tasks
import /core/snapshot { Snapshot }
import ./helpers { Journal, Lines, Tenths, ann, slow_steps, wait }

with onu, Journal = Lines.new(), Witness = Sightings {}

type Call = withdraw | forget

type Action =
  | attach(patience: Tenths)
  | call(Call, patience: Tenths)
  | pause(Tenths)
  | unplug
  | set_failing(Bool)

type Actions = List<Action> where it.size <= 6

// Has the first time that each call could return. Accepting a new order ends both waits.
shared port Witness = Sightings { release, released_at }

type Sightings { times: Map<Call, MonotonicTime> = Map() }

fn Sightings.release(edit self, call: Call, now: MonotonicTime) {
  _ = @times.get_or_insert(call, now)
}

fn Sightings.released_at(self, call: Call) -> MonotonicTime? { @times.get(call) }

fn release(calls: [Call]) {
  for call in calls { Witness.release(call, Clock.monotonic()) }
}

type Watched {}

Watched is onu.Storage {
  fn load(self) -> onu.Storage.load { onu.Storage.load() }

  fn save(self, records: [Record]) -> onu.Storage.save {
    answer = onu.Storage.save(records)
    (_, saved) = Snapshot.from_record(records[0]) else panic("the package wrote it")
    if answer is :saved and saved.latest is none { release(Call.all) }
    if answer is :saved and saved.latest?.outcome == :withdrawn { release([:withdraw]) }
    answer
  }
}

fn make(desk: Desk, call: Call) -> Bool {
  if call == :withdraw { desk.withdraw(ann()) } else { desk.forget(ann()) }
}

fn act(desk: Desk, action: Action) {
  match action {
    :attach(tenths) => {
      tasks.limit_waits(
        100ms * tenths,
        () => desk.attach(ann(), slow_steps(["gold"]), _ => {}),
      ) catch _ {
        return
      }

      release(Call.all)
    }
    :call(call, tenths) => _ = tasks.limit_waits(100ms * tenths, () => make(desk, call))
    :pause(tenths) => wait(100ms * tenths)
    :unplug => onu.unplug(ann())
    :set_failing(is_failing) => onu.Shelf.set_health(if is_failing { :failing } else { :working })
  }
}

fn race(desk: Desk, call: Call, actions: [Action]) {
  desk.attach(ann(), slow_steps(["silver"]), _ => {})
  onu.plug_in(ann())
  wait(1s)
  if call == :forget { expect desk.withdraw(ann()) }
  onu.Shelf.set_delay(1s)
  _ = tasks.all(
    () => {
      expect tasks.limit_waits(1h, () => make(desk, call))
      released_at = Witness.released_at(call) else panic("it returned before its save")
      expect Clock.monotonic() - released_at < 50ms
    },
    () => {
      wait(100ms)
      for action in actions { act(desk, action) }
      wait(1m)
      onu.Shelf.set_health(:working)
    },
  )

  _ = desk.withdraw(ann())
}

test "withdraw and forget return as soon as their own save is made" (call: Call, actions: Actions) {
  sim.set_max_delay(5ms)
  with onu.Storage = Watched {} {
    simulate(only: [], () => onu.watch_with_storage(desk => race(desk, call, actions)))
  }
}

// A fake line terminal and fake storage for your own tests. Say `with onu` after a test's title to
// get them.

import sim
import tasks

with Line = Fiber.new(), Terminal = FakeTerminal {}
with Shelf = Drawer.new(), Storage = replaceable(FakeStorage {})

// Registers the unit and makes it operational. Call this, `unplug`, `send` and `drop_connection`
// inside `watch`. Each returns once the watch has heard.
pub fn plug_in(serial: Serial) {
  send([Event { serial, state: :registered }, Event { serial, state: :operational }])
}

pub fn unplug(serial: Serial) { send([Event { serial, state: :deregistered }]) }

// Has the terminal report these events in one batch.
pub fn send(events: [Event]) {
  Line.queue(events)
  wait_until_heard()
}

// Loses the events that are queued. The watch connects again, and is told each unit's state,
// and then that those are complete. So a unit whose deregistration was queued leaves in the gap.
pub fn drop_connection() {
  Line.drop()
  wait_until_heard()
}

fn wait_until_heard() { _ = Line.changed().wait_until(() => Line.is_heard()) }

// `Line.queue(events)` doesn't wait, so it can also set the scene before a watch begins.
pub shared port Line = Fiber { queue, drop, changed, is_heard, start_over, ask, hang_up, end_call }

// - `opening` is what's left of the answers that follow a call from scratch.
// - `is_listening` says that the watch has taken in its last answer, and is waiting for another.
pub type Fiber {
  changed_key: tasks.Notify,
  registered: Map<Serial, UnitState> = Map(),
  opening: List<Terminal.next_events> = [],
  queued: List<Event> = [],
  is_dropped: Bool = false,
  is_listening: Bool = false,
}

pub fn Fiber.new() -> Fiber { Fiber { changed_key: tasks.Notify.new() } }

fn Fiber.queue(edit self, events: [Event]) {
  for event in events {
    if event.state == :deregistered {
      _ = @registered.swap_remove(event.serial)
    } else {
      @registered[event.serial] = event.state
    }
  }

  @queued.extend(events)
  @changed_key.wake_all()
}

fn Fiber.drop(edit self) {
  @is_dropped = true
  @changed_key.wake_all()
}

fn Fiber.end_call(edit self) { @is_listening = false }

fn Fiber.hang_up(edit self) {
  @is_listening = false
  @opening = []
  @queued = []
}

// Has the next answers give each unit's present state, and say that those are complete. A unit with
// events queued needs only those.
fn Fiber.start_over(edit self) {
  mentioned = Set.of(@queued.map(event => event.serial))
  present = @registered.map((serial, state) => Event { serial, state })
  states = present.filter(event => not mentioned.has(event.serial)) + replace(edit @queued, [])
  @opening = if states.is_empty() { [:complete] } else { [:events(states), :complete] }
}

fn Fiber.changed(self) -> tasks.Notify { @changed_key }

fn Fiber.is_heard(self) -> Bool { @is_listening and not @is_dropped and @queued.is_empty() }

// Returns the next answer for the watch, if there is one yet.
fn Fiber.ask(edit self) -> Terminal.next_events? {
  if @is_dropped {
    @is_dropped = false
    @hang_up()
    return :lost
  }

  if not @opening.is_empty() {
    @is_listening = false
    return @opening.remove(0)
  }

  if not @queued.is_empty() {
    @is_listening = false
    return :events(replace(edit @queued, []))
  }

  if not @is_listening { @changed_key.wake_all() }
  @is_listening = true
  none
}

// A watch that's killed while it waits for an answer is no longer listening.
unique type Call {} cleanup Line.end_call()

pub type FakeTerminal {}

pub FakeTerminal is Terminal {
  fn next_events(self, from_scratch: Bool) -> Terminal.next_events {
    _call = Call {}
    if from_scratch { Line.start_over() }
    :ok(answer) = Line.changed().wait_for_item(() => Line.ask()) else {
      Line.hang_up()
      return :canceled
    }

    answer
  }
}

// What the fake storage holds, and how it behaves. It lasts from one watch to the next.
pub shared port Shelf = Drawer { records, put, clear, set_delay, delay, set_health, health }

// A save answers `failed` in both of the last two states, but in the last it's written anyway.
pub type Health = working | unreadable | failing | seeming_to_fail

pub type Drawer {
  contents_by_key: Map<Text, List<u8>> = Map(),
  save_time: Duration = 0s,
  state: Health = :working,
}

pub fn Drawer.new() -> Drawer { Drawer {} }

fn Drawer.records(self) -> List<Record> {
  @contents_by_key.map((key, contents) => Record { key, contents })
}

fn Drawer.put(edit self, records: [Record]) {
  for record in records { @contents_by_key[record.key] = record.contents }
}

fn Drawer.clear(edit self) { @contents_by_key = Map() }

// Has each save take this long. It's written, or fails, at the end of that time.
fn Drawer.set_delay(edit self, save_time: Duration) { @save_time = save_time }

fn Drawer.delay(self) -> Duration { @save_time }

fn Drawer.set_health(edit self, state: Health) { @state = state }

fn Drawer.health(self) -> Health { @state }

// Inside `simulate`, any call may also fail, and a save may do so before or after it's written.
pub type FakeStorage {}

pub FakeStorage is Storage {
  fn load(self) -> Storage.load {
    if Shelf.health() == :unreadable or sim.should_fail("onu.load") { return :failed }
    :loaded(Shelf.records())
  }

  fn save(self, records: [Record]) -> Storage.save {
    if Shelf.delay() > 0s and tasks.sleep(Shelf.delay()) is not :woke { return :canceled }
    if Shelf.health() == :failing or sim.should_fail("onu.save") { return :failed }
    Shelf.put(records)
    if Shelf.health() == :seeming_to_fail or sim.should_fail("onu.saved") { return :failed }
    :saved
  }
}

// Operators' own tests are only as good as the fake, so it has to keep the port's promises.

import onu { Event, UnitState }
import tasks
import ./helpers { Journal, Lines, ann, bo, note, slow_steps, wait, watch_until_killed }

with onu, Journal = Lines.new()

// Returns the events of the terminal's next answer, which are none if it has nothing to say.
fn next_batch(from_scratch: Bool = false) -> List<Event> {
  answer = tasks.limit_waits(1s, () => onu.Terminal.next_events(from_scratch))
  expect answer is not :lost
  if answer is :events(events) { events } else { [] }
}

test "the fake terminal gives queued events in one batch, in order, and only once" {
  first = Event { serial: ann(), state: :operational }
  second = Event { serial: bo(), state: :registered }
  third = Event { serial: ann(), state: :deregistered }
  onu.Line.queue([first, second])
  onu.Line.queue([third])
  expect next_batch() == [first, second, third]
  expect next_batch().is_empty()
}

test "after a drop, the fake terminal gives just the present state of each registered unit" (
  anns: List<UnitState>,
  bos: List<UnitState>,
  is_heard_first: Bool,
) {
  var present = List<Event>()
  for (serial, states) in [(bo(), bos), (ann(), anns)] {
    onu.Line.queue(states.map(state => Event { serial, state }))
    if states.last() is some(state) and state != :deregistered {
      present.push(Event { serial, state })
    }
  }

  if is_heard_first { _ = next_batch() }
  onu.Line.drop()
  expect onu.Terminal.next_events(from_scratch: false) is :lost
  expect next_batch(from_scratch: true).sorted_by(event => event.serial) == present
  if not present.is_empty() {
    expect onu.Terminal.next_events(from_scratch: false) is :complete
  }

  expect onu.Terminal.next_events.calls.last()?.result is some(:complete)
}

test "a unit that's only registered is reported again when the watch reconnects" {
  registered = Event { serial: ann(), state: :registered }
  onu.watch(_ => {
    onu.send([registered])
    onu.drop_connection()
  })

  expect onu.Terminal.next_events.calls.filter_map(call => call.result).first_items(5)
    == [:events([registered]), :complete, :lost, :events([registered]), :complete]
}

test "an event that comes after the states isn't taken for one of them" {
  up = Event { serial: ann(), state: :operational }
  later = Event { serial: bo(), state: :operational }
  onu.Line.queue([up])
  expect next_batch(from_scratch: true) == [up]
  onu.Line.queue([later])
  expect onu.Terminal.next_events(from_scratch: false) is :complete
  expect next_batch() == [later]
}

test "plugging in registers a unit and then makes it operational" {
  onu.watch(_ => onu.plug_in(ann()))
  expect onu.Terminal.next_events.calls[0].result is some(:events(events))
    and events.map(event => event.state) == [:registered, :operational]
}

test "a second watch, as after a restart, is told of the units that are already up" {
  onu.watch(_ => onu.plug_in(ann()))
  tasks.limit_waits(1h, () => onu.watch(desk => desk.attach(ann(), slow_steps(["vlan"]), note)))
  expect Journal.lines() == ["start vlan", "end vlan", "HWTC0000000A completed: vlan done"]
}

test "a second watch is told of a unit that came up just as the first one ended" {
  onu.watch(_ => {
    wait(1s)
    onu.Line.queue([Event { serial: ann(), state: :operational }])
    wait(0s)
  })

  tasks.limit_waits(1h, () => onu.watch(desk => desk.attach(ann(), slow_steps(["vlan"]), note)))
  expect Journal.lines().last() == "HWTC0000000A completed: vlan done"
}

// Takes a second to pass each answer on.
type SlowRelay {}

SlowRelay is onu.Terminal {
  fn next_events(self, from_scratch: Bool) -> onu.Terminal.next_events {
    answer = onu.Terminal.next_events(from_scratch)
    wait(1s)
    answer
  }
}

test "sending returns only once the watch has heard, even if the answer is on its way already" {
  with onu.Terminal = SlowRelay {} {
    onu.watch(desk => {
      desk.attach(ann(), slow_steps(["vlan"]), note)
      onu.send([Event { serial: ann(), state: :registered }])
      onu.Line.queue([Event { serial: ann(), state: :deregistered }])
      wait(500ms)
      onu.send([])
      expect desk.report(ann())?.outcome == :deregistered
    })
  }
}

test "after a kill, sending returns only once the new watch has heard the states" {
  watch_until_killed(_ => onu.plug_in(ann()))
  onu.watch(_ => {
    onu.send([])
    answers = onu.Terminal.next_events.calls.filter_map(call => call.result)
    expect answers.count(answer => answer is :complete) == 2
  })
}

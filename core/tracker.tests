test "a unit that never had a playbook takes no room once it has left" {
  serial = Serial.parse("HWTC00000001")
  var tracker = Tracker.new()
  tracker.hear([Event { serial, state: :operational }])
  expect tracker.entries.size == 1
  tracker.hear([Event { serial, state: :deregistered }])
  expect tracker.entries.is_empty()
}

test "a unit that never had a playbook takes no room once it's found missing" {
  var tracker = Tracker.new()
  tracker.hear([Event { serial: Serial.parse("HWTC00000001"), state: :operational }])
  tracker.lose_sight()
  expect tracker.entries.size == 1
  tracker.regain_sight()
  expect tracker.entries.is_empty()
}

test "a unit whose order was forgotten keeps the key that a task may still wait on" {
  serial = Serial.parse("HWTC00000001")
  var tracker = Tracker.new()
  tracker.attach(serial, [], :afresh, tracker.new_ticket())
  key = tracker.changed_key(serial)
  _ = tracker.detach(serial)
  expect tracker.forget(serial)
  tracker.hear([Event { serial, state: :deregistered }])
  tracker.regain_sight()
  expect tracker.changed_key(serial) == key
}

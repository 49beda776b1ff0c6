test "a unit that never had a playbook takes no room once it has left" {
  serial = Serial.parse("HWTC00000001")
  var tracker = Tracker.new()
  tracker.hear([Event { serial, state: :operational }])
  expect tracker.entries.size == 1
  tracker.hear([Event { serial, state: :deregistered }])
  expect tracker.entries.is_empty()
}

// The laws about storage would also hold if no order were ever accepted, so this shows that one is.
test "in the laws' world, a step runs once its order and its start are saved" {
  serial = Serial.parse("HWTC0000000A")
  empty = Snapshot.new(Set(), none)
  life: List<SavedCall> = [
    :begin_save_of_order(["billing"], :afresh),
    :end_save(true),
    :on_unit(:attach(["billing"], :afresh)),
    :on_unit(:come_up),
    :begin_save,
    :end_save(true),
    :on_unit(:start_step),
  ]
  expect starts_across_restarts(serial, empty, life[..5] + life[6..], "billing") == 0
  expect starts_across_restarts(serial, empty, life, "billing") == 1
  expect starts_across_restarts(serial, empty, life + [:restart] + life, "billing") == 1
}

// The law about forgetting would also hold if `forget` waited forever.
test "in the laws' world, forgetting is done with once a save has worked" {
  serial = Serial.parse("HWTC0000000A")
  var world = World.new(serial, Snapshot.new(Set(), Progress.new(["billing"])))
  calls: List<SavedCall> = [:on_unit(:forget), :begin_save, :write, :end_save(false), :begin_save]
  for call in calls {
    _ = world.apply(call)
    expect world.ledger.unsaved_forgettings.has(serial)
  }

  _ = world.apply(:end_save(true))
  expect world.ledger.unsaved_forgettings.is_empty()
}

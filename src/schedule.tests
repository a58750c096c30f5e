import ./samples { motor_of, note_at }

test "a motor is free again on the tick that its note ends" {
  var schedule = Schedule([motor_of(200, high: 50)])
  schedule.play(0, note_at(0, 1000))
  expect not schedule.players[0].can_take(Note { ..note_at(0, 2000), start: 47_999 })
  expect schedule.players[0].can_take(note_at(1000, 2000, pitch: 50))
  expect not schedule.players[0].can_take(note_at(1000, 2000, pitch: 51))
}

test "a head turns as a note begins only if that saves a reversal" {
  // Each note takes 105 steps.
  (travel, turns, position) = each((210, false, 210), (209, true, 0), (100, false, 10))
  var schedule = Schedule([motor_of(travel)])
  schedule.play(0, note_at(0, 950))
  schedule.play(0, note_at(950, 1900))
  expect schedule.cues.map(cue => cue.turns) == [false, turns]
  expect schedule.players[0].head.position == position
}

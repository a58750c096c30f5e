import ./samples { motor_of, note_at }

test "a chord with too many notes keeps the longest, and then the highest" {
  chord = [note_at(0, 100, pitch: 50), note_at(0, 100, pitch: 55), note_at(0, 900)]
  planned = plan([motor_of(200), motor_of(200)], chord)
  expect planned.schedule.cues.map(cue => cue.note) == [chord[2], chord[1]]
  expect planned.left_out == [chord[0]]
}

test "a note that no motor reaches is left out" {
  expect plan([motor_of(200, high: 44)], [note_at(0, 100)]).left_out == [note_at(0, 100)]
}

test "notes may come in any order" {
  planned = plan([motor_of(200)], [note_at(100, 200), note_at(0, 100)])
  expect planned.schedule.cues.map(cue => cue.note) == [note_at(0, 100), note_at(100, 200)]
}

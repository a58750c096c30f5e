import ./notation
import ./samples { motor_of, note_at, steps_of }
import ./shelf

test "a chord with too many notes keeps the longest, and then the highest" {
  chord = [note_at(0, 100, pitch: 50), note_at(0, 100, pitch: 55), note_at(0, 900)]
  planned = plan([motor_of(200), motor_of(200)], chord)
  expect planned.schedule.cues.map(cue => cue.note) == [chord[2], chord[1]]
  expect planned.left_out == [chord[0]]
}

test "a note that no motor reaches is left out" {
  expect plan([motor_of(200, high: 44)], [note_at(0, 100)]).left_out == [note_at(0, 100)]
}

test "notes may come in any order" {
  planned = plan([motor_of(200)], [note_at(100, 200), note_at(0, 100)])
  expect planned.schedule.cues.map(cue => cue.note) == [note_at(0, 100), note_at(100, 200)]
}

test "a chord's notes don't take the motors that the rest of it needs" {
  chord = each("a: A1+C#3+B3:6", "a: C#3:8\nb: G#1:6\nc: E1+F1:3\nd: B2+B4:2\ne: G#1+G3")
  (motors, notes) = (shelf.parse(shelf.standard), notation.parse(chord).notes)
  planned = plan(motors, notes)
  expect planned.left_out == []
  for step in steps_of(motors, planned.schedule.cues) {
    expect step.cue.purpose is :seek or not step.reversed
  }
}

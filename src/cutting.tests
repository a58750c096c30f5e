import ./passages { Passage }
import ./planner { Cut }
import ./samples { motor_of, naming, note_at, ranked }

// The motor that the last note gets. The motors' ranges are such that the others take them in
// order.
fn taken(travels: [Int], held: [Note], note: Note) -> Size? {
  motors = List.filled_by(travels.size, at => motor_of(travels[at], high: 45 + at))
  notes = List.filled_by(held.size, at => Note { ..held[at], pitch: 45 + at })
  planner.plan(motors, notes + [note]).schedule.cues.first_where(cue => cue.note == note)?.motor
}

// These take 55 and 11 steps. By then, the heads have taken 110 and 117.
const long_note = note_at(1000, 1500)
const short_note = note_at(1000, 1100)

test "a note takes the lowest part's motor, however badly it fits" {
  held = [ranked(1, note_at(0, 2000)), ranked(2, note_at(0, 3000))]
  expect taken([900, 10], held, long_note) == 1
  expect taken([900, 10], held, ranked(1, long_note)) == 1
  expect taken([900, 10], held, ranked(2, long_note)) is none
}

test "within a rank, a long note cuts where the head would fit it best, and a short one doesn't" {
  held = [ranked(1, note_at(0, 2000)), ranked(1, note_at(0, 3000))]
  expect taken([164, 172], held, long_note) == 1
  expect taken([165, 172], held, long_note) == 0
  expect taken([50, 171], held, long_note) == 1
  expect taken([5, 900], held, short_note) == 0
}

test "on equal ranks and fits, the note that would end soonest is cut, and then the first on the shelf" {
  expect taken([900, 900], [ranked(1, note_at(0, 3000)), ranked(1, note_at(0, 2000))], long_note)
    == 1
  expect taken([901, 900], List.filled(2, ranked(1, note_at(0, 2000))), long_note) == 0
}

test "a free motor is taken before a lower part's, however badly it fits" {
  expect taken([900, 10], [ranked(1, note_at(0, 2000))], long_note) == 1
}

test "a name plays no part in what's cut" {
  held = ranked(1, note_at(0, 2000))
  expect taken([900, 900], [held, held], naming(1, short_note)) == 0
  expect taken([900, 900], [naming(0, held), held], short_note) == 0
  expect taken([900, 900], [held], naming(0, short_note)) == 1
}

test "a cut note keeps the direction that its whole length called for, and doesn't come back" {
  held = ranked(1, note_at(1000, 2000))
  planned = planner.plan([motor_of(150)], [note_at(0, 1000), held, note_at(1100, 1200)])
  expect planned.schedule.cues.map(cue => (cue.note.end / 48, cue.turns))
    == [(1000, false), (1100, true), (1200, false)]
  expect planned.schedule.players[0].head.position == 110 - 11 - 11
  expect planned.cuts == [Cut { note: held, cause: note_at(1100, 1200) }]
}

test "a loud passage ends when its note is cut" {
  loud = Note { ..ranked(1, note_at(0, 3000)), loudness: 127 }
  expect planner.plan([motor_of(900)], [loud, short_note]).loud_passages()
    == [Passage { start: 0, end: short_note.start }]
}

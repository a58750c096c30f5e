import random
import ./notation
import ./pitch { Range }
import ./samples { motor_of, note_at, steps_of }
import ./shelf
import ./timer { Step }

test "a chord with too many notes keeps the longest, and then the highest" {
  chord = [note_at(0, 100, pitch: 50), note_at(0, 100, pitch: 55), note_at(0, 900)]
  planned = plan([motor_of(200), motor_of(200)], chord)
  expect planned.schedule.cues.map(cue => cue.note) == [chord[2], chord[1]]
  expect planned.left_out == [chord[0]]
}

test "a higher part chooses before a longer or a higher note" {
  chord = [Note { ..note_at(0, 900, pitch: 55), rank: 1 }, note_at(0, 100)]
  planned = plan([motor_of(200)], chord)
  expect planned.schedule.cues.map(cue => cue.note) == [chord[1]] and planned.left_out == [chord[0]]
}

test "a note that no motor reaches is left out" {
  expect plan([motor_of(200, high: 44)], [note_at(0, 100)]).left_out == [note_at(0, 100)]
}

test "notes may come in any order" {
  planned = plan([motor_of(200)], [note_at(100, 200), note_at(0, 100)])
  expect planned.schedule.cues.map(cue => cue.note) == [note_at(0, 100), note_at(100, 200)]
}

test "a chord's notes don't take the motors that the rest of it needs" {
  chord = each("a: A1+C#3+B3:6", "a: C#3:8\nb: G#1:6\nc: E1+F1:3\nd: B2+B4:2\ne: G#1+G3")
  (motors, notes) = (shelf.parse(shelf.standard), notation.parse(chord).notes)
  planned = plan(motors, notes)
  expect planned.left_out == []
  for step in steps_of(motors, planned.schedule.cues) {
    expect step.cue.purpose is :seek or not step.reversed
  }
}

// What becomes of a note, from best to worst. Only a long note minds a reversal.
type Fate = clean | turned | broken | lost

// Its fate on a motor that has taken these steps before it.
fn fate_on(motor: Motor, history: [Step], note: Note) -> Fate {
  if not (motor.range.low <= note.pitch <= motor.range.high) { return :lost }
  if history.any(step => step.cue.note.end > note.start) { return :lost }
  position = history.last()?.position else 0
  is_outward = history.count(step => step.reversed) % 2 == 0
  ahead = if is_outward { motor.travel - position } else { position }
  if note.end - note.start < 24_000 or note.steps() <= ahead { return :clean }
  if note.steps() <= motor.travel - ahead { :turned } else { :broken }
}

// Tries every way to share out the motors. `fates` has a row for each note.
fn best_fates(fates: [List<Fate>], taken: [Int]) -> List<Int> {
  row = fates.first() else return []
  var best = [Int(Fate.lost)] + best_fates(fates[1..], taken)
  for motor, fate in row {
    if fate is :lost or taken.has(motor) { continue }
    tried = [Int(fate)] + best_fates(fates[1..], taken + [motor])
    if tried < best { best = tried }
  }

  best
}

test "no note of a chord could fare better, except at the cost of an earlier one" (seed: u32) {
  var rng = random.new(seed)
  motors = List.filled_by(2 + rng.below(5), _ => Motor {
    ..motor_of(40 + rng.below(200)),
    range: Range { low: 30 + rng.below(13), high: 42 + rng.below(13) },
  })

  // A prelude scatters the heads, and may keep some busy. The chord is in its order of choosing.
  prelude = List.filled_by(rng.below(4), _ => note_at(0, 100 + rng.below(1000), pitch: 42))
  chord = List.filled_by(2 + rng.below(5), at => note_at(1000, 2300 - 180 * at, 36 + rng.below(13)))
  sequel = List.filled_by(rng.below(3), _ => note_at(1100, 1900, 36 + rng.below(13)))

  cues = plan(motors, prelude + chord + sequel).schedule.cues
  before = steps_of(motors, cues).filter(step => step.tick < chord[0].start)
  fates = chord.map(note => List.filled_by(motors.size, at => {
    fate_on(motors[at], before.filter(step => step.cue.motor == at), note)
  }))

  given = List.filled_by(chord.size, at => {
    cue = cues.first_where(cue => cue.note == chord[at]) else return Int(Fate.lost)
    Int(fates[at][cue.motor])
  })

  expect given == best_fates(fates, [])
}

test "a chord that's wider than the lookahead is played cleanly, if it can be" (seed: u32) {
  var rng = random.new(seed)
  chord = List.filled_by(30, _ => note_at(0, 500 + rng.below(500), 36 + rng.below(13)))

  // Each note has a motor that's made for it, and that may tempt the others.
  motors = chord.map(note => Motor {
    ..motor_of(note.steps() + rng.below(50)),
    range: Range { low: note.pitch - rng.below(5), high: note.pitch + rng.below(5) },
  })

  planned = plan(motors, chord)
  expect planned.left_out == []
  for step in steps_of(motors, planned.schedule.cues) {
    expect step.cue.purpose is :seek or not step.reversed
  }
}

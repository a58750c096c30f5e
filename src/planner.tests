import random
import ./notation
import ./pitch { Range }
import ./samples { motor_of, naming, note_at, ranked, steps_of }
import ./shelf
import ./timer { Step }

test "a chord with too many notes keeps the longest, and then the highest" {
  chord = [note_at(0, 100, pitch: 50), note_at(0, 100, pitch: 55), note_at(0, 900)]
  planned = plan([motor_of(200), motor_of(200)], chord)
  expect planned.schedule.cues.map(cue => cue.note) == [chord[2], chord[1]]
  expect planned.left_out == [chord[0]]
}

test "a higher part chooses before a longer or a higher note" {
  chord = [ranked(1, note_at(0, 900, pitch: 55)), note_at(0, 100)]
  planned = plan([motor_of(200)], chord)
  expect planned.schedule.cues.map(cue => cue.note) == [chord[1]] and planned.left_out == [chord[0]]
}

test "a note that no motor reaches is left out" {
  expect plan([motor_of(200, high: 44)], [note_at(0, 100)]).left_out == [note_at(0, 100)]
}

test "notes may come in any order" {
  planned = plan([motor_of(200)], [note_at(100, 200), note_at(0, 100)])
  expect planned.schedule.cues.map(cue => cue.note) == [note_at(0, 100), note_at(100, 200)]
}

test "a chord's notes don't take the motors that the rest of it needs" {
  chord = each("a: A1+C#3+B3:6", "a: C#3:8\nb: G#1:6\nc: E1+F1:3\nd: B2+B4:2\ne: G#1+G3")
  (motors, notes) = (shelf.parse(shelf.standard), notation.parse(chord).notes)
  planned = plan(motors, notes)
  expect planned.left_out == []
  for step in steps_of(motors, planned.schedule.cues) {
    expect step.cue.purpose is :seek or not step.reversed
  }
}

test "a note takes its named motor from the rest of its chord, who share out the others" {
  motors = [motor_of(900), motor_of(100, high: 50), motor_of(200, high: 50)]
  chord = [naming(0, note_at(0, 400)), note_at(0, 300, pitch: 60), note_at(0, 200), note_at(0, 100)]
  planned = plan(motors, chord)
  expect planned.schedule.cues.map(cue => (cue.note, Int(cue.motor)))
    == [(chord[0], 0), (chord[2], 1), (chord[3], 2)]
  expect planned.left_out == [chord[1]]
}

test "a motor isn't kept for a later note that names it" {
  notes = [note_at(0, 400), naming(0, note_at(each(0, 100), 300))]
  expect plan([motor_of(100), motor_of(900)], notes).schedule.cues.map(cue => Int(cue.motor))
    == [0, 1]
}

// What becomes of a note, from best to worst. Only a long note minds a reversal.
type Fate = clean | turned | broken | lost

// Its fate on a motor that has taken these steps before it.
fn fate_on(motor: Motor, history: [Step], note: Note) -> Fate {
  if not (motor.range.low <= note.pitch <= motor.range.high) { return :lost }
  if history.any(step => step.cue.note.end > note.start) { return :lost }
  position = history.last()?.position else 0
  is_outward = history.count(step => step.reversed) % 2 == 0
  ahead = if is_outward { motor.travel - position } else { position }
  if note.end - note.start < 24_000 or note.steps() <= ahead { return :clean }
  if note.steps() <= motor.travel - ahead { :turned } else { :broken }
}

// Tries every way to share out the motors. `fates` has a row for each note.
fn best_fates(fates: [List<Fate>], taken: [Int]) -> List<Int> {
  row = fates.first() else return []
  var best = [Int(Fate.lost)] + best_fates(fates[1..], taken)
  for motor, fate in row {
    if fate is :lost or taken.has(motor) { continue }
    tried = [Int(fate)] + best_fates(fates[1..], taken + [motor])
    if tried < best { best = tried }
  }

  best
}

// A chord in its order of choosing, each note's fate on each motor, and the motor that it was
// given.
data Trial { chord: List<Note>, fates: List<List<Fate>>, given: List<Size?> }

fn random_trial(seed: u32, has_names: Bool) -> Trial {
  var rng = random.new(seed)
  motors = List.filled_by(2 + rng.below(5), _ => Motor {
    ..motor_of(40 + rng.below(200)),
    range: Range { low: 30 + rng.below(13), high: 42 + rng.below(13) },
  })

  // A prelude scatters the heads, and may keep some busy.
  prelude = List.filled_by(rng.below(4), _ => note_at(0, 100 + rng.below(1000), pitch: 42))
  chord = List.filled_by(2 + rng.below(5), at => {
    note = note_at(1000, 2300 - 180 * at, 36 + rng.below(13))
    if has_names and rng.below(2) == 0 { naming(rng.below(motors.size), note) } else { note }
  })

  sequel = List.filled_by(rng.below(3), _ => note_at(1100, 1900, 36 + rng.below(13)))

  cues = plan(motors, prelude + chord + sequel).schedule.cues
  before = steps_of(motors, cues).filter(step => step.tick < chord[0].start)
  fates = chord.map(note => List.filled_by(motors.size, at => {
    fate_on(motors[at], before.filter(step => step.cue.motor == at), note)
  }))

  given = chord.map(note => cues.first_where(cue => cue.note == note)?.motor)
  Trial { chord, fates, given }
}

fn Trial.fate(self, at: Int) -> Int {
  Int(if @given[at] is some(motor) { @fates[at][motor] } else { Fate.lost })
}

test "no note of a chord could fare better, except at the cost of an earlier one" (seed: u32) {
  trial = random_trial(seed, has_names: false)
  expect List.filled_by(trial.chord.size, at => trial.fate(at)) == best_fates(trial.fates, [])
}

test "each note of a chord takes its named motor, or else does its best by the rest" (seed: u32) {
  trial = random_trial(seed, has_names: true)
  var taken = List<Int>()
  for at, note in trial.chord {
    best = best_fates(trial.fates[at..], taken)
    is_bound = note.named_motor is some(named)
      and not taken.has(named)
      and trial.fates[at][named] is not :lost
      and Int(trial.fates[at][named]) == best[0]
    if trial.given[at] is some(motor) { taken.push(motor) }
    if is_bound {
      expect trial.given[at] == note.named_motor
    } else {
      expect [trial.fate(at)] + best_fates(trial.fates[at + 1..], taken) == best
    }
  }
}

test "a chord that's wider than the lookahead is played cleanly, if it can be" (seed: u32) {
  var rng = random.new(seed)
  chord = List.filled_by(30, _ => note_at(0, 500 + rng.below(500), 36 + rng.below(13)))

  // Each note has a motor that's made for it, and that may tempt the others.
  motors = chord.map(note => Motor {
    ..motor_of(note.steps() + rng.below(50)),
    range: Range { low: note.pitch - rng.below(5), high: note.pitch + rng.below(5) },
  })

  planned = plan(motors, chord)
  expect planned.left_out == []
  for step in steps_of(motors, planned.schedule.cues) {
    expect step.cue.purpose is :seek or not step.reversed
  }
}

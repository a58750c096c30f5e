import ./pitch { Pitch }
import ./planner
import ./samples { levels_in, motor_of, note_at, recording_of, steps_of }
import ./schedule { Cue, Purpose }
import ./score { Loudness }
import ./shelf

fn step_at(tick: Int, reversed: Bool, motor: Size = 0) -> Step {
  cue = Cue { motor, note: note_at(0, 1000), turns: false }
  Step { cue, tick, lateness: 0, position: 1, reversed }
}

// Two blocks of samples, with left and right in turn, from steps that are in the first.
fn heard(motors: [Motor], steps: [Step]) -> List<Int> {
  var mixer = Mixer(motors), block = List.filled(block_ticks * 4, u8(0)), levels = List<Int>()
  for step in steps { mixer.add(step) }
  for _ in 0..2 {
    mixer.drain(edit block)
    levels.append(levels_in(block))
  }

  levels
}

test "a reversal adds the motor's click, which may be silent" {
  (plain, reversing) = ([step_at(0, false)], [step_at(0, true)])
  (noisy, silent) = ([motor_of(9)], [Motor { ..motor_of(9), click: 0 }])
  expect heard(noisy, plain) == heard(silent, plain)
  expect heard(silent, reversing) == heard(silent, plain)
  expect heard(noisy, plain)[2 * timbre.step_ticks..].all(level => level == 0)

  // The click is still plain to hear after 4 ms.
  (with_click, without) = (heard(noisy, reversing), heard(noisy, plain))
  expect any at in 2 * 192..without.size { with_click[at] - without[at] > 1000 }
}

test "a sound rings on across the end of a block" {
  inside = heard([motor_of(9)], [step_at(3000, true)])
  across = heard([motor_of(9)], [step_at(block_ticks - 1, true)])
  expect inside[2 * 3000..][..4000] == across[2 * (block_ticks - 1)..][..4000]
}

test "the first motor is on the left, and the last on the right" {
  first = heard([motor_of(9), motor_of(9)], [step_at(0, false, motor: 0)])
  last = heard([motor_of(9), motor_of(9)], [step_at(0, false, motor: 1)])
  expect first[10] > first[11] > 0 and last[11] > last[10] > 0
}

test "a thousand steps at once don't clip or wrap" {
  one = heard([motor_of(9)], [step_at(0, true)])
  many = heard([motor_of(9)], List.filled(1000, step_at(0, true)))
  for at, level in many { expect level.abs() < 32_767 and level * one[at] >= 0 }
}

// The whole mix at once, with no blocks, and with left and right in turn.
fn plain_mix(motors: [Motor], steps: [Step], length: Size) -> List<F64> {
  timbres = motors.map(motor => Timbre(motor.kind))
  var levels = List.filled(2 * length, 0.0)
  var last_gains = Map<(Size, Int), F64>()  // By each note's motor and start.
  for step in steps {
    (motor, note) = (step.cue.motor, step.cue.note)
    timbre = timbres[motor]
    knock_gain = F64(timbre.gains[note.pitch] * envelope(note, step.tick))
    change =
      knock_gain - replace(edit last_gains.get_or_insert((motor, note.start), 0.0), knock_gain)
    var sounds: List<(List<F32>, F64)> = [
      (timbre.steps[step.lateness], knock_gain),
      (timbre.tails[note.pitch], change),
    ]
    if step.reversed {
      sounds.push((timbre.click, 0.006 * F64(motors[motor].click)))
    }

    place = 0.15 + 0.7 * (F64(motor) + 0.5) / F64(motors.size)
    for side, pan in [(1.0 - place).sqrt(), place.sqrt()] {
      for (sound, gain) in sounds {
        for age, sample in sound {
          levels[2 * (step.tick + age) + side] += pan * gain * F64(sample)
        }
      }
    }
  }

  levels.map(level => 32_000.0 * level / (1.0 + level * level).sqrt())
}

test "the recording is the plain mix of every step, on each motor's own sounds" {
  motors = shelf.parse("a floppy C1 B2 20 10\nb disc C3 B4 90 100\nc scanner C5 B5 400 55")

  // The notes begin on either side of the start of a block.
  notes = [(-1, 45), (0, 69), (1, 81)].map(((offset, pitch)) => {
    Note { start: block_ticks + offset, end: 20_000 + 200 * (pitch - 45), pitch, loudness: 112 }
  })

  cues = planner.plan(motors, notes).schedule.cues
  expect cues.any(cue => cue.purpose is :seek)
  levels = recording_of(motors, cues, 27_200)
  expected = plain_mix(motors, steps_of(motors, cues), 27_200 + click_ticks)
  expect levels.size == expected.size

  // A sample is cut to a whole number, and is added up in 32-bit floats.
  for at, level in levels { expect (F64(level) - expected[at]).abs() < 1.1 }
}

fn clickless(kind: Kind) -> Motor { Motor { ..motor_of(100), kind, click: 0 } }

// The left channel of a recording that lasts up to that tick.
fn left_channel(motor: Motor, cues: [Cue], end: Int) -> List<Int> {
  levels = recording_of([motor], cues, end)
  List.filled_by(end + click_ticks, tick => levels[2 * tick])
}

fn peak(levels: [Int]) -> Int {
  levels.map(level => level.abs()).max() else panic("it's empty")
}

test "a high note doesn't pop as it begins or ends" {
  (kind, pitch) = each((Kind.disc, 107), (Kind.scanner, 127))
  cue = Cue { motor: 0, note: note_at(0, 125, pitch), turns: false }
  levels = left_channel(clickless(kind), [cue], 6000)
  expect peak(levels) <= 2 * peak(levels[3500..5000])
}

// Plays that pitch held and then at each length, with silences between.
fn check_peaks(kind: Kind, pitch: Pitch, loudness: Loudness, purpose: Purpose, lengths: [Int]) {
  held_ticks = 12_000  // This is two periods of the lowest pitch.
  var cues = List<Cue>(), start = 0
  for length in [held_ticks] + lengths {
    note = Note { start, end: start + length, pitch, loudness }
    cues.push(Cue { motor: 0, note, turns: false, purpose })
    start = note.end + click_ticks
  }

  levels = left_channel(clickless(kind), cues, start)
  held = peak(levels[4000..held_ticks - 1000])
  expect held > 0 and peak(levels) <= 2 * held
}

test "no pitch on any kind of motor peaks at over twice its held peak" {
  set_time_limit(120s)
  lengths: List<Int> = [1, 5, 20, 80, 320, 640, 960, 1100, 1500, 3000]
  check_peaks(each(Kind.all), each(0..128), 32, :play, lengths)
}

// Beyond this, a note is held between its accent and its release.
type Length = Int where 1 <= it <= 5000

test "no note or seek of any length and loudness peaks at over twice its held peak" (
  kind: Kind,
  pitch: Pitch,
  loudness: Loudness,
  purpose: Purpose,
  lengths: [Length; 8],
) {
  check_peaks(kind, pitch, loudness, purpose, lengths.map(length => Int(length)))
}

import ./notation
import ./passages { Passage }
import ./planner
import ./samples { motor_of, note_at, steps_of }
import ./score { Dynamic }
import ./shelf { Motor }

const duo = "bass floppy C1 A4 200 30\ntreble scanner C5 C7 99999 30"

// What a bass motor does, while a treble motor covers for it or doesn't.
fn bass_cues(text: Str) -> List<Cue> {
  motors = shelf.parse(duo)
  plan = planner.plan(motors, notation.parse("tempo 60\n{text}").notes)
  plan.schedule.cues.filter(cue => cue.motor == 0)
}

fn bass_runs(text: Str) -> Text {
  bass_cues(text)
    .map(cue => "{if cue.turns { "turn " } else { "" }}{cue.purpose.name} {cue.note.steps()}")
    .join(", ")
}

test "a loud passage wins back the track for a long note, and a quiet one doesn't" {
  expect bass_runs("a: A2 r A2:3/2\nb: ff r E5") == "play 110, seek 91, play 165"
  expect bass_runs("a: A2 r A2:3/2\nb: f r E5") == "play 110, play 165"
}

test "a head that's near home goes back only for a note that it can see coming" {
  expect bass_runs("a: A2:1/2 r:2 A2:3/2\nb: ff E5") == "play 55, turn seek 56, play 165"
  expect bass_runs("a: A2:1/2 r:3 A2:3/2\nb: ff E5") == "play 55, play 165"
}

test "a head sees a long note coming from under one held note" {
  expect bass_runs("a: A2:1/2 r:4 A2:3/2\nb: ff E5:4") == "play 55, turn seek 56, play 165"
}

type Eighths = Int where 1 <= it <= 14

// The last note needs 193 of the 200 steps, so it fits only after a seek.
test "however a loud passage is cut into notes, it wins back the track for a long note soon after" (
  used: Eighths,
  earlier: List<Eighths>,
  held: Eighths,
  gap: Eighths,
) {
  cover = (earlier.map(length => "E5:{length}/8") + ["E5:{held}"]).join(" ")
  cues = bass_cues("a: A2:{used}/8 ff {cover} p r:{gap}/8 A2:7/4")
  long_note = cues.last() else panic("the bass has no cues")
  steps = steps_of(shelf.parse(duo), cues).filter(step => step.cue == long_note)
  expect steps.size == 193 and not steps.any(step => step.reversed)
}

test "a seek stops when the music does, and goes on with the next loud note" {
  expect bass_runs("a: A2\nb: ff r A5:1/8 r:1 A5") == "play 110, seek 54, seek 37"
}

test "a seek gives way to a note" {
  expect bass_runs("a: A2 r:1/8 A2\nb: ff A5:2") == "play 110, seek 54, play 14, seek 23"
}

test "a seek quietly doubles the note that covers it" {
  seek = bass_cues("a: A2\nb: ff E6:2")[1]
  expect pitch.name_of(seek.note.pitch) == "E4" and seek.note.loudness < 16
}

test "a head that reaches no note of the chord seeks at its highest pitch" {
  expect disguise(Range { low: 60, high: 62 }, [note_at(0, 100, pitch: 69)]) == 62
}

test "a legato solo makes no seeks, though its notes are loud where they overlap" {
  (tune, loudness) = ([60, 62, 64, 65, 67, 65, 64, 62], each(79, 80))
  notes = List.filled_by(128, at => {
    Note { ..note_at(500 * at, 500 * at + 510, tune[at % 8]), loudness }
  })

  motors = shelf.parse(shelf.standard)
  cues = planner.plan(motors, notes).schedule.cues
  expect cues.count(cue => cue.purpose is :seek) == 0
  expect steps_of(motors, cues).count(step => step.reversed) == 23
}

// Times are in slots of 20 ms, so five make a tenth of a second.
type Slot = Int where 0 <= it < 20
type Slots = Int where 1 <= it <= 7

test "seeks and shading are just where the music has been loud for long enough" (
  sketches: List<(Slot, Slots, Dynamic)>,
) {
  notes = sketches.map(((start, length, dynamic)) => {
    Note { ..note_at(1000 + 20 * start, 1000 + 20 * (start + length)), loudness: dynamic.loudness }
  })

  // The prelude leaves the first motor short of room, with further to go than there's time for.
  prelude = note_at(0, 1000, pitch: 96)
  seeker = Motor { ..motor_of(4000), range: Range { low: 96, high: 96 } }
  motors = [seeker] + notes.map(_ => motor_of(9999, high: 45))
  plan = planner.plan(motors, [prelude] + notes)

  var loud_slots = 0, chord_start = 0, seeks = List<Int>(), passages = List<Passage>()
  for tick in 48_000..=48_000 + 960 * 27 by 960 {
    if notes.any(note => note.start == tick or note.end == tick) {
      if loud_slots >= 5 { seeks.push(chord_start) }
      chord_start = tick
    }

    sounding = notes.filter(note => note.start <= tick < note.end)
    if sounding.sum(note => note.loudness.pow(2)) >= 112 * 112 {
      loud_slots += 1
    } else {
      if loud_slots >= 5 {
        passages.push(Passage { start: tick - 960 * loud_slots, end: tick })
      }

      loud_slots = 0
    }
  }

  expect plan.loud_passages() == passages
  expect plan.schedule.cues.filter(cue => cue.purpose is :seek).map(cue => Int(cue.note.start))
    == seeks
}

import ./notation
import ./planner
import ./samples { note_at, steps_of }
import ./shelf

const duo = "bass floppy C1 A4 200 30\ntreble scanner C5 C7 99999 30"

// What a bass motor does, while a treble motor covers for it or doesn't.
fn bass_cues(text: Str) -> List<Cue> {
  motors = shelf.parse(duo)
  plan = planner.plan(motors, notation.parse("tempo 60\n{text}").notes)
  plan.schedule.cues.filter(cue => cue.motor == 0)
}

fn bass_runs(text: Str) -> Text {
  bass_cues(text)
    .map(cue => "{if cue.turns { "turn " } else { "" }}{cue.purpose.name} {cue.note.steps()}")
    .join(", ")
}

test "a loud passage wins back the track for a long note, and a quiet one doesn't" {
  expect bass_runs("a: A2 r A2:3/2\nb: ff r E5") == "play 110, seek 91, play 165"
  expect bass_runs("a: A2 r A2:3/2\nb: f r E5") == "play 110, play 165"
}

test "a head that's near home goes back only for a note that it can see coming" {
  expect bass_runs("a: A2:1/2 r:2 A2:3/2\nb: ff E5") == "play 55, turn seek 56, play 165"
  expect bass_runs("a: A2:1/2 r:3 A2:3/2\nb: ff E5") == "play 55, play 165"
}

test "a head sees a long note coming from under one held note" {
  expect bass_runs("a: A2:1/2 r:4 A2:3/2\nb: ff E5:4") == "play 55, turn seek 56, play 165"
}

type Eighths = Int where 1 <= it <= 14

// The last note needs 193 of the 200 steps, so it fits only after a seek.
test "however a loud passage is cut into notes, it wins back the track for a long note soon after" (
  used: Eighths,
  earlier: List<Eighths>,
  held: Eighths,
  gap: Eighths,
) {
  cover = (earlier.map(length => "E5:{length}/8") + ["E5:{held}"]).join(" ")
  cues = bass_cues("a: A2:{used}/8 ff {cover} p r:{gap}/8 A2:7/4")
  long_note = cues.last() else panic("the bass has no cues")
  steps = steps_of(shelf.parse(duo), cues).filter(step => step.cue == long_note)
  expect steps.size == 193 and not steps.any(step => step.reversed)
}

test "a seek stops when the music does, and goes on with the next loud note" {
  expect bass_runs("a: A2\nb: ff r A5:1/8 r:1 A5") == "play 110, seek 54, seek 37"
}

test "a seek gives way to a note" {
  expect bass_runs("a: A2 r:1/8 A2\nb: ff A5:2") == "play 110, seek 54, play 14, seek 23"
}

test "a seek quietly doubles the note that covers it" {
  seek = bass_cues("a: A2\nb: ff E6:2")[1]
  expect pitch.name_of(seek.note.pitch) == "E4" and seek.note.loudness < 16
}

test "a head that reaches no note of the chord seeks at its highest pitch" {
  expect disguise(Range { low: 60, high: 62 }, [note_at(0, 100, pitch: 69)]) == 62
}

test "a legato solo makes no seeks, though its notes are loud where they overlap" {
  (tune, loudness) = ([60, 62, 64, 65, 67, 65, 64, 62], each(79, 80))
  notes = List.filled_by(128, at => {
    Note { ..note_at(500 * at, 500 * at + 510, tune[at % 8]), loudness }
  })

  motors = shelf.parse(shelf.standard)
  cues = planner.plan(motors, notes).schedule.cues
  expect cues.count(cue => cue.purpose is :seek) == 0
  expect steps_of(motors, cues).count(step => step.reversed) == 23
}

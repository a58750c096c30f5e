import random
import ./notation
import ./pitch { Range }
import ./planner
import ./samples { Concert, concert_end, concert_parts, demo, motor_of, note_at }
import ./score { Part }

test "mono keeps the highest, then the longest, then the loudest" {
  best = Note { ..note_at(0, 200, pitch: 50), loudness: 81 }
  rival = each(
    Note { ..note_at(0, 900, pitch: 49), loudness: 127 },
    Note { ..note_at(0, 199, pitch: 50), loudness: 127 },
    note_at(0, 200, pitch: 50),
    best,
  )

  expect one_at_a_time([rival, best]) == [best] and one_at_a_time([best, rival]) == [best]
}

test "mono ends a note at its own part's next, and never draws one out" {
  other = Note { ..note_at(50, 60), part: 1 }
  expect one_at_a_time([note_at(300, 400), other, note_at(100, 200), note_at(0, 900)])
    == [note_at(0, 100), note_at(100, 200), note_at(300, 400), other]
}

fn plainly_folded(pitch: Pitch, motors: [Motor]) -> Pitch {
  reached = List.filled_by(128, other => other).filter(other => {
    (other - pitch) % 12 == 0 and motors.any(motor => motor.range.low <= other <= motor.range.high)
  })

  reached.min_by(other => ((other - pitch).abs(), other)) else pitch
}

test "a note folds to the nearest octave that's reached, from either end of the scale" (
  ranges: List<Range>,
) {
  motors = ranges.map(range => Motor { ..motor_of(1), range })
  for pitch in 0..128 { expect fold(pitch, motors) == plainly_folded(pitch, motors) }
}

// What README.md's words make of one written note before it's folded, or none if it's dropped.
fn plainly_thinned(notes: [Note], at: Int, treatment: Treatment) -> Note? {
  if treatment.mute { return none }
  var note = notes[at]
  for other_at, other in notes {
    if not treatment.mono or other.part != note.part { continue }
    if other.start > note.start { note.end = min(note.end, other.start) }
    is_better = (other.pitch, other.end, other.loudness, other_at)
      > (notes[at].pitch, notes[at].end, notes[at].loudness, at)
    if other.start == note.start and is_better { return none }
  }

  Note {
    ..note,
    pitch: note.pitch + treatment.shift,
    rank: treatment.rank,
    named_motor: treatment.named_motor,
  }
}

test "an arrangement does to each note what a plain model does" (concert: Concert, seed: u32) {
  var rng = random.new(seed)
  treatments = List.filled_by(concert_parts, rank => Treatment {
    rank,
    mute: rng.below(5) == 0,
    shift: rng.below(61) - 30,
    mono: rng.below(2) == 0,
    fold: rng.below(2) == 0,
    named_motor: Size.of(rng.below(concert.shelf.size + 1) - 1),
  })

  (motors, notes) = (concert.motors(), concert.notes())
  parts = List.filled(concert_parts, Part { name: "p", spelling: [] })
  arranged = arrange(Score { notes, parts, end: concert_end }, treatments, motors)
  expect arranged.score.end == concert_end
  for part, treatment in treatments {
    written = notes.filter(note => note.part == part)
    thinned = List
      .filled_by(written.size, at => plainly_thinned(written, at, treatment))
      .filter_map(note => note)
    final = thinned.map(note => Note {
      ..note,
      pitch: if treatment.fold { plainly_folded(note.pitch, motors) } else { note.pitch },
    })

    expect arranged.score.notes.filter(note => note.part == part).sorted_by(note => note.start)
      == final.sorted_by(note => note.start)
    expect arranged.tallies[part] == Tally {
      rank: part,
      written: written.size,
      dropped: written.size - final.size,
      folded: List.filled_by(final.size, at => Int(final[at] != thinned[at])).sum(),
    }
  }
}

test "an empty arrangement leaves the score as it was, in the same order" (concert: Concert) {
  parts = List.filled(concert_parts, Part { name: "p", spelling: [] })
  music = Score { notes: concert.notes(), parts, end: concert_end }
  expect arrange(music, List.filled(concert_parts, Treatment { rank: 0 }), concert.motors()).score
    == music
}

const demo_shelf: [u8] = embed "../scores/two-floppies.shelf"
const demo_arrangement: [u8] = embed "../scores/mountain-king.arrangement"

test "the demo's arrangement saves its tune and its bass on two floppies" {
  (music, motors) = (notation.parse(demo), shelf.parse(demo_shelf))
  notes = arrange(music, arrangement.parse(demo_arrangement, music, motors), motors).score.notes
  plan = planner.plan(motors, notes)
  expect notes.size == 208 and plan.cuts == []
  expect plan.left_out.map(note => music.parts[note.part].name) == List.filled(18, "horn")
}

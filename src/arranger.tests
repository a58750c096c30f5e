import random
import ./samples { Concert, concert_end, concert_parts, note_at }
import ./score { Part }

test "mono keeps the highest, then the longest, then the loudest" {
  best = Note { ..note_at(0, 200, pitch: 50), loudness: 81 }
  rival = each(
    Note { ..note_at(0, 900, pitch: 49), loudness: 127 },
    Note { ..note_at(0, 199, pitch: 50), loudness: 127 },
    note_at(0, 200, pitch: 50),
    best,
  )

  expect one_at_a_time([rival, best]) == [best] and one_at_a_time([best, rival]) == [best]
}

test "mono ends a note at its own part's next, and never draws one out" {
  other = Note { ..note_at(50, 60), part: 1 }
  expect one_at_a_time([note_at(300, 400), other, note_at(100, 200), note_at(0, 900)])
    == [note_at(0, 100), note_at(100, 200), note_at(300, 400), other]
}

// What the ticket's words make of one written note, or none if it's dropped.
fn plainly_arranged(notes: [Note], at: Int, treatment: Treatment) -> Note? {
  if treatment.mute { return none }
  var note = notes[at]
  for other_at, other in notes {
    if not treatment.mono or other.part != note.part { continue }
    if other.start > note.start { note.end = min(note.end, other.start) }
    is_better = (other.pitch, other.end, other.loudness, other_at)
      > (notes[at].pitch, notes[at].end, notes[at].loudness, at)
    if other.start == note.start and is_better { return none }
  }

  note.pitch += treatment.shift
  note
}

test "an arrangement does to each note what a plain model does" (concert: Concert, seed: u32) {
  var rng = random.new(seed)
  treatments = List.filled_by(concert_parts, rank => Treatment {
    rank,
    mute: rng.below(5) == 0,
    shift: rng.below(61) - 30,
    mono: rng.below(2) == 0,
  })

  notes = concert.notes()
  parts = List.filled(concert_parts, Part { name: "p", spelling: [] })
  arranged = arrange(Score { notes, parts, end: concert_end }, treatments)
  expect arranged.score.end == concert_end
  for part, treatment in treatments {
    written = notes.filter(note => note.part == part)
    fates = List.filled_by(written.size, at => plainly_arranged(written, at, treatment))
    expect arranged.score.notes.filter(note => note.part == part).sorted_by(note => note.start)
      == fates.filter_map(fate => fate).sorted_by(note => note.start)
    expect arranged.tallies[part]
      == Tally { rank: part, written: written.size, dropped: fates.count(fate => fate is none) }
  }
}

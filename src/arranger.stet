// Carries out an arrangement, and keeps count of what it does to each part.
import ./arrangement { Treatment }
import ./pitch { Pitch }
import ./score { Note, Score, count_by_part }
import ./shelf { Motor }

pub data Tally { rank: Size, written: Size, dropped: Size, folded: Size }

pub data Arranged {
  score: Score,
  tallies: List<Tally>,  // One for each part.
}

// There has to be a treatment for each part.
pub fn arrange(score: Score, treatments: [Treatment], motors: [Motor]) -> Arranged {
  shifted = score.notes.filter(note => not treatments[note.part].mute).map(note => Note {
    ..note,
    pitch: note.pitch + treatments[note.part].shift,
    rank: treatments[note.part].rank,
  })

  // Parts that share a rank aren't mono, so they keep the order that settles a tie between them.
  thinned = shifted.filter(note => not treatments[note.part].mono)
    + one_at_a_time(shifted.filter(note => treatments[note.part].mono))

  folds = List.filled_by(128, pitch => fold(pitch, motors))
  notes = thinned.map(note => {
    if treatments[note.part].fold { Note { ..note, pitch: folds[note.pitch] } } else { note }
  })

  moved = thinned.filter(note => treatments[note.part].fold and folds[note.pitch] != note.pitch)
  folded = count_by_part(moved, treatments.size)
  written = count_by_part(score.notes, treatments.size)
  kept = count_by_part(notes, treatments.size)
  tallies = List.filled_by(treatments.size, part => Tally {
    rank: treatments[part].rank,
    written: written[part],
    dropped: written[part] - kept[part],
    folded: folded[part],
  })

  Arranged { score: Score { ..score, notes }, tallies }
}

// Makes each part a single line of notes.
fn one_at_a_time(notes: [Note]) -> List<Note> {
  queue = notes.sorted_by(note => (note.part, note.start, -note.pitch, -note.end, -note.loudness))
  var kept = List<Note>()
  for note in queue {
    if edit kept.last() is some(last) and last.part == note.part {
      if last.start == note.start { continue }
      last.end = min(last.end, note.start)
    }

    kept.push(note)
  }

  kept
}

// The nearest octave of the pitch that a motor reaches, if there is one.
fn fold(pitch: Pitch, motors: [Motor]) -> Pitch {
  for distance in 0..128 by 12 {
    for moved in [pitch - distance, pitch + distance] {
      if Pitch.of(moved) is some(octave) and motors.any(motor => motor.range.has(octave)) {
        return octave
      }
    }
  }

  pitch
}

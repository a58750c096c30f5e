// Carries out an arrangement, and keeps count of what it does to each part.
import ./arrangement { Treatment }
import ./score { Note, Score, count_by_part }

pub data Tally { rank: Size, written: Size, dropped: Size }

pub data Arranged {
  score: Score,
  tallies: List<Tally>,  // One for each part.
}

// There has to be a treatment for each part.
pub fn arrange(score: Score, treatments: [Treatment]) -> Arranged {
  notes = score.notes
    .filter(note => not treatments[note.part].mute)
    .map(note => Note { ..note, pitch: note.pitch + treatments[note.part].shift })

  written = count_by_part(score.notes, treatments.size)
  kept = count_by_part(notes, treatments.size)
  tallies = List.filled_by(treatments.size, part => Tally {
    rank: treatments[part].rank,
    written: written[part],
    dropped: written[part] - kept[part],
  })

  Arranged { score: Score { ..score, notes }, tallies }
}

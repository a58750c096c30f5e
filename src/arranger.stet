// Carries out an arrangement, and keeps count of what it does to each part.
import ./arrangement { Treatment }
import ./pitch { Pitch }
import ./rules
import ./score { Note, Score, count_by_part }
import ./shelf { Motor }

pub data Tally { rank: Size, written: Size, dropped: Size, folded: Size }

pub data Arranged {
  score: Score,
  tallies: List<Tally>,  // One for each part.
}

// There has to be a treatment for each part.
pub fn arrange(score: Score, treatments: [Treatment], motors: [Motor]) -> Arranged {
  claim result.score.end == score.end and result.tallies.size == treatments.size

  // Every written note is passed on, or counted as dropped. Only mute and mono drop any.
  claim every part, tally in result.tallies {
    tally.written == score.notes.count(note => note.part == part)
      and tally.written == tally.dropped + result.score.notes.count(note => note.part == part)
  }

  claim every part, treatment in treatments {
    tally = result.tallies[part]
    if treatment.mute {
      tally.dropped == tally.written
    } else {
      treatment.mono or tally.dropped == 0
    }
  }

  // No note is made up or moved in time, and each has its part's rank and named motor.
  claim every note in result.score.notes {
    note.part < treatments.size
      and note.rank == treatments[note.part].rank
      and note.named_motor == treatments[note.part].named_motor
      and any written in score.notes { comes_from(note, written, treatments[note.part]) }
  }

  shifted = score.notes.filter(note => not treatments[note.part].mute).map(note => Note {
    ..note,
    pitch: note.pitch + treatments[note.part].shift,
    rank: treatments[note.part].rank,
    named_motor: treatments[note.part].named_motor,
  })

  // Parts that share a rank aren't mono, so they keep the order that settles a tie between them.
  thinned = shifted.filter(note => not treatments[note.part].mono)
    + one_at_a_time(shifted.filter(note => treatments[note.part].mono))

  prove every note in thinned {
    note.part < treatments.size
      and not treatments[note.part].mute
      and note.rank == treatments[note.part].rank
      and note.named_motor == treatments[note.part].named_motor
      and any original in score.notes { comes_from(note, original, treatments[note.part]) }
  }

  folds = List.filled_by(128, pitch => fold(pitch, motors))
  notes = thinned.map(note => {
    if treatments[note.part].fold { Note { ..note, pitch: folds[note.pitch] } } else { note }
  })

  moved = thinned.filter(note => treatments[note.part].fold and folds[note.pitch] != note.pitch)
  folded = count_by_part(moved, treatments.size)
  written = count_by_part(score.notes, treatments.size)
  kept = count_by_part(notes, treatments.size)
  tallies = List.filled_by(treatments.size, part => Tally {
    rank: treatments[part].rank,
    written: written[part],
    dropped: written[part] - kept[part],
    folded: folded[part],
  })

  Arranged { score: Score { ..score, notes }, tallies }
}

spec fn comes_from(note: Note, written: Note, treatment: Treatment) -> Bool {
  moved_by = note.pitch - written.pitch - treatment.shift
  note.part == written.part
    and note.start == written.start
    and note.loudness == written.loudness
    and (note.end == written.end or (treatment.mono and note.end < written.end))
    and (moved_by == 0 or (treatment.fold and moved_by % 12 == 0))
}

// Whether the note is the written one, or the beginning of it.
spec fn is_start_of(note: Note, written: Note) -> Bool {
  written.start < note.end <= written.end and note == Note { ..written, end: note.end }
}

// Makes each part a single line of notes.
fn one_at_a_time(notes: [Note]) -> List<Note> {
  claim every note in result {
    any written in notes { is_start_of(note, written) }
  }

  // No part overlaps itself.
  claim every later in 0..result.size {
    every earlier in 0..later {
      if result[earlier].part == result[later].part { result[earlier].end <= result[later].start }
    }
  }

  // A note is dropped only for one of its part that starts with it, and is no lower.
  claim every written in notes {
    any note in result {
      note.part == written.part and note.start == written.start and note.pitch >= written.pitch
    }
  }

  queue = notes.sorted_by(note => (note.part, note.start, -note.pitch, -note.end, -note.loudness))
  var kept = List<Note>()
  for at, note in queue {
    invariant every done in kept {
      any written in queue[..at] { is_start_of(done, written) }
    }

    invariant every later in 0..kept.size {
      every earlier in 0..later {
        kept[earlier].part < kept[later].part
          or (kept[earlier].part == kept[later].part and kept[earlier].end <= kept[later].start)
      }
    }

    invariant every written in queue[..at] {
      any done in kept {
        done.part == written.part and done.start == written.start and done.pitch >= written.pitch
      }
    }

    if edit kept.last() is some(last) and last.part == note.part {
      if last.start == note.start { continue }
      last.end = min(last.end, note.start)
    }

    kept.push(note)
  }

  kept
}

spec fn is_reached(motors: [Motor], pitch: Int) -> Bool {
  any motor in motors { rules.reaches(motor, pitch) }
}

// The nearest octave of the pitch that a motor reaches, if there is one.
fn fold(pitch: Pitch, motors: [Motor]) -> Pitch {
  claim (result - pitch) % 12 == 0 and (result == pitch or is_reached(motors, result))
  claim every other: Pitch {
    if (other - pitch) % 12 == 0 and is_reached(motors, other) {
      is_reached(motors, result)
        and ((result - pitch).abs(), result) <= ((other - pitch).abs(), other)
    }
  }

  for octaves in 0..11 {
    invariant every other: Pitch {
      if (other - pitch) % 12 == 0 and (other - pitch).abs() < 12 * octaves {
        not is_reached(motors, other)
      }
    }

    for moved in [pitch - 12 * octaves, pitch + 12 * octaves] {
      if Pitch.of(moved) is some(octave) and motors.any(motor => motor.range.has(octave)) {
        return octave
      }
    }
  }

  pitch
}

// Turns a score into cues for the motors.
import ./lookahead
import ./schedule { Schedule }
import ./score { Note }
import ./shelf { Motor }

pub data Plan { schedule: Schedule, left_out: List<Note> = [] }

pub fn plan(motors: [Motor], notes: [Note]) -> Plan {
  // Every note is either scheduled just as it was written, or listed as left out, exactly once.
  claim every written: Note {
    result.mentions(written) == notes.count(note => note == written)
  }

  // In a chord, the longest note chooses first, and then the highest.
  queue = notes.sorted_by(note => (note.start, -note.end, -note.pitch))
  var planned = Plan { schedule: Schedule(motors) }
  for at, note in queue {
    invariant every written: Note {
      planned.mentions(written) == queue[..at].count(done => done == written)
    }

    planned.assign(note, lookahead.window(queue[at + 1..], note.start))
  }

  planned
}

spec fn Plan.mentions(self, written: Note) -> Int {
  @left_out.count(note => note == written) + @schedule.cues.count(cue => cue.note == written)
}

fn Plan.assign(edit self, note: Note, upcoming: [Note]) {
  // A note is left out only if no free motor reaches it.
  claim if (old @schedule.players).any(player => player.can_take(note)) {
    @left_out == old @left_out
  }

  match lookahead.choose_motor(@schedule.players, note, upcoming) {
    some(motor) => @schedule.play(motor, note)
    none => @left_out.push(note)
  }
}

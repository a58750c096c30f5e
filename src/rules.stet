// The rules in NOTES.md, as facts about a shelf and a list of cues. They're for proofs only, and
// use none of the planner's own tests, so that a slip in one of those can't change a rule too.
import ./schedule { Cue }
import ./shelf { Motor }

pub spec fn reaches(motor: Motor, pitch: Int) -> Bool {
  motor.range.low <= pitch <= motor.range.high
}

// What the timer needs of its cues.
pub spec fn is_playable(motors: [Motor], cues: [Cue]) -> Bool {
  are_in_range(motors, cues) and are_in_order(cues) and never_overlap(cues)
}

// No motor is given a pitch outside the range that the shelf gave it.
pub spec fn are_in_range(motors: [Motor], cues: [Cue]) -> Bool {
  every cue in cues {
    cue.motor < motors.size and reaches(motors[cue.motor], cue.note.pitch)
  }
}

pub spec fn are_in_order(cues: [Cue]) -> Bool {
  every later in 0..cues.size {
    every earlier in 0..later { cues[earlier].note.start <= cues[later].note.start }
  }
}

// Each motor plays at most one note at a time.
pub spec fn never_overlap(cues: [Cue]) -> Bool {
  every later in 0..cues.size {
    every earlier in 0..later {
      if cues[earlier].motor == cues[later].motor {
        cues[earlier].note.end <= cues[later].note.start
      }
    }
  }
}

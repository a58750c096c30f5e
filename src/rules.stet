// The rules in NOTES.md, as facts about a shelf and a list of cues. They're for proofs only, and
// use none of the planner's own tests, so that a slip in one of those can't change a rule too.
import ./forecast { head_after, reverses }
import ./head { Head }
import ./schedule { Cue }
import ./score { Note }
import ./shelf { Motor }
import ./ticks { max_tick, ticks_per_second }

pub spec fn reaches(motor: Motor, pitch: Int) -> Bool {
  motor.range.low <= pitch <= motor.range.high
}

// Whether the motor is playing a note of the score, of no lower a part, as this one starts. A seek
// doesn't count, since it mustn't keep a note waiting.
pub spec fn is_held_against(motor: Int, cues: [Cue], note: Note) -> Bool {
  any cue in cues { cue.motor == motor and holds_against(cue, note) }
}

pub spec fn holds_against(cue: Cue, note: Note) -> Bool {
  cue.purpose is :play
    and cue.note.start <= note.start < cue.note.end
    and cue.note.rank <= note.rank
}

// Whether a note that chooses at that tick, after these cues, finds the motor taken. A note that's
// cut on that very tick keeps its motor until the note that cuts it has had its turn.
pub spec fn is_taken(motor: Int, earlier: [Cue], tick: Int) -> Bool {
  any cue in earlier {
    cue.motor == motor
      and cue.purpose is :play
      and cue.note.start <= tick
      and (tick < cue.note.end or (tick == cue.note.end and cue.is_cut()))
  }
}

// What has to be true of any cues that are performed, for a score that ends at that tick.
pub spec fn are_kept(motors: [Motor], cues: [Cue], end: Int) -> Bool {
  is_playable(motors, cues)
    and long_notes_fit(motors, cues)
    and names_are_heeded(motors, cues)
    and seeks_are_in_passages(cues)
    and cuts_are_for_higher_parts(cues)
    and cues.all(cue => cue.note.end <= end)
}

// What the timer needs of its cues.
pub spec fn is_playable(motors: [Motor], cues: [Cue]) -> Bool {
  are_in_range(motors, cues) and are_in_order(cues) and never_overlap(cues)
}

// No motor is given a pitch outside the range that the shelf gave it.
pub spec fn are_in_range(motors: [Motor], cues: [Cue]) -> Bool {
  every cue in cues {
    cue.motor < motors.size and reaches(motors[cue.motor], cue.note.pitch)
  }
}

pub spec fn are_in_order(cues: [Cue]) -> Bool {
  every later in 0..cues.size {
    every earlier in 0..later { cues[earlier].note.start <= cues[later].note.start }
  }
}

// Each motor plays at most one note at a time.
pub spec fn never_overlap(cues: [Cue]) -> Bool {
  every later in 0..cues.size {
    every earlier in 0..later {
      if cues[earlier].motor == cues[later].motor {
        cues[earlier].note.end <= cues[later].note.start
      }
    }
  }
}

// A long note goes to a motor that can finish it without reversing whenever a suitable one is free.
pub spec fn long_notes_fit(motors: [Motor], cues: [Cue]) -> Bool {
  every at, cue in cues {
    if cue.purpose is :play and is_long(cue.uncut()) { fits_best(motors, cues[..at], cue) }
  }
}

// Of notes that start together, none is given a motor before a higher part's, or before a longer
// one of its own rank.
pub spec fn choose_in_turn(cues: [Cue]) -> Bool {
  every later in 0..cues.size {
    every earlier in 0..later {
      if cues[later].purpose is :play { may_precede(cues[earlier], cues[later].uncut()) }
    }
  }
}

pub spec fn may_precede(cue: Cue, note: Note) -> Bool {
  if cue.purpose is :play and cue.note.start == note.start {
    cue.note.rank < note.rank or (cue.note.rank == note.rank and cue.uncut().end >= note.end)
  }
}

pub spec fn is_long(note: Note) -> Bool { 2 * (note.end - note.start) >= ticks_per_second }

// Whether the cue plays its note as cleanly as any free motor could have, after the earlier cues.
pub spec fn fits_best(motors: [Motor], earlier: [Cue], cue: Cue) -> Bool {
  cue.motor < motors.size and every rival, motor in motors {
    if reaches(motor, cue.note.pitch) and not is_taken(rival, earlier, cue.note.start) {
      is_as_clean(
        head_after(motors[cue.motor].travel, cue.motor, earlier),
        cue,
        head_after(motor.travel, rival, earlier),
      )
    }
  }
}

// If the rival has room ahead, no step reverses. If it has room behind, only the first one may.
pub spec fn is_as_clean(head: Head, cue: Cue, rival: Head) -> Bool {
  steps = cue.uncut().steps()
  ahead = if rival.heading is :outward { rival.travel - rival.position } else { rival.position }
  every number in 0..steps {
    if reverses(head, cue, u32(number)) {
      steps > ahead and (number == 0 or steps > rival.travel - ahead)
    }
  }
}

// A note goes to the motor that its part names, if that's free and reaches it, unless the note is
// long and goes to one that fits it better.
pub spec fn names_are_heeded(motors: [Motor], cues: [Cue]) -> Bool {
  every at, cue in cues {
    if cue.purpose is :play { heeds_name(motors, cues[..at], cue.motor, cue.uncut()) }
  }
}

pub spec fn heeds_name(motors: [Motor], earlier: [Cue], given: Size, note: Note) -> Bool {
  given < motors.size and every named, motor in motors {
    if note.named_motor == named
        and given != named
        and reaches(motor, note.pitch)
        and not is_taken(named, earlier, note.start) {
      is_long(note)
        and misfit(head_after(motors[given].travel, given, earlier), note)
          < misfit(head_after(motor.travel, named, earlier), note)
    }
  }
}

// 0 if the head has room for the note ahead, 1 if it has only behind, and otherwise 2.
pub spec fn misfit(head: Head, note: Note) -> Int {
  ahead = if head.heading is :outward { head.travel - head.position } else { head.position }
  if note.steps() <= ahead { 0 } else if note.steps() <= head.travel - ahead { 1 } else { 2 }
}

// Idle heads move only during loud passages that last at least a tenth of a second.
pub spec fn seeks_are_in_passages(cues: [Cue]) -> Bool {
  every cue in cues {
    if cue.purpose is :seek {
      every tick in cue.note.start..cue.note.end { is_in_passage(cues, tick) }
    }
  }
}

pub const tenth_of_a_second = ticks_per_second / 10

// Whether that tick is part of a tenth of a second that's loud all through.
pub spec fn is_in_passage(cues: [Cue], tick: Int) -> Bool {
  any start in 0..=max_tick - tenth_of_a_second {
    end = start + tenth_of_a_second
    start <= tick < end and is_loud_during(cues, start, end)
  }
}

// The music is loud all through every seek. This is as much of seeks_are_in_passages as a schedule
// can promise by itself.
pub spec fn seeks_are_covered(cues: [Cue]) -> Bool {
  every cue in cues {
    if cue.purpose is :seek { is_loud_during(cues, cue.note.start, cue.note.end) }
  }
}

pub spec fn is_loud_during(cues: [Cue], start: Int, end: Int) -> Bool {
  every tick in start..end { is_loud_at(cues, tick) }
}

// Whether the notes that are played at that tick have the power of one fortissimo note.
pub spec fn is_loud_at(cues: [Cue], tick: Int) -> Bool { power_at(cues, tick) >= 112 * 112 }

pub spec fn power_at(cues: [Cue], tick: Int) -> Int {
  cues.sum(cue => if cue.purpose is :play { power_of(cue.note, tick) } else { 0 })
}

pub spec fn power_of(note: Note, tick: Int) -> Int {
  claim result >= 0

  if note.start <= tick < note.end { note.loudness * note.loudness } else { 0 }
}

// A note is left out only if every motor that reaches it is playing another, of no lower a part.
pub spec fn has_no_motor(motors: [Motor], cues: [Cue], note: Note) -> Bool {
  every at, motor in motors {
    if reaches(motor, note.pitch) { is_held_against(at, cues, note) }
  }
}

// A note is cut only for a higher part's, which begins on its motor as it ends.
pub spec fn cuts_are_for_higher_parts(cues: [Cue]) -> Bool {
  every cut in cues {
    if cut.is_cut() {
      any cause in cues { displaces(cause, cut) }
    }
  }
}

pub spec fn displaces(cause: Cue, cut: Cue) -> Bool {
  cause.purpose is :play
    and cause.motor == cut.motor
    and cause.note.start == cut.note.end
    and cause.note.rank < cut.note.rank
}

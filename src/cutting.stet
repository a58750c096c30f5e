// Chooses the motor that a note takes from a lower part, when no free one reaches it.
import ./schedule { Schedule }
import ./score { Note }

// Whether the motor reaches the note, and is playing a lower part.
pub spec fn may_take(schedule: Schedule, motor: Size, note: Note) -> Bool {
  motor < schedule.players.size
    and schedule.players[motor].range.has(note.pitch)
    and schedule.note_on(motor, note.start) is some(playing)
    and playing.rank > note.rank
}

pub fn choose_motor(schedule: Schedule, note: Note) -> Size? {
  claim match result {
    none => every motor in 0..schedule.players.size { not may_take(schedule, motor, note) }
    some(motor) => may_take(schedule, motor, note)
  }

  // No lower part was there to be cut.
  claim if result is some(motor) and schedule.note_on(motor, note.start) is some(cut) {
    every other in 0..schedule.players.size {
      if may_take(schedule, other, note) and schedule.note_on(other, note.start) is some(spared) {
        spared.rank <= cut.rank
      }
    }
  }

  var best: (Size, Cost)? = none
  for motor in 0..schedule.players.size {
    invariant match best {
      none => every other in 0..motor { not may_take(schedule, other, note) }
      some((chosen, least)) => may_take(schedule, chosen, note)
        and schedule.note_on(chosen, note.start) is some(cut)
        and least.importance == -cut.rank
        and every other in 0..motor {
          if may_take(schedule, other, note)
              and schedule.note_on(other, note.start) is some(spared) {
            spared.rank <= cut.rank
          }
        }
    }

    cost = cost_of_taking(schedule, motor, note) else continue
    if best is some((_, least)) and least <= cost { continue }
    best = (motor, cost)
  }

  (cheapest, _) = try best
  cheapest
}

// What it costs to cut a motor's note. These are compared in order, and lower is better.
data Cost {
  importance: Int,  // Of the cut note's part. It's the rank negated, since the highest rank is 0.
  misfit: Int,      // The new note's Fit on that motor.
  end: Int,         // When the cut note would have ended.
}

Cost is Ordered

fn cost_of_taking(schedule: Schedule, motor: Size, note: Note) -> Cost? {
  claim (result is not none) == may_take(schedule, motor, note)

  playing = try schedule.note_on(motor, note.start)
  if playing.rank <= note.rank or not schedule.players[motor].range.has(note.pitch) { return none }
  fit = schedule.player_if_cut(motor, note.start).minded_fit(note)
  Cost { importance: -playing.rank, misfit: Int(fit), end: playing.end }
}

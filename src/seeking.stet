// Repositions idle heads while the music is loud enough to hide them.
//
// A seek runs to the nearer end of the track and one step back. That gets the click over with, and
// leaves one step less than the whole track ahead.
import ./phase
import ./pitch { Pitch, Range, rate_of }
import ./player { Player }
import ./rules
import ./schedule { Cue, Schedule }
import ./score { Note }
import ./ticks { Tick }

const seek_loudness = 12

// A stretch of time in which no note starts or ends, and the notes that sound all through it.
pub data Cover { start: Tick, end: Tick, sounding: [Note] } where start < end

pub fn reposition(edit schedule: Schedule, cover: Cover, upcoming: [Note]) {
  proved require schedule.has_started_by(cover.start) and schedule.has_settled_by(cover.start)
  proved require rules.is_loud_during(schedule.cues, cover.start, cover.end)

  claim schedule.has_started_by(cover.start) and schedule.has_settled_by(cover.end)
  claim schedule.keeps_free(old schedule, cover.end)
  claim (old schedule.cues).is_prefix_of(schedule.cues)
  claim every cue in schedule.cues[old schedule.cues.size..] {
    cue.purpose is :seek
      and not cue.is_cut()
      and cover.start <= cue.note.start
      and cue.note.end <= cover.end
  }

  claim every tick: Tick {
    rules.power_at(schedule.cues, tick) == rules.power_at(old schedule.cues, tick)
  }

  claim every note: Note {
    schedule.times_played(note) == (old schedule).times_played(note)
  }

  for motor in 0..schedule.players.size {
    if propose(motor, schedule.players[motor], cover, upcoming) is some(cue) { schedule.seek(cue) }
  }
}

// As much of a seek as fits under the cover, if the motor is idle and would gain by one.
fn propose(motor: Size, player: Player, cover: Cover, upcoming: [Note]) -> Cue? {
  claim if result is some(cue) {
    cue.motor == motor
      and cue.purpose is :seek
      and not cue.is_cut()
      and player.can_take(cue.note)
      and cue.note.start == cover.start
      and cue.note.end <= cover.end
  }

  if player.free_at > cover.start or not needs_room(player, upcoming) { return none }
  turns = player.head.turned().room() < player.head.room()
  pitch = disguise(player.range, cover.sounding)
  rate = rate_of(pitch)
  distance = player.head.turned_if(turns).room() + 1
  steps = min(distance, phase.periods_in(cover.end - cover.start, rate))
  if steps == 0 { return none }
  end = cover.start + phase.length_of(steps, rate)
  note = Note { start: cover.start, end, pitch, loudness: seek_loudness }
  Cue { motor, note, turns, purpose: :seek }
}

// Whether over half of the track is used up, or a long note is coming that a seek would make fit.
fn needs_room(player: Player, upcoming: [Note]) -> Bool {
  room = player.head.room()
  room_after = player.head.travel - 1
  2 * room < room_after or upcoming.any(note => {
    note.is_long() and player.range.has(note.pitch) and room < note.steps() <= room_after
  })
}

// A moving head can't help singing, so it doubles a note of the chord, in the fastest octave that
// it can. If it reaches none of them, it just hurries.
fn disguise(range: Range, sounding: [Note]) -> Pitch {
  claim range.has(result)

  for pitch in reverse range.low..range.high + 1 {
    if sounding.any(note => note.pitch % 12 == pitch % 12) { return pitch }
  }

  range.high
}

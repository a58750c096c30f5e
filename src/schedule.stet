// What each motor is to do, and when. Whatever the planner decides has to get past these claims.
import ./forecast { head_after }
import ./head { Head }
import ./player { Player }
import ./rules
import ./score { Note }
import ./shelf { Motor }
import ./ticks { Tick }

// A motor runs either to play a note of the score, or to reposition its head.
pub type Purpose = play | seek

// One run of one motor.
pub data Cue {
  motor: Size,
  note: Note,   // As it's really played.
  turns: Bool,  // Whether the head turns round before its first step.
  purpose: Purpose = :play,
  uncut_end: Tick? = none,  // When the note would have ended, if it was cut for a higher part.
} where if uncut_end is some(end) { note.end < end }

pub fn Cue.is_cut(self) -> Bool { @uncut_end is not none }

// The note as it was when it chose its motor.
pub fn Cue.uncut(self) -> Note { Note { ..@note, end: @uncut_end else @note.end } }

fn Cue.cut_at(self, tick: Tick) -> Cue {
  Cue { ..self, note: Note { ..@note, end: tick }, uncut_end: @uncut().end }
}

// Which cue a motor was given last, and where its head was before that.
data Latest { at: Size, head: Head }

pub type Schedule {
  pub readonly motors: ProofOnly<List<Motor>>,
  pub readonly players: List<Player>,  // As they'll be after the last cue.
  pub readonly cues: List<Cue>,
  latest: List<Latest?>,  // One for each motor.
}
  claim every cue in @cues {
    cue.motor < @players.size and cue.note.end <= @players[cue.motor].free_at
  }

  // Each player has the range and the travel that the shelf gave its motor.
  claim @players.size == @motors.size
  claim every at, motor in @motors {
    @players[at].range == motor.range and @players[at].head.travel == motor.travel
  }

  // Each player is as the cues leave it.
  claim every at, motor in @motors { @players[at].head == head_after(motor.travel, at, @cues) }
  claim every at, player in @players {
    player.free_at == 0 or any cue in @cues { cue.motor == at and cue.note.end == player.free_at }
  }

  claim @latest.size == @motors.size
  claim every motor, slot in @latest {
    match slot {
      none => @players[motor].free_at == 0
      some(latest) => latest.at < @cues.size
        and @cues[latest.at].motor == motor
        and @cues[latest.at].note.end == @players[motor].free_at
        and latest.head == head_after(@motors[motor].travel, motor, @cues[..latest.at])
        and every later in latest.at + 1..@cues.size { @cues[later].motor != motor }
    }
  }

  claim rules.is_playable(@motors, @cues)
  claim rules.long_notes_fit(@motors, @cues)
  claim rules.names_are_heeded(@motors, @cues)
  claim rules.seeks_are_covered(@cues)

pub fn Schedule.new(motors: [Motor]) -> Schedule {
  claim result.motors == motors and result.cues == []

  Schedule {
    motors: proof_only(motors),
    players: motors.map(motor => Player(motor)),
    cues: [],
    latest: List.filled(motors.size, none),
  }
}

// Whether no cue starts after that tick.
pub spec fn Schedule.has_started_by(self, tick: Int) -> Bool {
  every cue in @cues { cue.note.start <= tick }
}

// Whether no seek goes on past that tick.
pub spec fn Schedule.has_settled_by(self, tick: Int) -> Bool {
  every cue in @cues { cue.purpose is :play or cue.note.end <= tick }
}

// Whether the motor is free and in range and, for a long note, no other such motor fits it better.
pub spec fn may_play(players: [Player], motor: Int, note: Note) -> Bool {
  0 <= motor < players.size and players[motor].can_take(note) and every rival in players {
    if note.is_long() and rival.can_take(note) {
      Int(players[motor].fit(note)) <= Int(rival.fit(note))
    }
  }
}

// Whether the note's named motor could take it, and this other one has no better fit to offer.
pub spec fn slights_name(players: [Player], motor: Size, note: Note) -> Bool {
  note.named_motor is some(named)
    and named != motor
    and named < players.size
    and motor < players.size
    and players[named].can_take(note)
    and not (note.is_long() and Int(players[motor].fit(note)) < Int(players[named].fit(note)))
}

pub fn Schedule.play(edit self, motor: Size, note: Note) {
  proved require may_play(@players, motor, note) and not slights_name(@players, motor, note)
  proved require @has_started_by(note.start) and @has_settled_by(note.start)
  claim @cues == old @cues + [Cue { motor, note, turns: (old @players)[motor].should_turn(note) }]

  // No click breaks a long note that any free motor had the room for, in either direction.
  claim every rival in old @players {
    if note.is_long()
        and rival.can_take(note)
        and note.steps() <= max(rival.head.position, rival.head.travel - rival.head.position) {
      (@players[motor].head.position - (old @players)[motor].head.position).abs() == note.steps()
    }
  }

  @add(Cue { motor, note, turns: @players[motor].should_turn(note) })
}

pub fn Schedule.seek(edit self, cue: Cue) {
  proved require cue.purpose is :seek and not cue.is_cut() and @has_started_by(cue.note.start)
  proved require cue.motor < @players.size and @players[cue.motor].can_take(cue.note)
  proved require rules.is_loud_during(@cues, cue.note.start, cue.note.end)

  @add(cue)
}

fn Schedule.add(edit self, cue: Cue) {
  proved require @has_started_by(cue.note.start)
  proved require cue.motor < @players.size and @players[cue.motor].can_take(cue.note)
  proved require if cue.purpose is :play and rules.is_long(cue.uncut()) {
    rules.fits_best(@motors, @cues, cue)
  }

  proved require if cue.purpose is :play {
    rules.heeds_name(@motors, @cues, cue.motor, cue.uncut())
  }

  proved require if cue.purpose is :seek {
    rules.is_loud_during(@cues, cue.note.start, cue.note.end)
  }

  @latest[cue.motor] = Latest { at: @cues.size, head: @players[cue.motor].head }
  @players[cue.motor].perform(cue.note, cue.turns)
  @cues.push(cue)
}

// The motor's latest note, if that goes on past the tick.
pub fn Schedule.note_on(self, motor: Size, tick: Tick) -> Note? {
  note = @cues[(try @latest[motor]).at].note
  if tick < note.end { note } else { none }
}

// How the motor would stand, if its note ended at that tick.
pub fn Schedule.player_if_cut(self, motor: Size, tick: Tick) -> Player {
  latest = @latest[motor] else panic("the motor is playing")
  cue = @cues[latest.at].cut_at(tick)
  var player = Player { ..@players[motor], head: latest.head }
  player.perform(cue.note, cue.turns)
  player
}

// Ends the motor's note at that tick, and returns it as it was.
pub fn Schedule.cut(edit self, motor: Size, tick: Tick) -> Note {
  proved require motor < @players.size and @has_started_by(tick) and @has_settled_by(tick)
  proved require @note_on(motor, tick) is some(note) and note.start < tick
  claim @motors == old @motors
  claim @players == (old @players).with_item_at(motor, (old self).player_if_cut(motor, tick))
  claim (old @latest)[motor] is some(latest)
    and @cues == (old @cues).with_item_at(latest.at, (old @cues)[latest.at].cut_at(tick))
    and result == (old @cues)[latest.at].note

  latest = @latest[motor] else panic("the motor is playing")
  cue = @cues[latest.at]
  spec changed = @cues.with_item_at(latest.at, cue.cut_at(tick))
  prove every other, it in @motors {
    every count in 0..=@cues.size {
      if other != motor or count <= latest.at {
        head_after(it.travel, other, changed[..count])
          == head_after(it.travel, other, @cues[..count])
      }
    }
  } by {
    forecast.others_are_unmoved(it.travel, other, @cues, changed, count)
  }

  proof forecast.head_rests(@motors[motor].travel, changed, latest.at, changed.size)
  @players[motor] = @player_if_cut(motor, tick)
  @cues[latest.at] = cue.cut_at(tick)
  cue.note
}

pub spec fn Schedule.times_played(self, note: Note) -> Int {
  @cues.count(cue => cue.purpose is :play and cue.uncut() == note)
}

// Whether every motor that was going to be free at that tick still is.
pub spec fn Schedule.keeps_free(self, before: Schedule, tick: Int) -> Bool {
  @players.size == before.players.size and every motor, player in @players {
    player.free_at <= max(before.players[motor].free_at, tick)
  }
}

// Turns a score into cues for the motors.
import ./cutting
import ./lookahead
import ./passages { Burst, Bursts, Passage }
import ./rules
import ./schedule { Cue, Schedule }
import ./score { Note, is_loud }
import ./seating { Seating }
import ./seeking { Cover }
import ./shelf { Motor }
import ./ticks { Tick, max_tick }

// A note that lost its motor, and the note of a higher part that took it.
pub data Cut { note: Note, cause: Note }

pub type Plan {
  pub readonly schedule: Schedule,
  pub readonly left_out: List<Note> = [],
  pub readonly cuts: List<Cut> = [],
  bursts: Bursts = Bursts(),
  now: Tick = 0,              // How far the planning has got.
  sounding: List<Note> = [],  // The notes that are being played then.
}
  claim every note in @sounding { note.start <= @now < note.end }
  claim @schedule.has_started_by(@now) and @schedule.has_settled_by(@now)

  // From now on, the notes that count as sounding are as loud as those that were really scheduled.
  claim every tick in @now..max_tick {
    @sounding.sum(note => rules.power_of(note, tick)) == rules.power_at(@schedule.cues, tick)
  }

  claim every note in @left_out { note.start <= @now }
  claim every note in @left_out { rules.has_no_motor(@schedule.motors, @schedule.cues, note) }

  claim rules.cuts_are_for_higher_parts(@schedule.cues)

  // The cuts that are listed are just those that were made.
  claim every note: Note {
    @cuts.count(cut => cut.note == note)
      == @schedule.cues.count(cue => cue.is_cut() and cue.uncut() == note)
  }

  // The bursts are just where it has been loud so far, and each seek is inside a passage.
  claim every tick in 0..max_tick {
    @bursts.include(tick) == (tick < @now and rules.is_loud_at(@schedule.cues, tick))
  }

  claim @bursts.are_over_by(@now)
  claim every cue in @schedule.cues {
    if cue.purpose is :seek { @bursts.hide(cue.note) }
  }

pub fn plan(motors: [Motor], notes: [Note]) -> Plan {
  claim result.schedule.motors == motors and result.now == max_tick
  claim every end: Tick {
    if notes.all(note => note.end <= end) { result.is_over_by(end) }
  }

  // Every note is either scheduled or listed as left out, exactly once. Only a cut changes it.
  claim every written: Note {
    result.mentions(written) == notes.count(note => note == written)
  }

  claim rules.choose_in_turn(result.schedule.cues)
  claim rules.seeks_are_in_passages(result.schedule.cues)

  // The chart shades the whole of each loud passage, and no shorter burst.
  claim every tick in 0..max_tick {
    passages.is_within(result.loud_passages(), tick)
      == rules.is_in_passage(result.schedule.cues, tick)
  }

  // In a chord, the highest part chooses first, then the longest note, and then the highest.
  queue = notes.sorted_by(note => (note.start, note.rank, -note.end, -note.pitch))
  var planned = Plan { schedule: Schedule(motors) }, seating = Seating([], [])
  for at, note in queue {
    invariant every written: Note {
      planned.mentions(written) == queue[..at].count(done => done == written)
    }

    invariant every cue in planned.schedule.cues {
      every waiting in queue[at..] { rules.may_precede(cue, waiting) }
    }

    planned.advance(note.start, queue[at..])
    if at == 0 or queue[at - 1].start < note.start {
      chord = queue[at..queue.partition_point(next => next.start <= note.start)]
      seating = Seating(planned.schedule.players, chord)
    }

    planned.assign(note, lookahead.window(queue[at + 1..], note.start), edit seating)
  }

  planned.advance(max_tick, [])
  proof passages.agree_with_rules(planned.bursts, planned.schedule.cues)
  planned
}

pub fn Plan.loud_passages(self) -> List<Passage> { @bursts.passages() }

spec fn Plan.mentions(self, written: Note) -> Int {
  @left_out.count(note => note == written) + @schedule.times_played(written)
}

pub spec fn Plan.is_over_by(self, end: Int) -> Bool {
  @sounding.all(note => note.end <= end) and @schedule.cues.all(cue => cue.note.end <= end)
}

// Lets time pass up to the next note, and repositions heads wherever it's loud for long enough.
fn Plan.advance(edit self, until: Tick, remaining: [Note]) {
  proved require @now <= until
  claim @now == until
  claim every end: Tick {
    if (old self).is_over_by(end) { @is_over_by(end) }
  }

  claim every written: Note { @mentions(written) == (old self).mentions(written) }

  // Only seeks are added.
  claim (old @schedule.cues).is_prefix_of(@schedule.cues)
  claim every cue in @schedule.cues[old @schedule.cues.size..] {
    cue.purpose is :seek and not cue.is_cut()
  }

  // No seek is still going when the next note is due.
  claim @schedule.keeps_free(old @schedule, until)

  while @now < until {
    end = min(until, @sounding.map(note => note.end).min() else until)
    prove every tick in @now..end { rules.is_loud_at(@schedule.cues, tick) == is_loud(@sounding) }
    if is_loud(@sounding) {
      burst = @bursts.extend(Burst { start: @now, end })
      if burst.is_passage() {
        cover = Cover { start: @now, end, sounding: @sounding }

        // This is the heads' only chance under this cover, so they look ahead from its end.
        seeking.reposition(edit @schedule, cover, lookahead.window(remaining, end))
      }
    }

    @sounding.retain(note => note.end > end)
    @now = end
  }
}

fn Plan.assign(edit self, note: Note, upcoming: [Note], edit seating: Seating) {
  proved require note.start == @now
  proved require every cue in @schedule.cues { rules.may_precede(cue, note) }

  // A note is left out, or cuts another, only if no free motor reaches it.
  claim if (old @schedule.players).any(player => player.can_take(note)) {
    @left_out == old @left_out and @cuts == old @cuts
  }

  claim @now == old @now and @schedule.motors == old @schedule.motors
  claim every end: Tick {
    if (old self).is_over_by(end) and note.end <= end { @is_over_by(end) }
  }

  claim every written: Note {
    @mentions(written) == (old self).mentions(written) + Int(note == written)
  }

  claim @schedule.cues.size <= old @schedule.cues.size + 1
  claim every at, cue in @schedule.cues {
    if at < old @schedule.cues.size {
      cue.uncut() == (old @schedule.cues)[at].uncut()
        and cue.purpose == (old @schedule.cues)[at].purpose
    } else {
      cue.uncut() == note
    }
  }

  if lookahead.choose_motor(@schedule.players, note, upcoming, edit seating) is some(motor) {
    @schedule.play(motor, note)
    @sounding.push(note)
  } else if cutting.choose_motor(@schedule, note) is some(motor) {
    @take_over(motor, note)
  } else {
    @left_out.push(note)
  }
}

fn Plan.take_over(edit self, motor: Size, cause: Note) {
  proved require cause.start == @now
  proved require @schedule.players.all(player => not player.can_take(cause))
  proved require cutting.may_take(@schedule, motor, cause)
  proved require every cue in @schedule.cues { rules.may_precede(cue, cause) }

  note = @schedule.cut(motor, @now)
  @sounding.remove(@sounding.find(note) else panic("a note that's cut was sounding"))
  @cuts.push(Cut { note, cause })
  @schedule.play(motor, cause)
  @sounding.push(cause)

  // If the note that was cut had kept another out, so does the one that took its place.
  spec last = @schedule.cues[@schedule.cues.size - 1]
  prove every missed in @left_out {
    every at, cue in old @schedule.cues {
      if rules.holds_against(cue, missed) {
        (@schedule.cues[at].motor == cue.motor and rules.holds_against(@schedule.cues[at], missed))
          or (last.motor == cue.motor and rules.holds_against(last, missed))
      }
    }
  }
}

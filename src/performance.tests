// An audit of whole performances against the rules in NOTES.md. It goes by the steps that the timer
// really took, and uses none of the planner's forecasts.
import random
import ./notation
import ./planner { Cut }
import ./samples {
  Concert, concert_end, concert_parts, demo, motor_of, naming, note_at, ranked, recording_of,
  steps_of,
}
import ./score { Note }
import ./shelf
import ./timer { Step }

type Witness { motor: Motor, cues: List<Cue>, steps: List<Step> = [] }

fn audit(motors: [Motor], notes: [Note]) {
  plan = planner.plan(motors, notes)
  cues = plan.schedule.cues
  var witnesses = List.filled_by(motors.size, at => {
    Witness { motor: motors[at], cues: cues.filter(cue => cue.motor == at) }
  })

  var timer = Timer(motors, cues)
  timer.run(ticks.max_tick, step => witnesses[step.cue.motor].steps.push(step))
  for witness in witnesses { witness.check_motion() }

  played = cues.filter(cue => cue.purpose is :play).map(cue => cue.note)
  expect played.size + plan.left_out.size == notes.size
  for note in notes {
    in_full = cues.count(cue => cue.purpose is :play and not cue.is_cut() and cue.note == note)
    expect in_full
        + plan.cuts.count(cut => cut.note == note)
        + plan.left_out.count(it => it == note)
      == notes.count(it => it == note)
  }

  for note in plan.left_out {
    expect not witnesses.any(witness => witness.was_free_for(note))
    expect not witnesses.any(witness => witness.was_playing_below(note))
  }

  expect plan.cuts == cuts_made(witnesses, cues)
  expect plan.cuts.size == cues.count(cue => cue.is_cut())
  check_names(witnesses, cues)
  for cue in cues {
    match cue.purpose {
      :play => check_choice(witnesses, cue)
      :seek => check_cover(played, cue.note)
    }
  }
}

fn Witness.check_motion(self) {
  var position = 0, direction = 1
  for step in @steps {
    expect 0 <= step.position <= @motor.travel
    if step.reversed { direction = -direction }
    position += direction
    expect step.position == position
  }

  for at, cue in @cues {
    expect at == 0 or @cues[at - 1].note.end <= cue.note.start
    expect @motor.range.low <= cue.note.pitch <= @motor.range.high
    hertz = 27.5 * F64(2).pow(F64(cue.note.pitch - 21) / 12.0)
    periods = hertz * F64(cue.note.end - cue.note.start) / 48_000.0
    expect (F64(@steps_during(cue.note).size) - periods).abs() < 1.0
  }
}

fn Witness.steps_before(self, tick: Int) -> [Step] {
  @steps[..@steps.partition_point(step => step.tick < tick)]
}

fn Witness.steps_during(self, note: Note) -> [Step] {
  @steps_before(note.end)[@steps_before(note.start).size..]
}

// Only another note of the score can excuse a motor. A seek can't.
fn Witness.was_free_for(self, note: Note) -> Bool {
  @motor.range.low <= note.pitch <= @motor.range.high
    and not @cues.any(cue => cue.purpose is :play and cue.note.start <= note.start < cue.note.end)
}

fn Witness.was_playing_below(self, note: Note) -> Bool {
  @motor.range.low <= note.pitch <= @motor.range.high
    and @cues.any(cue => cue.note.rank > note.rank and cue.note.start <= note.start < cue.note.end)
}

// How many steps the head had ahead of it at that tick.
fn Witness.room_at(self, tick: Int) -> Int {
  history = @steps_before(tick)
  position = history.last()?.position else 0
  is_outward = history.count(step => step.reversed) % 2 == 0
  if is_outward { @motor.travel - position } else { position }
}

// 0 if the note had room ahead or is short, 1 if it had room behind, and otherwise 2.
fn Witness.fit_for(self, note: Note) -> Int {
  ahead = @room_at(note.start)
  needed = if note.end - note.start < 24_000 { 0 } else { note.steps() }
  if needed <= ahead { 0 } else if needed <= @motor.travel - ahead { 1 } else { 2 }
}

// A note passes over a named motor that's free and in range only for one that fits it better.
fn check_names(witnesses: [Witness], cues: [Cue]) {
  var free_at = List.filled(witnesses.size, 0)
  for cue in cues.filter(cue => cue.purpose is :play) {
    note = cue.uncut()
    if note.named_motor is some(named) and cue.motor != named and free_at[named] <= note.start {
      range = witnesses[named].motor.range
      expect not (range.low <= note.pitch <= range.high)
        or witnesses[cue.motor].fit_for(note) < witnesses[named].fit_for(note)
    }

    free_at[cue.motor] = note.end
  }
}

// Finds the notes that took a motor from another, and checks that each took the right one.
fn cuts_made(witnesses: [Witness], cues: [Cue]) -> List<Cut> {
  var latest: List<Cue?> = List.filled(witnesses.size, none), cuts = List<Cut>()
  for cue in cues {
    if latest[cue.motor] is some(victim) and victim.is_cut() {
      expect victim.note.end == cue.note.start and victim.note.rank > cue.note.rank
      expect cue.purpose is :play and cue.motor == motor_to_take(witnesses, latest, cue.uncut())
      cuts.push(Cut { note: victim.uncut(), cause: cue.uncut() })
    }

    latest[cue.motor] = cue
  }

  cuts
}

fn motor_to_take(witnesses: [Witness], latest: [Cue?], note: Note) -> Int? {
  var choices = List<(Int, Int, Int, Int)>()
  for at, witness in witnesses {
    if not (witness.motor.range.low <= note.pitch <= witness.motor.range.high) { continue }
    held = (try latest[at]).uncut()
    if held.end <= note.start { return none }
    choices.push((-held.rank, witness.fit_for(note), held.end, at))
  }

  (try choices.min()).3
}

fn check_choice(witnesses: [Witness], cue: Cue) {
  if cue.uncut().end - cue.note.start < 24_000 { return }
  steps = witnesses[cue.motor].steps_during(cue.note)
  needed = if cue.is_cut() { cue.uncut().steps() } else { steps.size }
  for rival in witnesses {
    if not rival.was_free_for(cue.note) { continue }
    ahead = rival.room_at(cue.note.start)
    if needed <= ahead { expect not steps.any(step => step.reversed) }
    if needed <= rival.motor.travel - ahead { expect not steps[1..].any(step => step.reversed) }
  }
}

// The music can only get softer when a note ends, so those are the times to look at.
fn is_loud_between(played: [Note], start: Int, end: Int) -> Bool {
  endings = played.map(note => note.end).filter(tick => start < tick < end)
  (endings + [start]).all(tick => {
    played.sum(note => if note.start <= tick < note.end { note.loudness.pow(2) } else { 0 })
      >= 112 * 112
  })
}

// A loud passage can only begin with a note.
fn check_cover(played: [Note], seek: Note) {
  expect played.reversed().any(first => {
    first.start <= seek.start
      and is_loud_between(played, first.start, max(first.start + 4800, seek.end))
  })
}

test "small, crowded concerts keep the rules" (concert: Concert) {
  audit(concert.motors(), concert.notes())
}

test "concerts with ranks keep the rules, on few enough motors that notes are cut" (
  concert: Concert,
) {
  audit(concert.motors().first_items(each(1, 3, 100)), concert.ranked_notes())
}

test "concerts whose parts name motors keep the rules" (concert: Concert, seed: u32) {
  var rng = random.new(seed)
  motors = concert.motors().first_items(each(2, 4, 100))
  names = List.filled_by(concert_parts, _ => rng.below(motors.size + 1))
  audit(motors, concert.ranked_notes().map(note => {
    if names[note.part] < motors.size { naming(names[note.part], note) } else { note }
  }))
}

test "ragged concerts on the standard shelf keep the rules" (seed: u32) {
  var rng = random.new(seed)
  notes = List.filled_by(120, _ => {
    start = rng.below(480_000)
    length = 1 + rng.below(1 << (8 + rng.below(10)))
    Note { start, end: start + length, pitch: rng.below(128), loudness: 1 + rng.below(127) }
  })

  audit(shelf.parse(shelf.standard), notes)
  audit(shelf.parse(shelf.standard), notes.map(note => ranked(rng.below(4), note)))
  audit(shelf.parse(shelf.standard), notes.map(note => naming(rng.below(10), note)))
}

test "extreme pitches, lengths and travels keep the rules at the very end of the longest score" (
  seed: u32,
) {
  var rng = random.new(seed)
  travels = [1, 2, 6271, 6272, (1 << 32) - 1]  // Half a second of the top pitch is 6,272 steps.
  lengths = [1, 2, 23_999, 24_000]
  motors = List.filled_by(3, _ => motor_of(travels[rng.below(travels.size)]))
  notes = List.filled_by(8, _ => {
    end = ticks.max_tick - 24_000 * rng.below(3) - rng.below(2)
    start = end - lengths[rng.below(lengths.size)]
    Note { start, end, pitch: 127 * rng.below(2), loudness: 111 + rng.below(2) }
  })

  audit(motors, notes)
  audit(motors, notes.map(note => ranked(rng.below(3), note)))
}

test "the demo keeps the rules, and none of it is left out" {
  (motors, notes) = (shelf.parse(shelf.standard), notation.parse(demo).notes)
  audit(motors, notes)
  plan = planner.plan(motors, notes)
  expect plan.left_out == [] and plan.schedule.cues.any(cue => cue.purpose is :seek)
}

// Goes by the positions alone, and not by what the steps say of themselves.
fn reversal_ticks(motors: [Motor], cues: [Cue], motor: Size) -> List<Int> {
  var position = 0, direction = 1, reversals = List<Int>()
  for step in steps_of(motors, cues).filter(step => step.cue.motor == motor) {
    if step.position - position != direction { reversals.push(step.tick) }
    (position, direction) = (step.position, step.position - position)
  }

  reversals
}

test "a note that's cut sounds just as if it had been written shorter" {
  motors = [motor_of(100)]
  (held, cause) = (ranked(1, note_at(0, 2500)), note_at(1000, 1200, pitch: 50))
  cut = planner.plan(motors, [held, cause]).schedule.cues
  shorter = planner.plan(motors, [note_at(0, 1000), cause]).schedule.cues
  expect cut[0].is_cut()
  expect recording_of(motors, cut, concert_end) == recording_of(motors, shorter, concert_end)
}

test "a motor's click is heard in the audio at each of its reversals, and nowhere else" {
  motors = shelf.parse("low floppy C1 B3 70 40\nhigh disc C4 C6 150 40")
  notes = notation.parse("a: A2 A2:2 r:1 E2:2\nb: p A4:3 ff C5").notes
  cues = planner.plan(motors, notes).schedule.cues
  expect cues.any(cue => cue.turns) and cues.any(cue => cue.purpose is :seek)

  motor = each(0, 1)
  var muffled = copy motors
  muffled[motor].click = 0
  with_clicks = recording_of(motors, cues, concert_end)
  without = recording_of(muffled, cues, concert_end)
  reversals = reversal_ticks(motors, cues, motor)
  expect reversals.size >= 4
  for tick in reversals {
    expect with_clicks[2 * tick..][..8] != without[2 * tick..][..8]
  }

  for sample, level in with_clicks {
    tick = sample / 2
    if level != without[sample] { expect reversals.any(at => at <= tick < at + click_ticks) }
  }
}

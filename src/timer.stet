// The one loop that drives every motor. Most ticks carry on no accumulator, so it leaps from each
// carry to the next. The tests have the plain loop that visits every tick.
import ./forecast { head_after, head_during, reverses, tick_of }
import ./head { Head }
import ./phase { Accumulator }
import ./pitch { rate_of }
import ./rules
import ./schedule { Cue }
import ./shelf { Motor }
import ./ticks { Tick }

// A step is timed to this fraction of a tick. Timed to whole ticks, high notes would sound rough.
pub const tick_parts = 16

pub data Step {
  cue: Cue,
  tick: Tick,
  lateness: Int,  // How many parts of a tick earlier it was really due.
  position: Int,  // Where it left the head.
  reversed: Bool,
}

type Run { cue: Cue, accumulator: Accumulator, at: ProofOnly<Size> }

type Drive {
  head: Head,
  run: Run?,
  path: ProofOnly<List<Int>> = proof_only([0]),  // Every position that the head has had.
}
  claim @path.size > 0 and @path[@path.size - 1] == @head.position
  claim last_move(@path) == if @head.heading is :outward { 1 } else { -1 }

// A head that hasn't moved yet counts as going outward.
spec fn last_move(path: [Int]) -> Int {
  if path.size < 2 { 1 } else { path[path.size - 1] - path[path.size - 2] }
}

const not_due = u32.max_value()

pub type Timer {
  motors: ProofOnly<List<Motor>>,
  cues: [Cue],
  started: Size = 0,            // How many of the cues have started.
  taken: ProofOnly<List<u32>>,  // How many steps each cue has had.
  drives: List<Drive>,
  due: List<u32>,  // The tick of each drive's next step, kept apart to be scanned as vectors.
}
  claim every method { @motors == old @motors and @cues == old @cues }
  claim rules.is_playable(@motors, @cues)
  claim @drives.size == @due.size == @motors.size
  claim @started <= @cues.size == @taken.size

  // Each cue is waiting, running or over.
  claim every at in @started..@cues.size { @taken[at] == 0 }
  claim every at, cue in @cues[..@started] {
    (@drives[cue.motor].run is some(run) and run.at == at) or @taken[at] == cue.note.steps()
  }

  // A running drive has the latest of its cues to have started.
  claim every motor, drive in @drives {
    if drive.run is some(run) {
      run.at < @started
        and run.cue == @cues[run.at]
        and run.cue.motor == motor
        and every later in run.at + 1..@started { @cues[later].motor != motor }
    }
  }

  // Each drive is just where the forecast has it.
  claim every motor, drive in @drives {
    travel = @motors[motor].travel
    match drive.run {
      none => @due[motor] == not_due and drive.head == head_after(travel, motor, @cues[..@started])
      some(run) => {
        taken = @taken[run.at]
        taken < run.cue.note.steps()
          and @due[motor] == tick_of(run.cue, taken) < run.cue.note.end
          and run.accumulator.is_on_step(taken, rate_of(run.cue.note.pitch))
          and drive.head == head_during(head_after(travel, motor, @cues[..run.at]), run.cue, taken)
      }
    }
  }

// Whether every step that's due before that tick has been taken.
pub spec fn Timer.has_reached(self, tick: Int) -> Bool {
  every at, cue in @cues {
    @taken[at] == cue.note.steps() or tick <= tick_of(cue, @taken[at])
  }
}

pub spec fn Timer.has_finished(self) -> Bool {
  every at, cue in @cues { @taken[at] == cue.note.steps() }
}

// Whether this is the step that the forecast has next for one of the cues.
spec fn Timer.is_next_of(self, at: Int, step: Step) -> Bool {
  cue = @cues.get(at) else return false
  number = @taken[at]
  start = head_after(@motors[cue.motor].travel, cue.motor, @cues[..at])
  number < cue.note.steps()
    and step.cue == cue
    and step.tick == tick_of(cue, number)
    and step.position == head_during(start, cue, Int(number) + 1).position
    and step.reversed == reverses(start, cue, number)
}

pub fn Timer.new(motors: [Motor], cues: [Cue]) -> Timer {
  proved require rules.is_playable(motors, cues)
  require every at in 1..cues.size { cues[at - 1].note.start <= cues[at].note.start }
  claim result.motors == motors and result.cues == cues and result.taken.all(steps => steps == 0)

  Timer {
    motors: proof_only(motors),
    cues,
    taken: proof_only(cues.map(_ => u32(0))),
    drives: motors.map(motor => Drive { head: Head(motor.travel), run: none }),
    due: List.filled(motors.size, not_due),
  }
}

// Takes every step that's due before that tick, in order of time and then of motor.
pub fn Timer.run(edit self, until: Int, on_step: fn(Step)) {
  proved require until <= not_due
  claim @has_reached(until)
  claim if @cues.all(cue => cue.note.end <= until) { @has_finished() }

  while @next(until) is some(step) { on_step(step) }
}

// Does nothing as it runs, but has its caller prove that no cue was cut short.
pub fn Timer.finish(self) {
  proved require @has_finished()
}

// Takes the next step, if it's due before that tick.
inline fn Timer.next(edit self, until: Int) -> Step? {
  proved require until <= not_due
  claim never panics
  claim terminates

  // The timer takes the steps that were forecast, each once, and no others.
  claim match result {
    none => @taken == old @taken
    some(step) => any at in 0..@cues.size {
      (old self).is_next_of(at, step)
        and @taken == (old @taken).with_item_at(at, u32((old @taken)[at] + 1))
    }
  }

  // It takes them in order of time, and leaves none that's due.
  claim match result {
    none => @has_reached(until)
    some(step) => step.tick < until and @has_reached(step.tick)
  }

  // The step that's heard and charted is within the travel that the shelf gave its motor.
  claim if result is some(step) {
    step.cue.motor < @motors.size and 0 <= step.position <= @motors[step.cue.motor].travel
  }

  // A head moves only by the steps that are handed out.
  claim every motor, drive in @drives {
    path = (old @drives)[motor].path
    if result is some(step) and step.cue.motor == motor {
      drive.path == path + [step.position]
    } else {
      drive.path == path
    }
  }

  // A step is a reversal exactly when the head moves the other way from its last step.
  claim if result is some(step) {
    (move, previous) =
      (last_move(@drives[step.cue.motor].path), last_move((old @drives)[step.cue.motor].path))
    move == if step.reversed { -previous } else { previous }
  }

  loop {
    decreases @cues.size - @started

    next_step = earliest(@due)
    if @cues.get(@started) is some(cue) and cue.note.start <= next_step {
      @start(cue)
    } else if next_step < until {
      // Nothing is due any sooner: neither a running drive's step, nor a waiting cue.
      prove @has_reached(next_step)
      return @step(@due.find(next_step) else panic("the earliest tick is one of them"))
    } else {
      return none
    }
  }
}

simd fn earliest(due: [u32]) -> u32 {
  claim every tick in due { result <= tick }
  claim result == not_due or due.has(result)

  var first = not_due
  for tick in due { first = min(first, tick) }
  first
}

fn Timer.start(edit self, cue: Cue) {
  proved require @cues.get(@started) == cue and cue.note.start <= @due[cue.motor]
  require @drives[cue.motor].run is none

  @drives[cue.motor].run = Run {
    cue,
    accumulator: Accumulator(rate_of(cue.note.pitch)),
    at: proof_only(@started),
  }

  @due[cue.motor] = u32(cue.note.start)
  @started += 1
}

fn Timer.step(edit self, motor: Size) -> Step {
  claim never allocates
  claim if (old self).has_reached(result.tick) { @has_reached(result.tick) }
  claim result.cue.motor == motor and result.tick == (old @due)[motor]
  claim (old @drives)[motor].run is some(run)
    and (old self).is_next_of(run.at, result)
    and @taken == (old @taken).with_item_at(run.at, u32((old @taken)[run.at] + 1))

  claim every at, moved in @drives {
    path = (old @drives)[at].path
    if at == motor { moved.path == path + [result.position] } else { moved.path == path }
  }

  // The step that's heard and charted is a single one, and is on the track.
  claim 0 <= result.position <= (old @drives)[motor].head.travel
  claim (result.position - (old @drives)[motor].head.position).abs() == 1

  now = Int(@due[motor])
  edit drive = @drives[motor]
  edit run = drive.run else panic("only a running drive is due")
  cue = run.cue
  spec travel = @motors[motor].travel
  proof forecast.one_step(head_after(travel, motor, @cues[..run.at]), cue, @taken[run.at])
  proof forecast.head_rests(travel, @cues, run.at, @started)
  @taken = proof_only(@taken.with_item_at(run.at, u32(@taken[run.at] + 1)))
  heading = drive.head.heading
  drive.head = drive.head.turned_if(cue.turns and now == cue.note.start).stepped()
  drive.path = proof_only(drive.path + [drive.head.position])
  lateness = run.accumulator.lateness(tick_parts)
  next = now + run.accumulator.run_to_carry()
  if next < cue.note.end {
    @due[motor] = u32(next)
  } else {
    @due[motor] = not_due
    drive.run = none
  }

  Step {
    cue,
    tick: now,
    lateness,
    position: drive.head.position,
    reversed: drive.head.heading != heading,
  }
}

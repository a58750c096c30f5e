// The one loop that drives every motor. Most ticks carry on no accumulator, so it leaps from each
// carry to the next. The tests have the plain loop that visits every tick.
import ./head { Head }
import ./phase { Accumulator }
import ./pitch { rate_of }
import ./rules
import ./schedule { Cue }
import ./shelf { Motor }
import ./ticks { Tick }

// A step is timed to this fraction of a tick. Timed to whole ticks, high notes would sound rough.
pub const tick_parts = 16

pub data Step {
  cue: Cue,
  tick: Tick,
  lateness: Int,  // How many parts of a tick earlier it was really due.
  position: Int,  // Where it left the head.
  reversed: Bool,
}

type Run { cue: Cue, accumulator: Accumulator }

type Drive {
  head: Head,
  run: Run?,
  path: ProofOnly<List<Int>> = proof_only([0]),  // Every position that the head has had.
}
  claim @path.size > 0 and @path[@path.size - 1] == @head.position
  claim last_move(@path) == if @head.heading is :outward { 1 } else { -1 }

// A head that hasn't moved yet counts as going outward.
spec fn last_move(path: [Int]) -> Int {
  if path.size < 2 { 1 } else { path[path.size - 1] - path[path.size - 2] }
}

const not_due = u32.max_value()

pub type Timer {
  motors: ProofOnly<List<Motor>>,
  waiting: [Cue],
  drives: List<Drive>,
  due: List<u32>,  // The tick of each drive's next step, kept apart to be scanned as vectors.
}
  claim @drives.size == @motors.size
  claim every motor, drive in @drives { drive.head.travel == @motors[motor].travel }
  claim every motor, drive in @drives {
    if drive.run is some(run) { run.cue.motor == motor }
  }

  claim every method { @motors == old @motors }

pub fn Timer.new(motors: [Motor], cues: [Cue]) -> Timer {
  proved require rules.is_playable(motors, cues)
  require every at in 1..cues.size { cues[at - 1].note.start <= cues[at].note.start }
  claim result.motors == motors

  Timer {
    motors: proof_only(motors),
    waiting: cues,
    drives: motors.map(motor => Drive { head: Head(motor.travel), run: none }),
    due: List.filled(motors.size, not_due),
  }
}

// Takes every step that's due before that tick, in order of time and then of motor.
pub fn Timer.run(edit self, until: Int, on_step: fn(Step)) {
  while @next(until) is some(step) { on_step(step) }
}

// Takes the next step, if it's due before that tick.
inline fn Timer.next(edit self, until: Int) -> Step? {
  // The step that's heard and charted is within the travel that the shelf gave its motor.
  claim if result is some(step) {
    step.cue.motor < @motors.size and 0 <= step.position <= @motors[step.cue.motor].travel
  }

  // A head moves only by the steps that are handed out.
  claim every motor, drive in @drives {
    path = (old @drives)[motor].path
    if result is some(step) and step.cue.motor == motor {
      drive.path == path + [step.position]
    } else {
      drive.path == path
    }
  }

  // A step is a reversal exactly when the head moves the other way from its last step.
  claim if result is some(step) {
    (move, previous) =
      (last_move(@drives[step.cue.motor].path), last_move((old @drives)[step.cue.motor].path))
    move == if step.reversed { -previous } else { previous }
  }

  loop {
    next_step = earliest(@due)
    if @waiting.first() is some(cue) and cue.note.start <= next_step {
      @start(cue)
      @waiting = @waiting[1..]
    } else if next_step < until {
      return @step(@due.find(next_step) else panic("the earliest tick is one of them"))
    } else {
      return none
    }
  }
}

simd fn earliest(due: [u32]) -> u32 {
  var first = not_due
  for tick in due { first = min(first, tick) }
  first
}

fn Timer.start(edit self, cue: Cue) {
  require @drives[cue.motor].run is none

  @drives[cue.motor].run = Run { cue, accumulator: Accumulator(rate_of(cue.note.pitch)) }
  @due[cue.motor] = u32(cue.note.start)
}

fn Timer.step(edit self, motor: Size) -> Step {
  claim never allocates

  // The step that's heard and charted is a single one, and is on the track.
  claim 0 <= result.position <= (old @drives)[motor].head.travel
  claim (result.position - (old @drives)[motor].head.position).abs() == 1

  now = Int(@due[motor])
  edit drive = @drives[motor]
  edit run = drive.run else panic("only a running drive is due")
  cue = run.cue
  heading = drive.head.heading
  drive.head = drive.head.turned_if(cue.turns and now == cue.note.start).stepped()
  drive.path = proof_only(drive.path + [drive.head.position])
  lateness = run.accumulator.lateness(tick_parts)
  next = now + run.accumulator.run_to_carry()
  if next < cue.note.end {
    @due[motor] = u32(next)
  } else {
    @due[motor] = not_due
    drive.run = none
  }

  Step {
    cue,
    tick: now,
    lateness,
    position: drive.head.position,
    reversed: drive.head.heading != heading,
  }
}

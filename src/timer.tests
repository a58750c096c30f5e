import ./planner
import ./samples { Concert, concert_end, motor_of, note_at }

type Registers { cue: Cue? = none, phase: Int = 0, position: Int = 0, direction: Int = 1 }

// The timer as firmware would have it: on every tick, add to every accumulator.
fn plain_steps(motors: [Motor], cues: [Cue], end: Int) -> List<Step> {
  var board = List.filled(motors.size, Registers {}), steps = List<Step>(), started = 0
  for tick in 0..end {
    while cues.get(started) is some(cue) and cue.note.start == tick {
      board[cue.motor].cue = cue
      board[cue.motor].phase = (1 << 32) - 1
      started += 1
    }

    for motor in 0..motors.size {
      edit registers = board[motor]
      cue = registers.cue else continue
      if tick >= cue.note.end { continue }
      registers.phase += rate_of(cue.note.pitch)
      if registers.phase < 1 << 32 { continue }
      registers.phase -= 1 << 32
      var direction = registers.direction
      if cue.turns and tick == cue.note.start { direction = -direction }
      if not (0 <= registers.position + direction <= motors[motor].travel) {
        direction = -direction
      }

      registers.position += direction
      steps.push(Step {
        cue,
        tick,
        lateness: registers.phase * 16 / rate_of(cue.note.pitch),
        position: registers.position,
        reversed: direction != registers.direction,
      })

      registers.direction = direction
    }
  }

  steps
}

test "the timer matches the plain loop, however its work is cut up" (concert: Concert, block: u16) {
  set_time_limit(120s)
  motors = concert.motors()
  cues = planner.plan(motors, concert.notes()).schedule.cues
  var timer = Timer(motors, cues), steps = List<Step>()
  for until in 0..concert_end by Int(block) + 1 {
    timer.run(until, step => steps.push(step))
    expect (steps.last()?.tick else -1) < until
  }

  timer.run(concert_end, step => steps.push(step))
  expect steps == plain_steps(motors, cues, concert_end)
}

test "a second of A4 is 440 steps, and reverses after each 158" {
  cues = [Cue { motor: 0, note: note_at(0, 1000, pitch: 69), turns: false }]
  var timer = Timer([motor_of(158)], cues), count = 0, reversals = List<Int>()
  timer.run(96_000, step => {
    count += 1
    if step.reversed { reversals.push(count) }
  })

  expect count == 440 and reversals == [159, 317]
}

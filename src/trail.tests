import ./planner
import ./samples { Concert, concert_end, note_at, steps_of, trail_of }

test "a column keeps the extremes of a bounce, and a still head stays where it was" {
  cue = Cue { motor: 0, note: note_at(0, 250), turns: false }
  var trail = Trail(1, [cue], 12_000)
  for at, position in [1, 2, 3, 2] {
    trail.add(Step { cue, tick: 10 + at, lateness: 0, position, reversed: at == 3 })
  }

  lane = trail.lanes[0]
  expect lane.columns[1] == Column { last: 2, low: 1, high: 3, has_click: true }
  expect lane.positions()[..3] == [0, 2, 2] and lane.clicks == 1
}

test "a column with both a note and a seek shows the note" {
  (first, second) = each((Purpose.seek, Purpose.play), (Purpose.play, Purpose.seek))
  cues = [
    Cue { motor: 0, note: note_at(0, 15), turns: false, purpose: first },
    Cue { motor: 0, note: note_at(15, 30), turns: false, purpose: second },
  ]

  // Each column is 10 ms.
  expect Trail(1, cues, 12 * 48_000).lanes[0].purposes[..4] == [first, :play, second, none]
}

test "every tick has a column" (end: Tick) {
  trail = Trail(0, [], end)
  expect trail.column_count * trail.column_ticks >= end
}

fn plain_column(steps: [Step]) -> Column? {
  positions = steps.map(step => u32(step.position))
  Column {
    last: try positions.last(),
    low: try positions.min(),
    high: try positions.max(),
    has_click: steps.any(step => step.reversed),
  }
}

// A longer score has wider columns.
test "each column sums up the steps that were taken in it" (concert: Concert, silence: u8) {
  motors = concert.motors()
  cues = planner.plan(motors, concert.notes()).schedule.cues
  trail = trail_of(motors, cues, concert_end * (1 + Int(silence)))
  all_steps = steps_of(motors, cues)
  for motor, lane in trail.lanes {
    steps = all_steps.filter(step => step.cue.motor == motor)
    by_column = steps.group_by(step => step.tick / trail.column_ticks)
    for at, column in lane.columns { expect column == plain_column(by_column.get(at) else []) }
    expect lane.clicks == steps.count(step => step.reversed)
  }
}

import ./samples { note_at }
import ./schedule { Cue }

test "a column keeps the extremes of a bounce, and a still head stays where it was" {
  var trail = Trail(1, 12_000)
  cue = Cue { motor: 0, note: note_at(0, 250), turns: false }
  for at, position in [1, 2, 3, 2] {
    trail.add(Step { cue, tick: 10 + at, lateness: 0, position, reversed: at == 3 })
  }

  lane = trail.lanes[0]
  expect lane.columns[1] == Column { last: 2, low: 1, high: 3, purpose: :play, has_click: true }
  expect lane.positions()[..3] == [0, 2, 2] and lane.clicks == 1
}

test "every tick has a column" (end: Tick) {
  trail = Trail(0, end)
  expect trail.column_count * trail.column_ticks >= end
}

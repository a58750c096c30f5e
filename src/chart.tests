import ./planner
import ./samples { Concert, concert_end, motor_of, trail_of }
import ./trail { Column }

test "a lane shows rests, notes, seeks and clicks where they happened" {
  playing = Column { last: 28, low: 1, high: 28, has_click: false }
  bouncing = Column { last: 55, low: 29, high: 56, has_click: true }
  lane = Lane {
    columns: [none, none, playing, bouncing, none],
    purposes: [none, none, :play, :seek, none],
  }

  expect idle_path(motor_of(56), lane) == "M0 56H2M4 1H5"
  expect moving_path(motor_of(56), lane, :play) == "M2 56L3 28"
  expect moving_path(motor_of(56), lane, :seek) == "M3 28V27V0L4 1"
  expect click_path(lane) == "M3 60v3"
}

test "a name can't break the picture" {
  motor = Motor { ..motor_of(9), name: "<R&D>" }
  expect svg([motor], Trail(1, [], 0), []).contains(">&lt;R&amp;D&gt;</text>")
}

test "the time axis reaches the end of the longest score" {
  expect svg([], Trail(0, [], ticks.max_tick), []).contains(">360:00</text>")
}

test "a loud passage shades every column that it touches" {
  picture = svg([], Trail(0, [], 12_000), [Passage { start: 19, end: 4831 }])
  expect picture.contains("<rect x=\"{left + 1}\" y=\"56\" width=\"483\" ")
}

// The column at which each unbroken line of a path begins, and the one before which it ends.
fn lines_of(path: Str) -> List<(Int, Int)> {
  path.split('M').list()[1..].map(line => {
    ending = line.split_in(ascii_set("LH")).last() else panic("a split is never empty")
    (some(from), some(to)) = (line.cut(' ').0.to_int(), ending.cut(' ').0.to_int())
      else panic("a line begins and ends between columns")
    (from, to)
  })
}

// The same for each run of columns that have this purpose.
fn runs_of(purposes: [Purpose?], wanted: Purpose?) -> List<(Int, Int)> {
  var runs = List<(Int, Int)>(), from = 0
  for run in purposes.chunks_by(purpose => purpose) {
    if run[0] == wanted { runs.push((from, from + run.size)) }
    from += run.size
  }

  runs
}

// A longer score has wider columns, in which notes and seeks meet.
test "each cue is an unbroken line in its color, and all the rest is idle" (
  concert: Concert,
  silence: u8,
) {
  motors = concert.motors()
  cues = planner.plan(motors, concert.notes()).schedule.cues
  trail = trail_of(motors, cues, concert_end * (1 + Int(silence)))
  for at, motor in motors {
    own = cues.filter(cue => cue.motor == at)
    purposes: List<Purpose?> = List.filled_by(trail.column_count, x => {
      (start, end) = (x * trail.column_ticks, (x + 1) * trail.column_ticks)
      during = own.filter(cue => cue.note.start < end and start < cue.note.end)
      (during.first_where(cue => cue.purpose is :play) else during.first())?.purpose
    })

    lane = trail.lanes[at]
    expect lines_of(idle_path(motor, lane)) == runs_of(purposes, none)
    for purpose in Purpose.all {
      expect lines_of(moving_path(motor, lane, purpose)) == runs_of(purposes, purpose)
    }
  }
}

import ./samples { motor_of }
import ./trail { Column }

test "a lane shows rests, notes, seeks and clicks where they happened" {
  playing = Column { last: 28, low: 1, high: 28, purpose: :play, has_click: false }
  bouncing = Column { last: 55, low: 29, high: 56, purpose: :seek, has_click: true }
  lane = Lane { columns: [none, none, playing, bouncing, none] }
  expect idle_path(motor_of(56), lane) == "M0 56H2M4 1H5"
  expect moving_path(motor_of(56), lane, :play) == "M2 56L3 28"
  expect moving_path(motor_of(56), lane, :seek) == "M3 28V27V0L4 1"
  expect click_path(lane) == "M3 60v3"
}

test "a name can't break the picture" {
  motor = Motor { ..motor_of(9), name: "<R&D>" }
  expect svg([motor], Trail(1, 0), []).contains(">&lt;R&amp;D&gt;</text>")
}

test "the time axis reaches the end of the longest score" {
  expect svg([], Trail(0, ticks.max_tick), []).contains(">360:00</text>")
}

test "a loud passage shades every column that it touches" {
  picture = svg([], Trail(0, 12_000), [Passage { start: 19, end: 31 }])
  expect picture.contains("<rect x=\"{left + 1}\" y=\"56\" width=\"3\" ")
}

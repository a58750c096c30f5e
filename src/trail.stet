// Where each head has been, boiled down to a few numbers for each column of a chart.
import ./schedule { Cue, Purpose }
import ./ticks { Tick, ticks_per_second }
import ./timer { Step }

pub data Column {
  last: u32,  // The head's position after the column's last step.
  low: u32,
  high: u32,
  has_click: Bool,
}

pub data Lane {
  columns: List<Column?>,    // These are none where the head took no step, even if in mid-note.
  purposes: List<Purpose?>,  // One for each column. They're none where the motor had no cue.
  clicks: Int = 0,
}

pub data Trail { column_count: Size, column_ticks: Size, lanes: List<Lane> }

// A longer score gets more columns, up to the most that are comfortable to scroll through.
pub fn Trail.new(motor_count: Size, cues: [Cue], end: Tick) -> Trail {
  column_count = (30 * end / ticks_per_second).clamp(1200, 12_000)
  column_ticks = max(end.ceil_div(column_count), 1)
  var lanes = List.filled(motor_count, Lane {
    columns: List.filled(column_count, none),
    purposes: List.filled(column_count, none),
  })

  for cue in cues {
    (from, to) = (cue.note.start / column_ticks, cue.note.end.ceil_div(column_ticks))
    for edit purpose in lanes[cue.motor].purposes[from..to] {
      if purpose != :play { purpose = cue.purpose }  // A note wins a column that it shares.
    }
  }

  Trail { column_count, column_ticks, lanes }
}

pub fn Trail.add(edit self, step: Step) {
  // Each reversal is counted as one click, of its own motor.
  claim every motor, counted in @lanes {
    counted.clicks == (old @lanes)[motor].clicks + Int(step.reversed and step.cue.motor == motor)
  }

  edit lane = @lanes[step.cue.motor]
  edit slot = lane.columns[step.tick / @column_ticks]
  position = u32(step.position)
  if edit slot is some(column) {
    column.last = position
    column.low = min(column.low, position)
    column.high = max(column.high, position)
    if step.reversed { column.has_click = true }
  } else {
    slot = Column { last: position, low: position, high: position, has_click: step.reversed }
  }

  lane.clicks += Int(step.reversed)
}

// The head's position at the end of each column.
pub fn Lane.positions(self) -> List<Int> {
  var position = 0
  @columns.map(slot => {
    if slot is some(column) { position = column.last }
    position
  })
}

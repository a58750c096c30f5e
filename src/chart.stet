// An SVG chart of every head's position. Each motor has a lane, whose height is its whole travel.
import markup
import ./passages { Passage }
import ./pitch { name_of }
import ./schedule { Purpose }
import ./shelf { Motor }
import ./ticks { clock_text, ticks_per_second }
import ./trail { Lane, Trail }

// One column of the trail is one pixel wide.
const left = 190
const top = 64
const margin = 40
const lane_height = 56
const lane_spacing = 72
const min_label_spacing = 80

table Ink | color: Str | meaning: Str {
  playing | "#1d5fb8"  | "playing"
  seeking | "#0f9d6c"  | "repositioning"
  idle    | "#9aa3ad"  | "idle"
  click   | "#d6336c"  | "reversal click"
  loud    | "#ffeec2"  | "loud passage"
}

pub fn svg(motors: [Motor], trail: Trail, loud_passages: [Passage]) -> Text {
  width = left + trail.column_count + margin
  bottom = top + motors.size * lane_spacing
  height = bottom + margin
  shading = loud_passages.map(passage => shade(passage, trail, bottom))
  lanes = List.filled_by(motors.size, at => draw_lane(motors[at], trail.lanes[at], at))
  picture: Html = """
    <svg xmlns="http://www.w3.org/2000/svg" width="{width}" height="{height}"
      font-family="sans-serif" font-size="12" stroke-linejoin="round" stroke-linecap="round">
    <rect width="{width}" height="{height}" fill="#ffffff"/>
    <text x="16" y="32" font-size="16" font-weight="bold">Head positions</text>
    {legend()}{shading}{time_axis(trail, bottom)}{lanes}</svg>

    """
  picture.xml()
}

fn legend() -> List<Html> {
  var keys = List<Html>()
  for at, ink in Ink.all {
    x = left + 130 * at
    keys.push("""
      <rect x="{x}" y="21" width="12" height="12" fill="{ink.color}"/>
      <text x="{x + 18}" y="32">{ink.meaning}</text>

      """)
  }

  keys
}

fn shade(passage: Passage, trail: Trail, bottom: Int) -> Html {
  from = passage.start / trail.column_ticks
  to = passage.end.ceil_div(trail.column_ticks)
  """
    <rect x="{left + from}" y="{top - 8}" width="{to - from}" height="{bottom - top}"
      fill="{Ink.loud.color}"/>

    """
}

fn time_axis(trail: Trail, bottom: Int) -> List<Html> {
  seconds = [1, 2, 5, 10, 30, 60, 300].first_where(
    round => round * ticks_per_second >= min_label_spacing * trail.column_ticks
  ) else panic("five minutes is wide enough in the longest score")
  var marks = List<Html>()
  for tick in 0..=trail.column_count * trail.column_ticks by seconds * ticks_per_second {
    x = left + tick / trail.column_ticks
    marks.push("""
      <path d="M{x} {top - 8}V{bottom}" stroke="#000000" opacity="0.12"/>
      <text x="{x}" y="{bottom + 16}" text-anchor="middle">{clock_text(tick).cut('.').0}</text>

      """)
  }

  marks
}

fn draw_lane(motor: Motor, lane: Lane, row: Int) -> Html {
  range = "{name_of(motor.range.low)} to {name_of(motor.range.high)}"
  """
    <g transform="translate({left} {top + row * lane_spacing})">
    <text x="{16 - left}" y="24" font-weight="bold">{motor.name}</text>
    <text x="{16 - left}" y="42" fill="#555555">{range}, {motor.travel.with_noun("step", "steps")}</text>
    <rect width="{lane.columns.size}" height="{lane_height}" fill="#000000" opacity="0.04"/>
    <path d="{idle_path(motor, lane)}" fill="none" stroke="{Ink.idle.color}"/>
    <path d="{moving_path(motor, lane, :seek)}" fill="none" stroke="{Ink.seeking.color}" stroke-width="2"/>
    <path d="{moving_path(motor, lane, :play)}" fill="none" stroke="{Ink.playing.color}" stroke-width="2"/>
    <path d="{click_path(lane)}" fill="none" stroke="{Ink.click.color}" stroke-width="2"/>
    </g>

    """
}

// Home is at the bottom of the lane.
fn y_of(motor: Motor, position: Int) -> F64 {
  F64(10 * lane_height * (motor.travel - position) / motor.travel) / 10.0
}

// A level line for each stretch in which the motor had no cue.
fn idle_path(motor: Motor, lane: Lane) -> Text {
  var path = "", since = 0
  for x, position in lane.positions() {
    if lane.purposes[x] is not none {
      since = x + 1
    } else if x + 1 == lane.purposes.size or lane.purposes[x + 1] is not none {
      path.add("M{since} {y_of(motor, position)}H{x + 1}")
    }
  }

  path
}

// A line across each column, by way of its extremes if the head reversed there.
fn moving_path(motor: Motor, lane: Lane, purpose: Purpose) -> Text {
  var path = "", position = 0, pen_x: Int? = none
  for x, next in lane.positions() {
    if lane.purposes[x] == purpose {
      if pen_x != x { path.add("M{x} {y_of(motor, position)}") }
      if lane.columns[x] is some(column) and column.has_click {
        path.add("V{y_of(motor, column.low)}V{y_of(motor, column.high)}")
      }

      path.add("L{x + 1} {y_of(motor, next)}")
      pen_x = x + 1
    }

    position = next
  }

  path
}

fn click_path(lane: Lane) -> Text {
  var path = ""
  for x, slot in lane.columns {
    if slot is some(column) and column.has_click { path.add("M{x} {lane_height + 4}v3") }
  }

  path
}

// What's printed on the terminal.
import unicode
import ./arranger { Arranged }
import ./pitch { name_of }
import ./planner { Plan }
import ./schedule { Cue }
import ./score { Note, Score, count_by_part }
import ./shelf { Motor }
import ./ticks { clock_text }
import ./trail { Lane, Trail }

// All but the names is in comments, so this is an arrangement too.
pub fn part_list(score: Score) -> Text {
  by_part = score.notes.group_by(note => note.part)
  var text = ""
  for at, part in score.parts {
    pitches = by_part[at].map(note => note.pitch)
    (some(low), some(high)) = (pitches.min(), pitches.max()) else panic("every part has a note")
    text.add("{part.name} # {pitches.size.with_noun("note", "notes")}")
    text.add(", {name_of(low)} to {name_of(high)}")
    if part.title is some(title) { text.add(", {title}") }
    text.add("\n")
  }

  text
}

pub fn cue_sheet(motors: [Motor], cues: [Cue]) -> Text {
  var rows: List<List<Text>> = [["start", "end", "motor", "cue", "pitch", "steps"]]
  for cue in cues {
    rows.push([
      clock_text(cue.note.start),
      clock_text(cue.note.end),
      motors[cue.motor].name,
      cue.purpose.name,
      name_of(cue.note.pitch),
      "{cue.note.steps()}",
      if cue.turns { "turns first" } else { "" },
    ])
  }

  unicode.format_table(rows, [:right, :right, :left, :left, :left, :right])
}

pub fn motor_table(motors: [Motor], cues: [Cue], trail: Trail) -> Text {
  var notes = List.filled(motors.size, 0), seeks = List.filled(motors.size, 0)
  for cue in cues {
    match cue.purpose {
      :play => notes[cue.motor] += 1
      :seek => seeks[cue.motor] += 1
    }
  }

  var rows: List<List<Text>> = [["motor", "notes", "seeks", "clicks", "head position"]]
  for at, motor in motors {
    lane = trail.lanes[at]
    rows.push([motor.name, "{notes[at]}", "{seeks[at]}", "{lane.clicks}", sparkline(motor, lane)])
  }

  unicode.format_table(rows, [:left, :right, :right, :right])
}

const bars: [Str; 8] = ["▁", "▂", "▃", "▄", "▅", "▆", "▇", "█"]
const sparkline_width = 44

fn sparkline(motor: Motor, lane: Lane) -> Text {
  positions = lane.positions()
  var line = ""
  for cell in 1..=sparkline_width {
    position = positions[cell * positions.size / sparkline_width - 1]
    line.add(bars[(position * (bars.size - 1) + motor.travel / 2) / motor.travel])
  }

  line
}

pub fn summary(motors: [Motor], score: Score, plan: Plan) -> Text {
  fates(motors, score, plan, names_parts: false)
}

pub fn arranged_summary(motors: [Motor], arranged: Arranged, plan: Plan) -> Text {
  part_table(arranged, plan) + "\n" + fates(motors, arranged.score, plan, names_parts: true)
}

fn part_table(arranged: Arranged, plan: Plan) -> Text {
  Arranged { score, tallies } = arranged
  cuts = count_by_part(plan.cuts.map(cut => cut.note), tallies.size)
  left_out = count_by_part(plan.left_out, tallies.size)
  var rows: List<List<Text>> = [["part", "notes", "dropped", "folded", "cut", "left out"]]
  for at in List.filled_by(tallies.size, at => at).sorted_by(at => tallies[at].rank) {
    counts = [tallies[at].written, tallies[at].dropped, tallies[at].folded, cuts[at], left_out[at]]
    rows.push([score.parts[at].name] + counts.map(count => "{count}"))
  }

  unicode.format_table(rows, [:left, :right, :right, :right, :right, :right])
}

// A line for each note that was left out or cut, and then a count of those that were played.
fn fates(motors: [Motor], score: Score, plan: Plan, names_parts: Bool) -> Text {
  var text = ""
  for note in plan.left_out {
    text.add("Left out {name_of(note.pitch)}")
    if names_parts { text.add(" of {score.parts[note.part].name}") }
    text.add(" at {clock_text(note.start)}: {excuse(motors, note)}.\n")
  }

  if score.unpitched > 0 {
    text.add("Left out {score.unpitched.with_noun("beat", "beats")} with no pitch or no length.\n")
  }

  for cut in plan.cuts {
    text.add("Cut {name_of(cut.note.pitch)} of {score.parts[cut.note.part].name}")
    text.add(" at {clock_text(cut.cause.start)}, for {score.parts[cut.cause.part].name}.\n")
  }

  played = score.notes.size - plan.left_out.size
  written = score.notes.size.with_noun("note", "notes")
  text + "Played {played.with_commas()} of {written} in {clock_text(score.end)}.\n"
}

fn excuse(motors: [Motor], note: Note) -> Str {
  if motors.any(motor => motor.range.has(note.pitch)) {
    "every motor that reaches it is busy"
  } else {
    "no motor reaches it"
  }
}

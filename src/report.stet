// What's printed on the terminal.
import unicode
import ./pitch { name_of }
import ./planner { Plan }
import ./schedule { Cue }
import ./score { Note, Score }
import ./shelf { Motor }
import ./ticks { clock_text }

pub fn cue_sheet(motors: [Motor], cues: [Cue]) -> Text {
  var rows: List<List<Text>> = [["start", "end", "motor", "pitch", "steps"]]
  for cue in cues {
    rows.push([
      clock_text(cue.note.start),
      clock_text(cue.note.end),
      motors[cue.motor].name,
      name_of(cue.note.pitch),
      "{cue.note.steps()}",
      if cue.turns { "turns first" } else { "" },
    ])
  }

  unicode.format_table(rows, [:right, :right, :left, :left, :right])
}

pub fn summary(motors: [Motor], score: Score, plan: Plan) -> Text {
  var text = ""
  for note in plan.left_out {
    text.add(
      "Left out {name_of(note.pitch)} at {clock_text(note.start)}: {excuse(motors, note)}.\n"
    )
  }

  played = score.notes.size - plan.left_out.size
  written = score.notes.size.with_noun("note", "notes")
  text + "Played {played} of {written} in {clock_text(score.end)}.\n"
}

fn excuse(motors: [Motor], note: Note) -> Str {
  if motors.any(motor => motor.range.has(note.pitch)) {
    "every motor that reaches it is busy"
  } else {
    "no motor reaches it"
  }
}

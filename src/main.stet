// The command: its options, and what it does with them. Only this module may use files, so the
// other code that does is in its parts.
part overwrites, saving

import cli
import io
import system
import ./arrangement
import ./arranger
import ./chart
import ./lines { Mistake }
import ./midi
import ./notation
import ./performance
import ./planner { Plan }
import ./report
import ./rules
import ./schedule { Cue }
import ./score { Score }
import ./shelf { Motor }
import ./ticks { Tick }
import ./timer
import ./trail { Trail }

// Plays a score on the motors of simulated disk drives and scanners.
data Options {
  score: cli.File,         // the music, as text or a MIDI file
  shelf: cli.File?,        // use the motors that this file lists
  arrange: cli.File?,      // rank and change the parts as this file says
  audio: cli.FileOrDash?,  // write the sound as a WAV file
  chart: cli.FileOrDash?,  // draw every head's position as an SVG file
  cues: Bool,              // list what each motor does, and when
  parts: Bool,             // list the score's parts, and play nothing
}
  where not parts
      or (shelf is none and arrange is none and audio is none and chart is none and not cues),
    "--parts takes no other option"

Options is cli.Cli { score as "SCORE" }

// Only `save` knows how to leave nothing behind after a signal.
claim never uses files except [files.read, save]

fn main() -> u8 {
  options = cli.read<Options>("orchestra") catch e { return cli.report(e) }
  run(options) catch failure {
    return match failure {
      Mistake(mistake) => io.report(1, "orchestra: {system.unquoted_line(mistake.message)}")
      io.Error(e) => io.report(2, "orchestra: {e}")
      cli.Error(e) => cli.report(e)
    }
  }

  0
}

fn run(options: Options) {
  // What's planned is the whole score that was read, on the shelf that was read.
  claim before planner.plan(planned, _) {
    any shelf.parse(_) returned listed { planned == listed }
  }

  claim before planner.plan(_, notes) {
    if options.arrange is none {
      (any midi.parse(_) returned music { notes == music.notes })
        or any notation.parse(_) returned music { notes == music.notes }
    } else {
      any arranger.arrange(_, _, _) returned made { notes == made.score.notes }
    }
  }

  // An arrangement is given just what was read.
  claim before arranger.arrange(given, treatments, fitted) {
    ((any midi.parse(_) returned music { given == music })
        or any notation.parse(_) returned music { given == music })
      and (any arrangement.parse(_, _, _) returned parsed { treatments == parsed })
      and any shelf.parse(_) returned listed { fitted == listed }
  }

  // Its motors are looked up on the shelf in use.
  claim before arrangement.parse(_, _, named) {
    any shelf.parse(_) returned listed { named == listed }
  }

  refuse_overwrites(options)
  written = load(options.score, bytes => {
    if midi.is_midi(bytes) { midi.parse(bytes) } else { notation.parse(bytes) }
  })

  if options.parts {
    return io.with_stdout(write => write(report.part_list(written)))
  }

  motors = match options.shelf {
    some(file) => load(file, bytes => shelf.parse(bytes))
    none => shelf.parse(shelf.standard)
  }

  if options.arrange is some(file) {
    treatments = load(file, bytes => arrangement.parse(bytes, written, motors))
    arranged = arranger.arrange(written, treatments, motors)
    play(options, motors, arranged.score, plan => report.arranged_summary(motors, arranged, plan))
  } else {
    play(options, motors, written, plan => report.summary(motors, written, plan))
  }
}

// `summarize` gives the end of the report, which says what became of the notes.
fn play(options: Options, motors: [Motor], score: Score, summarize: fn(Plan) -> Text) {
  // The timer gets the same motors, and every cue of the plan.
  claim before timer.Timer.new(played, given) {
    any planner.plan(planned, _) returned made { played == planned and given == made.schedule.cues }
  }

  is_stdout_taken = is_stdout(options.audio) or is_stdout(options.chart)
  plan = planner.plan(motors, score.notes)
  cues = plan.schedule.cues
  prove plan.is_over_by(score.end)  // No cue outlasts the score, as `perform` requires.
  trail = perform(motors, cues, score.end, options.audio)
  if options.chart is some(file) {
    refuse_overwrites(options)  // A link that led nowhere may now lead to the audio.
    picture = chart.svg(motors, trail, plan.loud_passages())
    save(file, write => write(picture))
  }

  var text = if options.cues { report.cue_sheet(motors, cues) + "\n" } else { "" }
  text.add(report.motor_table(motors, cues, trail) + "\n")
  text.add(summarize(plan))
  if is_stdout_taken {
    io.print_error(text.trim_end())
  } else {
    io.with_stdout(write => write(text))
  }
}

fn perform(motors: [Motor], cues: [Cue], end: Tick, audio: cli.FileOrDash?) -> Trail {
  proved require rules.are_kept(motors, cues, end)

  // The trail is that of a whole performance, whether or not it was recorded.
  claim if succeeds { timer.Timer.finish called }

  var trail = Trail(motors.size, cues, end)
  match audio {
    some(file) => save(file, write => performance.record(motors, cues, end, edit trail, write))
    none => performance.mime(motors, cues, end, edit trail)
  }

  trail
}

fn load<T: Owned>(file: cli.File, parse: fn([u8]) -> T fails Mistake) -> T {
  bytes = io.read(file.path())
  parse(bytes) catch e { fail Mistake { message: "{file.text()}: {e.message}" } }
}

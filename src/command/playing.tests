// Playing a score as it's written.
import server/scenarios { CommandResult, run_command, write_file }
import ../main { report_on, with_tool }
import ../midi { file_of }

test "the cue sheet says who plays what, and the summary what was left out" with scenarios {
  with_tool(() => {
    expect run_command("tune --shelf pair --cues") == CommandResult {
      stdout: """
          start      end  motor  cue   pitch  steps
        0:00.00  0:02.00  big    play  A4       880
        0:00.00  0:00.50  small  play  A2        55
        0:00.50  0:01.00  small  play  A2        55  turns first
        0:01.00  0:01.50  small  play  E3        83  turns first

        motor  notes  seeks  clicks  head position
        small      3      0       3  ▂▂▃▄▄▅▆▅▅▄▃▃▂▁▁▂▃▄▅▆▇███████████████████████
        big        1      0       0  ▁▁▁▁▂▂▂▂▂▂▂▂▂▂▃▃▃▃▃▃▃▃▃▄▄▄▄▄▄▄▄▄▄▄▄▄▄▄▄▄▄▄▄▄

        Left out C#3 at 0:01.00: every motor that reaches it is busy.
        Left out C7 at 0:02.00: no motor reaches it.
        Played 4 of 6 notes in 0:03.00.

        """,
    }
  })
}

test "a score's sections follow one another, each at its own tempo" with scenarios {
  song = "# Two sections\ntempo 60\na: p C3:1/2 | E4+G3\nb: p r:1/4 A2\n"
    + "tempo 120\nb: C5 C7\na: Bb2\n"
  motors = "low floppy C2 B3 200 30\nhigh disc C4 C6 1000 20\n"
  with_tool(() => {
    expect report_on(song, motors) == """
        start      end  motor  cue   pitch  steps
      0:00.00  0:00.50  low    play  C3        66
      0:00.50  0:01.00  high   play  E4       165
      0:00.50  0:01.00  low    play  G3        98
      0:01.00  0:01.25  low    play  A#2       30
      0:01.00  0:01.12  high   play  C5        66

      motor  notes  seeks  clicks  head position
      low        3      0       0  ▁▁▁▂▂▂▂▂▂▂▂▃▃▃▃▃▃▃▄▄▄▄▄▅▅▅▅▅▆▆▆▆▆▇▇▇▇▇▇▇▇███
      high       2      0       0  ▁▁▁▁▁▁▁▁▁▁▁▁▁▁▁▁▁▁▁▁▁▁▁▁▁▂▂▂▂▂▂▂▂▂▂▂▂▂▃▃▃▃▃▃

      Left out A2 at 0:00.25: every motor that reaches it is busy.
      Left out C7 at 0:01.12: no motor reaches it.
      Played 5 of 7 notes in 0:01.25.

      """
  })
}

test "a long note turns first on a long track, sooner than be broken on a short one"
    with scenarios {
  song = "tempo 60\na: p A3 F3 A2 A3 A2:1/2\n"
  motors = "short floppy A2 A3 150 30\nlong scanner A2 A3 400 50\n"
  with_tool(() => {
    expect report_on(song, motors) == """
        start      end  motor  cue   pitch  steps
      0:00.00  0:01.00  long   play  A3       220
      0:01.00  0:02.00  long   play  F3       175
      0:02.00  0:03.00  short  play  A2       110
      0:03.00  0:04.00  long   play  A3       220  turns first
      0:04.00  0:04.50  long   play  A2        55

      motor  notes  seeks  clicks  head position
      short      1      0       0  ▁▁▁▁▁▁▁▁▁▁▁▁▁▁▁▁▁▁▁▁▂▂▃▃▄▄▅▅▆▆▆▆▆▆▆▆▆▆▆▆▆▆▆▆
      long       4      0       1  ▁▂▂▃▃▃▄▄▅▅▅▆▆▆▆▇▇▇████████████▇▇▆▆▆▅▅▅▄▄▄▃▃▃

      Played 5 of 5 notes in 0:04.50.

      """
  })
}

const ode: [u8] = embed "../../scores/ode-to-joy.mid"

test "all of the sample MIDI file is played" with scenarios {
  with_tool(() => {
    write_file("ode", ode)
    expect run_command("ode").stdout.ends_with("Played 46 of 46 notes in 0:16.00.\n")
  })
}

test "a MIDI file is known by its contents, and its drums are reported" with scenarios {
  with_tool(() => {
    write_file("song", file_of(["00 90 3c50  00 99 2450  60 ff2f 00"], format: 0))
    expect run_command("song").stdout
      .ends_with("Left out 1 beat with no pitch or no length.\nPlayed 1 of 1 note in 0:00.50.\n")
  })
}

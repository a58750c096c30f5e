// These tests run the real main on a simulated machine.
import server/scenarios { CommandResult, run_command, write_file }
import ./midi { file_of }

pub const pair = "small floppy C2 A4 80 30\nbig scanner C2 C6 2000 50 # a flatbed\n"
pub const tune = "tempo 60\ntop: p A4:2 | C7:1/2 r\nbass: pp A2:1/2 A2 C#3+E3\n"

pub fn with_tool(scene: fn()) {
  scenarios.run(
    main,
    autostart: false,
    files: [("pair", pair), ("tune", tune), ("empty", "")],
    scene,
  )
}

test "the cue sheet says who plays what, and the summary what was left out" with scenarios {
  with_tool(() => {
    expect run_command("tune --shelf pair --cues") == CommandResult {
      stdout: """
          start      end  motor  cue   pitch  steps
        0:00.00  0:02.00  big    play  A4       880
        0:00.00  0:00.50  small  play  A2        55
        0:00.50  0:01.00  small  play  A2        55  turns first
        0:01.00  0:01.50  small  play  E3        83  turns first

        motor  notes  seeks  clicks  head position
        small      3      0       3  ▂▂▃▄▄▅▆▅▅▄▃▃▂▁▁▂▃▄▅▆▇███████████████████████
        big        1      0       0  ▁▁▁▁▂▂▂▂▂▂▂▂▂▂▃▃▃▃▃▃▃▃▃▄▄▄▄▄▄▄▄▄▄▄▄▄▄▄▄▄▄▄▄▄

        Left out C#3 at 0:01.00: every motor that reaches it is busy.
        Left out C7 at 0:02.00: no motor reaches it.
        Played 4 of 6 notes in 0:03.00.

        """,
    }
  })
}

test "a MIDI file is known by its contents, and its drums are reported" with scenarios {
  with_tool(() => {
    write_file("song", file_of(["00 90 3c50  00 99 2450  60 ff2f 00"], format: 0))
    expect run_command("song").stdout
      .ends_with("Left out 1 beat with no pitch or no length.\nPlayed 1 of 1 note in 0:00.50.\n")
  })
}

// The tracks are a tempo of 60, a melody and drums. With 200 pulses to the beat, the melody's C4
// overlaps its D4 by 5 ms.
pub fn legato_song() -> List<u8> {
  file_of(
    [
      "00 ff51 03 0f4240  00 ff2f 00",
      "00 ff03 06 4d656c6f6479  00 90 3c50  64 3e50  01 3c00  63 3e00  00 ff2f 00",
      "00 99 2450  10 2400  00 ff2f 00",
    ],
    pulses_per_beat: 200,
  )
}

// Plays a song on those motors, as it's written or arranged, and returns the report with its cues.
fn report_on(song: [u8], motors: Str, arrangement: Str? = none) -> Text {
  write_file("song", song)
  write_file("shelf", motors)
  var command = "song --shelf shelf --cues"
  if arrangement is some(lines) {
    write_file("arr", lines)
    command.add(" --arrange arr")
  }

  result = run_command(command)
  expect result.exit_code == 0 and result.stderr == ""
  result.stdout
}

test "the report on an arrangement has a table of parts, and names them" with scenarios {
  song = "tempo 60\npad: p C3:4\nhorn: C7\nbell: D7\ntune: p A5"
  with_tool(() => {
    expect report_on(song, "one floppy C1 A4 500 30", "tune -12\npad mute") == """
        start      end  motor  cue   pitch  steps
      0:00.00  0:01.00  one    play  A4       440

      motor  notes  seeks  clicks  head position
      one        1      0       0  ▂▂▃▃▄▄▅▅▆▇▇▇▇▇▇▇▇▇▇▇▇▇▇▇▇▇▇▇▇▇▇▇▇▇▇▇▇▇▇▇▇▇▇▇

      part  notes  dropped  folded  cut  left out
      tune      1        0       0    0         0
      pad       1        1       0    0         0
      horn      1        0       0    0         1
      bell      1        0       0    0         1

      Left out D7 of bell at 0:00.00: no motor reaches it.
      Left out C7 of horn at 0:00.00: no motor reaches it.
      Played 1 of 3 notes in 0:04.00.

      """
  })
}

test "mono mends notes that overlap, and counts none as lost" with scenarios {
  motors = "one scanner C4 C5 1000 30"
  with_tool(() => {
    expect report_on(legato_song(), motors, "t2c1").contains("Left out D4 of t2c1 at 0:00.50")
    mended = report_on(legato_song(), motors, "t2c1 mono")
    expect mended.contains("0:00.00  0:00.50  one    play  C4       131\n0:00.50  0:01.00  one")
    expect mended.ends_with("""
      part  notes  dropped  folded  cut  left out
      t2c1      2        0       0    0         0

      Left out 1 beat with no pitch or no length.
      Played 2 of 2 notes in 0:01.00.

      """)
  })
}

test "a part is shifted, then made mono, then folded" with scenarios {
  song = "tempo 60\npad: ff C3+G3:4\ntune: p C5+E5+G4:1/2 A5 B5 C7\n"
  motors = "one printer C2 A4 1000 40\n"
  with_tool(() => {
    expect report_on(song, motors, "tune fold mono -12\npad mute\n") == """
        start      end  motor  cue   pitch  steps
      0:00.00  0:00.50  one    play  E4       165
      0:00.50  0:01.00  one    play  A4       220
      0:01.00  0:01.50  one    play  B3       124
      0:01.50  0:02.00  one    play  C4       131

      motor  notes  seeks  clicks  head position
      one        4      0       0  ▁▁▂▂▂▂▃▃▃▃▄▄▄▄▄▄▅▅▅▅▅▅▅▅▅▅▅▅▅▅▅▅▅▅▅▅▅▅▅▅▅▅▅▅

      part  notes  dropped  folded  cut  left out
      tune      6        2       2    0         0
      pad       2        2       0    0         0

      Played 4 of 4 notes in 0:04.00.

      """
  })
}

test "a note folds downward on a tie, and stays if no octave is reached" with scenarios {
  song = "tempo 60\ntune: p C3:1/2 C1 D5 F3\n"
  motors = "low floppy C2 E2 158 30\nhigh disc C4 E4 520 20\n"
  with_tool(() => {
    expect report_on(song, motors, "tune +2 fold\n") == """
        start      end  motor  cue   pitch  steps
      0:00.00  0:00.50  low    play  D2        37
      0:00.50  0:01.00  low    play  D2        37
      0:01.00  0:01.50  high   play  E4       165

      motor  notes  seeks  clicks  head position
      low        2      0       0  ▁▁▁▂▂▂▂▂▂▃▃▃▃▃▃▃▄▄▄▄▄▄▄▄▄▄▄▄▄▄▄▄▄▄▄▄▄▄▄▄▄▄▄▄
      high       1      0       0  ▁▁▁▁▁▁▁▁▁▁▁▁▁▁▁▁▁▁▁▁▁▁▁▁▂▂▂▂▂▃▃▃▃▃▃▃▃▃▃▃▃▃▃▃

      part  notes  dropped  folded  cut  left out
      tune      4        0       3    0         1

      Left out G3 of tune at 0:01.50: no motor reaches it.
      Played 3 of 4 notes in 0:02.00.

      """
  })
}

test "a higher part cuts a lower one, which can't cut it back" with scenarios {
  song = "tempo 60\npad: p C3:3 E3:2\ntune: p r:1 E4:1/2 r:3/2 G4:1/4\n"
  motors = "one floppy C1 A4 400 30\n"
  with_tool(() => {
    expect report_on(song, motors, "# The tune leads.\ntune\n") == """
        start      end  motor  cue   pitch  steps
      0:00.00  0:01.00  one    play  C3       131
      0:01.00  0:01.50  one    play  E4       165
      0:03.00  0:03.25  one    play  G4        98

      motor  notes  seeks  clicks  head position
      one        3      0       0  ▁▂▂▂▂▃▃▃▃▄▅▅▆▆▆▆▆▆▆▆▆▆▆▆▆▆▇▇████████████████

      part  notes  dropped  folded  cut  left out
      tune      2        0       0    0         0
      pad       2        0       0    1         1

      Left out E3 of pad at 0:03.00: every motor that reaches it is busy.
      Cut C3 of pad at 0:01.00, for tune.
      Played 3 of 4 notes in 0:05.00.

      """
  })
}

test "of the lowest parts, the note that would end soonest is cut" with scenarios {
  song =
    "tempo 60\nbass: p C2:2\npad: p C3:4\nhorn: p C4:3\nbell: p r:1/2 E4:1/4\ntune: p r:1 G4:1/4\n"
  motors = "a scanner C2 C5 3000 40\nb scanner C3 C5 2500 40\nc scanner C4 C5 2000 40\n"
  with_tool(() => {
    expect report_on(song, motors, "tune\nbass\n") == """
        start      end  motor  cue   pitch  steps
      0:00.00  0:02.00  a      play  C2       131
      0:00.00  0:04.00  b      play  C3       524
      0:00.00  0:01.00  c      play  C4       262
      0:01.00  0:01.25  c      play  G4        98

      motor  notes  seeks  clicks  head position
      a          1      0       0  ▁▁▁▁▁▁▁▁▁▁▁▁▁▁▁▁▁▁▁▁▁▁▁▁▁▁▁▁▁▁▁▁▁▁▁▁▁▁▁▁▁▁▁▁
      b          1      0       0  ▁▁▁▁▁▁▁▁▁▁▁▁▁▁▂▂▂▂▂▂▂▂▂▂▂▂▂▂▂▂▂▂▂▂▂▂▂▂▂▂▂▂▂▂
      c          2      0       0  ▁▁▁▁▁▂▂▂▂▂▂▂▂▂▂▂▂▂▂▂▂▂▂▂▂▂▂▂▂▂▂▂▂▂▂▂▂▂▂▂▂▂▂▂

      part  notes  dropped  folded  cut  left out
      tune      1        0       0    0         0
      bass      1        0       0    0         0
      pad       1        0       0    0         0
      horn      1        0       0    1         0
      bell      1        0       0    0         1

      Left out E4 of bell at 0:00.50: every motor that reaches it is busy.
      Cut C4 of horn at 0:01.00, for tune.
      Played 4 of 5 notes in 0:04.00.

      """
  })
}

test "a long note cuts the one whose head leaves it room" with scenarios {
  song = "tempo 60\npad: p C2:4\nhorn: p C3:3\ntune: p r:1 A4:1\n"
  motors = "a printer C2 C5 600 40\nb printer C3 C5 500 40\n"
  with_tool(() => {
    expect report_on(song, motors, "tune\n") == """
        start      end  motor  cue   pitch  steps
      0:00.00  0:01.00  a      play  C2        66
      0:00.00  0:03.00  b      play  C3       393
      0:01.00  0:02.00  a      play  A4       440

      motor  notes  seeks  clicks  head position
      a          2      0       0  ▁▁▁▁▁▁▁▂▂▂▂▂▃▃▄▄▅▅▆▆▆▇▇▇▇▇▇▇▇▇▇▇▇▇▇▇▇▇▇▇▇▇▇▇
      b          1      0       0  ▁▁▂▂▂▂▂▂▂▃▃▃▃▃▄▄▄▄▄▄▅▅▅▅▅▅▅▆▆▆▆▆▇▇▇▇▇▇▇▇▇▇▇▇

      part  notes  dropped  folded  cut  left out
      tune      1        0       0    0         0
      pad       1        0       0    1         0
      horn      1        0       0    0         0

      Cut C2 of pad at 0:01.00, for tune.
      Played 3 of 3 notes in 0:04.00.

      """
  })
}

pub const drive_and_flatbed = "drive floppy C3 A4 158 30\nflatbed scanner C2 E6 3500 60\n"

test "a part sings on the motor that it names" with scenarios {
  song = "tempo 60\ntune: p C4:1/4 E4 G4 C5:1 C3:1/4\n"
  with_tool(() => {
    expect report_on(song, drive_and_flatbed, "tune @flatbed\n") == """
        start      end  motor    cue   pitch  steps
      0:00.00  0:00.25  flatbed  play  C4        66
      0:00.25  0:00.50  flatbed  play  E4        83
      0:00.50  0:00.75  flatbed  play  G4        98
      0:00.75  0:01.75  flatbed  play  C5       524
      0:01.75  0:02.00  flatbed  play  C3        33

      motor    notes  seeks  clicks  head position
      drive        0      0       0  ▁▁▁▁▁▁▁▁▁▁▁▁▁▁▁▁▁▁▁▁▁▁▁▁▁▁▁▁▁▁▁▁▁▁▁▁▁▁▁▁▁▁▁▁
      flatbed      5      0       0  ▁▁▁▁▁▁▁▁▁▁▁▁▁▁▁▁▂▂▂▂▂▂▂▂▂▂▂▂▂▂▂▂▂▂▂▂▂▃▃▃▃▃▃▃

      part  notes  dropped  folded  cut  left out
      tune      5        0       0    0         0

      Played 5 of 5 notes in 0:02.00.

      """
  })
}

test "a note that its named motor doesn't reach goes to another, and folds by the whole shelf"
    with scenarios {
  song = "tempo 60\ntune: p C5:1/4 E5 C8 G4\n"
  motors = "drive floppy C3 A4 400 30\nflatbed scanner C2 E6 3500 60\n"
  with_tool(() => {
    expect report_on(song, motors, "tune fold @drive -12\n") == """
        start      end  motor    cue   pitch  steps
      0:00.00  0:00.25  drive    play  C4        66
      0:00.25  0:00.50  drive    play  E4        83
      0:00.50  0:00.75  flatbed  play  C6       262
      0:00.75  0:01.00  drive    play  G3        49

      motor    notes  seeks  clicks  head position
      drive        3      0       0  ▁▁▁▁▂▂▂▂▂▂▂▂▂▃▃▃▃▃▃▃▃▄▄▄▄▄▄▄▄▄▄▄▄▄▄▄▄▄▄▄▄▄▄▄
      flatbed      1      0       0  ▁▁▁▁▁▁▁▁▁▁▁▁▁▁▁▁▁▁▁▁▁▁▁▁▁▁▁▁▁▁▁▁▂▂▂▂▂▂▂▂▂▂▂▂

      part  notes  dropped  folded  cut  left out
      tune      4        0       1    0         0

      Played 4 of 4 notes in 0:01.00.

      """
  })
}

test "a named motor is passed over while it's busy, and taken though a later note needs it"
    with scenarios {
  song = "tempo 60\nbass: p C2:1/2 r:1/4 G2\ntune: p r:1/4 C4 E4 G4\n"
  with_tool(() => {
    expect report_on(song, drive_and_flatbed, "tune @flatbed\n") == """
        start      end  motor    cue   pitch  steps
      0:00.00  0:00.50  flatbed  play  C2        33
      0:00.25  0:00.50  drive    play  C4        66
      0:00.50  0:00.75  flatbed  play  E4        83
      0:00.75  0:01.00  flatbed  play  G4        98

      motor    notes  seeks  clicks  head position
      drive        1      0       0  ▁▁▁▁▁▁▁▁▁▁▁▁▂▂▂▂▃▃▃▃▄▄▄▄▄▄▄▄▄▄▄▄▄▄▄▄▄▄▄▄▄▄▄▄
      flatbed      3      0       0  ▁▁▁▁▁▁▁▁▁▁▁▁▁▁▁▁▁▁▁▁▁▁▁▁▁▁▁▁▁▁▁▁▁▁▁▁▁▁▁▁▁▁▁▁

      part  notes  dropped  folded  cut  left out
      tune      3        0       0    0         0
      bass      2        0       0    0         1

      Left out G2 of bass at 0:00.75: every motor that reaches it is busy.
      Played 4 of 5 notes in 0:01.00.

      """
  })
}

test "parts that name the same motor get it in their order of choosing" with scenarios {
  song = "tempo 60\nhorn: p C3:1/4 E3 C3+G3\ntune: p E4:1/4\n"
  with_tool(() => {
    expect report_on(song, drive_and_flatbed, "tune @flatbed\nhorn @flatbed\n") == """
        start      end  motor    cue   pitch  steps
      0:00.00  0:00.25  flatbed  play  E4        83
      0:00.00  0:00.25  drive    play  C3        33
      0:00.25  0:00.50  flatbed  play  E3        42
      0:00.50  0:00.75  flatbed  play  G3        49
      0:00.50  0:00.75  drive    play  C3        33

      motor    notes  seeks  clicks  head position
      drive        2      0       0  ▁▁▁▁▂▂▂▂▂▂▂▂▂▂▂▂▂▂▂▂▂▂▂▂▂▂▂▂▂▃▃▃▃▃▃▃▃▃▃▄▄▄▄▄
      flatbed      3      0       0  ▁▁▁▁▁▁▁▁▁▁▁▁▁▁▁▁▁▁▁▁▁▁▁▁▁▁▁▁▁▁▁▁▁▁▁▁▁▁▁▁▁▁▁▁

      part  notes  dropped  folded  cut  left out
      tune      1        0       0    0         0
      horn      4        0       0    0         0

      Played 5 of 5 notes in 0:00.75.

      """
  })
}

test "short notes stay on their named motor, though it reverses" with scenarios {
  song = "tempo 60\ntune: p E4:1/4 C4 G4\n"
  motors = "drive floppy C3 A4 80 30\nflatbed scanner C2 E6 3500 60\n"
  with_tool(() => {
    expect report_on(song, motors, "tune @drive\n") == """
        start      end  motor  cue   pitch  steps
      0:00.00  0:00.25  drive  play  E4        83
      0:00.25  0:00.50  drive  play  C4        66
      0:00.50  0:00.75  drive  play  G4        98  turns first

      motor    notes  seeks  clicks  head position
      drive        3      0       3  ▂▂▂▃▄▄▅▅▅▆▆▇▇██▇▇▆▆▆▅▅▄▄▄▃▃▂▂▂▃▄▄▅▅▆▇▇██▇▇▆▅
      flatbed      0      0       0  ▁▁▁▁▁▁▁▁▁▁▁▁▁▁▁▁▁▁▁▁▁▁▁▁▁▁▁▁▁▁▁▁▁▁▁▁▁▁▁▁▁▁▁▁

      part  notes  dropped  folded  cut  left out
      tune      3        0       0    0         0

      Played 3 of 3 notes in 0:00.75.

      """
  })
}

test "a note cuts the lowest part, and not the one on its named motor" with scenarios {
  song = "tempo 60\nbass: p C2:2\npad: p C3:2\ntune: p r:1 G4:1/4\n"
  motors = "drive floppy C3 A4 400 30\nflatbed scanner C2 E6 3500 60\n"
  with_tool(() => {
    expect report_on(song, motors, "tune @flatbed\nbass\n") == """
        start      end  motor    cue   pitch  steps
      0:00.00  0:02.00  flatbed  play  C2       131
      0:00.00  0:01.00  drive    play  C3       131
      0:01.00  0:01.25  drive    play  G4        98

      motor    notes  seeks  clicks  head position
      drive        2      0       0  ▁▁▁▁▂▂▂▂▂▂▂▂▂▂▃▃▃▃▃▃▃▃▄▄▄▅▅▅▅▅▅▅▅▅▅▅▅▅▅▅▅▅▅▅
      flatbed      1      0       0  ▁▁▁▁▁▁▁▁▁▁▁▁▁▁▁▁▁▁▁▁▁▁▁▁▁▁▁▁▁▁▁▁▁▁▁▁▁▁▁▁▁▁▁▁

      part  notes  dropped  folded  cut  left out
      tune      1        0       0    0         0
      bass      1        0       0    0         0
      pad       1        0       0    1         0

      Cut C3 of pad at 0:01.00, for tune.
      Played 3 of 3 notes in 0:02.00.

      """
  })
}

test "a long note leaves a named motor that would break it, and the next comes back"
    with scenarios {
  song = "tempo 60\ntune: p C4:1 C3:1/2\n"
  with_tool(() => {
    expect report_on(song, drive_and_flatbed, "tune @drive\n").starts_with("""
        start      end  motor    cue   pitch  steps
      0:00.00  0:01.00  flatbed  play  C4       262
      0:01.00  0:01.50  drive    play  C3        66
      """)
  })
}

const trio = "low scanner C2 C3 3500 60\nmid printer D3 G3 960 50\nhigh floppy A3 A4 300 30\n"

test "two notes that are loud only as they briefly overlap move no idle head" with scenarios {
  song = "tempo 60\nx: p A3\ny: mf r C2:17/16\nz: mf r:2 E3:1\n"
  with_tool(() => {
    expect report_on(song, trio) == """
        start      end  motor  cue   pitch  steps
      0:00.00  0:01.00  high   play  A3       220
      0:01.00  0:02.06  low    play  C2        70
      0:02.00  0:03.00  mid    play  E3       165

      motor  notes  seeks  clicks  head position
      low        1      0       0  ▁▁▁▁▁▁▁▁▁▁▁▁▁▁▁▁▁▁▁▁▁▁▁▁▁▁▁▁▁▁▁▁▁▁▁▁▁▁▁▁▁▁▁▁
      mid        1      0       0  ▁▁▁▁▁▁▁▁▁▁▁▁▁▁▁▁▁▁▁▁▁▁▁▁▁▁▁▁▁▁▁▁▁▁▁▂▂▂▂▂▂▂▂▂
      high       1      0       0  ▁▂▂▂▃▃▃▄▄▅▅▅▆▆▆▆▆▆▆▆▆▆▆▆▆▆▆▆▆▆▆▆▆▆▆▆▆▆▆▆▆▆▆▆

      Played 3 of 3 notes in 0:03.00.

      """
  })
}

test "a tenth of a second is just long enough for a seek" with scenarios {
  song = "tempo 60\nx: p A3\ny: ff r C2:2/21 r:19/21 C2:1/10 r:9/10\n"
  with_tool(() => {
    expect report_on(song, trio) == """
        start      end  motor  cue   pitch  steps
      0:00.00  0:01.00  high   play  A3       220
      0:01.00  0:01.09  low    play  C2         7
      0:02.00  0:02.10  low    play  C2         7
      0:02.00  0:02.09  high   seek  C4        26

      motor  notes  seeks  clicks  head position
      low        2      0       0  ▁▁▁▁▁▁▁▁▁▁▁▁▁▁▁▁▁▁▁▁▁▁▁▁▁▁▁▁▁▁▁▁▁▁▁▁▁▁▁▁▁▁▁▁
      mid        0      0       0  ▁▁▁▁▁▁▁▁▁▁▁▁▁▁▁▁▁▁▁▁▁▁▁▁▁▁▁▁▁▁▁▁▁▁▁▁▁▁▁▁▁▁▁▁
      high       1      1       0  ▁▂▂▂▃▃▃▄▄▅▅▅▆▆▆▆▆▆▆▆▆▆▆▆▆▆▆▆▆▆▇▇▇▇▇▇▇▇▇▇▇▇▇▇

      Played 3 of 3 notes in 0:03.00.

      """
  })
}

test "in a run of quick loud notes, seeking begins with the one that completes the tenth"
    with scenarios {
  song = "tempo 60\nx: p A3\ny: ff r C2:1/16 D2 E2 F2 r:3/4\n"
  with_tool(() => {
    expect report_on(song, trio) == """
        start      end  motor  cue   pitch  steps
      0:00.00  0:01.00  high   play  A3       220
      0:01.00  0:01.06  low    play  C2         5
      0:01.06  0:01.12  low    play  D2         5
      0:01.06  0:01.12  high   seek  D4        18
      0:01.12  0:01.18  low    play  E2         6
      0:01.12  0:01.18  high   seek  E4        20
      0:01.18  0:01.25  low    play  F2         6
      0:01.18  0:01.24  high   seek  F4        21

      motor  notes  seeks  clicks  head position
      low        4      0       0  ▁▁▁▁▁▁▁▁▁▁▁▁▁▁▁▁▁▁▁▁▁▁▁▁▁▁▁▁▁▁▁▁▁▁▁▁▁▁▁▁▁▁▁▁
      mid        0      0       0  ▁▁▁▁▁▁▁▁▁▁▁▁▁▁▁▁▁▁▁▁▁▁▁▁▁▁▁▁▁▁▁▁▁▁▁▁▁▁▁▁▁▁▁▁
      high       1      3       0  ▁▁▂▂▂▂▃▃▃▃▄▄▄▄▅▅▅▅▅▆▆▆▆▆▇▇▇█████████████████

      Played 5 of 5 notes in 0:02.00.

      """
  })
}

test "a soft note breaks a loud passage" with scenarios {
  song = "tempo 60\nx: p A3\ny: ff r C2:1/16 p D2 ff E2 r:13/16\n"
  with_tool(() => {
    expect report_on(song, trio) == """
        start      end  motor  cue   pitch  steps
      0:00.00  0:01.00  high   play  A3       220
      0:01.00  0:01.06  low    play  C2         5
      0:01.06  0:01.12  low    play  D2         5
      0:01.12  0:01.18  low    play  E2         6

      motor  notes  seeks  clicks  head position
      low        3      0       0  ▁▁▁▁▁▁▁▁▁▁▁▁▁▁▁▁▁▁▁▁▁▁▁▁▁▁▁▁▁▁▁▁▁▁▁▁▁▁▁▁▁▁▁▁
      mid        0      0       0  ▁▁▁▁▁▁▁▁▁▁▁▁▁▁▁▁▁▁▁▁▁▁▁▁▁▁▁▁▁▁▁▁▁▁▁▁▁▁▁▁▁▁▁▁
      high       1      0       0  ▁▁▂▂▂▂▃▃▃▃▄▄▄▄▅▅▅▅▅▆▆▆▆▆▆▆▆▆▆▆▆▆▆▆▆▆▆▆▆▆▆▆▆▆

      Played 4 of 4 notes in 0:02.00.

      """
  })
}

test "a short burst doesn't use up the room that a long note had" with scenarios {
  song = "tempo 60\nx: p A3 r A3 A3:2\ny: ff r C2:1/16\n"
  motors = "a scanner A3 A3 500 30\nb scanner C2 C3 3500 30\n"
  with_tool(() => {
    expect report_on(song, motors) == """
        start      end  motor  cue   pitch  steps
      0:00.00  0:01.00  a      play  A3       220
      0:01.00  0:01.06  b      play  C2         5
      0:02.00  0:03.00  a      play  A3       220
      0:03.00  0:05.00  a      play  A3       440  turns first

      motor  notes  seeks  clicks  head position
      a          3      0       1  ▁▂▂▂▃▃▃▄▄▄▄▄▄▄▄▄▄▄▅▅▅▆▆▆▇▇▇▇▆▆▆▅▅▅▄▄▃▃▃▂▂▂▁▁
      b          1      0       0  ▁▁▁▁▁▁▁▁▁▁▁▁▁▁▁▁▁▁▁▁▁▁▁▁▁▁▁▁▁▁▁▁▁▁▁▁▁▁▁▁▁▁▁▁

      Played 4 of 4 notes in 0:05.00.

      """
  })
}

test "a score's sections follow one another, each at its own tempo" with scenarios {
  song = "# Two sections\ntempo 60\na: p C3:1/2 | E4+G3\nb: p r:1/4 A2\n"
    + "tempo 120\nb: C5 C7\na: Bb2\n"
  motors = "low floppy C2 B3 200 30\nhigh disc C4 C6 1000 20\n"
  with_tool(() => {
    expect report_on(song, motors) == """
        start      end  motor  cue   pitch  steps
      0:00.00  0:00.50  low    play  C3        66
      0:00.50  0:01.00  high   play  E4       165
      0:00.50  0:01.00  low    play  G3        98
      0:01.00  0:01.25  low    play  A#2       30
      0:01.00  0:01.12  high   play  C5        66

      motor  notes  seeks  clicks  head position
      low        3      0       0  ▁▁▁▂▂▂▂▂▂▂▂▃▃▃▃▃▃▃▄▄▄▄▄▅▅▅▅▅▆▆▆▆▆▇▇▇▇▇▇▇▇███
      high       2      0       0  ▁▁▁▁▁▁▁▁▁▁▁▁▁▁▁▁▁▁▁▁▁▁▁▁▁▂▂▂▂▂▂▂▂▂▂▂▂▂▃▃▃▃▃▃

      Left out A2 at 0:00.25: every motor that reaches it is busy.
      Left out C7 at 0:01.12: no motor reaches it.
      Played 5 of 7 notes in 0:01.25.

      """
  })
}

test "a long note turns first on a long track, sooner than be broken on a short one"
    with scenarios {
  song = "tempo 60\na: p A3 F3 A2 A3 A2:1/2\n"
  motors = "short floppy A2 A3 150 30\nlong scanner A2 A3 400 50\n"
  with_tool(() => {
    expect report_on(song, motors) == """
        start      end  motor  cue   pitch  steps
      0:00.00  0:01.00  long   play  A3       220
      0:01.00  0:02.00  long   play  F3       175
      0:02.00  0:03.00  short  play  A2       110
      0:03.00  0:04.00  long   play  A3       220  turns first
      0:04.00  0:04.50  long   play  A2        55

      motor  notes  seeks  clicks  head position
      short      1      0       0  ▁▁▁▁▁▁▁▁▁▁▁▁▁▁▁▁▁▁▁▁▂▂▃▃▄▄▅▅▆▆▆▆▆▆▆▆▆▆▆▆▆▆▆▆
      long       4      0       1  ▁▂▂▃▃▃▄▄▅▅▅▆▆▆▆▇▇▇████████████▇▇▆▆▆▅▅▅▄▄▄▃▃▃

      Played 5 of 5 notes in 0:04.50.

      """
  })
}

test "a long note leaves a named motor that would have to turn, and a short one turns it"
    with scenarios {
  song = "tempo 60\ntune: p C3:1 C3:1/2 E3:1/4\n"
  with_tool(() => {
    expect report_on(song, drive_and_flatbed, "tune @drive\n") == """
        start      end  motor    cue   pitch  steps
      0:00.00  0:01.00  drive    play  C3       131
      0:01.00  0:01.50  flatbed  play  C3        66
      0:01.50  0:01.75  drive    play  E3        42  turns first

      motor    notes  seeks  clicks  head position
      drive        2      0       1  ▁▁▂▂▂▂▃▃▃▃▄▄▄▄▅▅▅▅▅▆▆▆▆▇▇▇▇▇▇▇▇▇▇▇▇▇▇▇▆▆▆▆▅▅
      flatbed      1      0       0  ▁▁▁▁▁▁▁▁▁▁▁▁▁▁▁▁▁▁▁▁▁▁▁▁▁▁▁▁▁▁▁▁▁▁▁▁▁▁▁▁▁▁▁▁

      part  notes  dropped  folded  cut  left out
      tune      3        0       0    0         0

      Played 3 of 3 notes in 0:01.75.

      """
  })
}

test "a head seeks though no note is left, at its highest pitch if it reaches none of the chord"
    with scenarios {
  song = "tempo 60\na: p C2:2\nb: ff r:2 F4:2\n"
  motors = "low floppy C2 E2 158 30\nhigh scanner C4 C5 3500 30\n"
  with_tool(() => {
    expect report_on(song, motors) == """
        start      end  motor  cue   pitch  steps
      0:00.00  0:02.00  low    play  C2       131
      0:02.00  0:04.00  high   play  F4       699
      0:02.00  0:02.33  low    seek  E2        28

      motor  notes  seeks  clicks  head position
      low        1      1       1  ▁▂▂▂▂▃▃▃▃▄▄▄▄▅▅▅▅▆▆▆▇▇▇▇████████████████████
      high       1      0       0  ▁▁▁▁▁▁▁▁▁▁▁▁▁▁▁▁▁▁▁▁▁▁▁▁▁▁▁▁▁▂▂▂▂▂▂▂▂▂▂▂▂▂▂▂

      Played 2 of 2 notes in 0:04.00.

      """
  })
}

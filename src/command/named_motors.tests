// Parts that name a motor with @.
import server/scenarios
import ../main { drive_and_flatbed, report_on, with_tool }

test "a part sings on the motor that it names" with scenarios {
  song = "tempo 60\ntune: p C4:1/4 E4 G4 C5:1 C3:1/4\n"
  with_tool(() => {
    expect report_on(song, drive_and_flatbed, "tune @flatbed\n") == """
        start      end  motor    cue   pitch  steps
      0:00.00  0:00.25  flatbed  play  C4        66
      0:00.25  0:00.50  flatbed  play  E4        83
      0:00.50  0:00.75  flatbed  play  G4        98
      0:00.75  0:01.75  flatbed  play  C5       524
      0:01.75  0:02.00  flatbed  play  C3        33

      motor    notes  seeks  clicks  head position
      drive        0      0       0  ▁▁▁▁▁▁▁▁▁▁▁▁▁▁▁▁▁▁▁▁▁▁▁▁▁▁▁▁▁▁▁▁▁▁▁▁▁▁▁▁▁▁▁▁
      flatbed      5      0       0  ▁▁▁▁▁▁▁▁▁▁▁▁▁▁▁▁▂▂▂▂▂▂▂▂▂▂▂▂▂▂▂▂▂▂▂▂▂▃▃▃▃▃▃▃

      part  notes  dropped  folded  cut  left out
      tune      5        0       0    0         0

      Played 5 of 5 notes in 0:02.00.

      """
  })
}

test "a note that its named motor doesn't reach goes to another, and folds by the whole shelf"
    with scenarios {
  song = "tempo 60\ntune: p C5:1/4 E5 C8 G4\n"
  motors = "drive floppy C3 A4 400 30\nflatbed scanner C2 E6 3500 60\n"
  with_tool(() => {
    expect report_on(song, motors, "tune fold @drive -12\n") == """
        start      end  motor    cue   pitch  steps
      0:00.00  0:00.25  drive    play  C4        66
      0:00.25  0:00.50  drive    play  E4        83
      0:00.50  0:00.75  flatbed  play  C6       262
      0:00.75  0:01.00  drive    play  G3        49

      motor    notes  seeks  clicks  head position
      drive        3      0       0  ▁▁▁▁▂▂▂▂▂▂▂▂▂▃▃▃▃▃▃▃▃▄▄▄▄▄▄▄▄▄▄▄▄▄▄▄▄▄▄▄▄▄▄▄
      flatbed      1      0       0  ▁▁▁▁▁▁▁▁▁▁▁▁▁▁▁▁▁▁▁▁▁▁▁▁▁▁▁▁▁▁▁▁▂▂▂▂▂▂▂▂▂▂▂▂

      part  notes  dropped  folded  cut  left out
      tune      4        0       1    0         0

      Played 4 of 4 notes in 0:01.00.

      """
  })
}

test "a named motor is passed over while it's busy, and taken though a later note needs it"
    with scenarios {
  song = "tempo 60\nbass: p C2:1/2 r:1/4 G2\ntune: p r:1/4 C4 E4 G4\n"
  with_tool(() => {
    expect report_on(song, drive_and_flatbed, "tune @flatbed\n") == """
        start      end  motor    cue   pitch  steps
      0:00.00  0:00.50  flatbed  play  C2        33
      0:00.25  0:00.50  drive    play  C4        66
      0:00.50  0:00.75  flatbed  play  E4        83
      0:00.75  0:01.00  flatbed  play  G4        98

      motor    notes  seeks  clicks  head position
      drive        1      0       0  ▁▁▁▁▁▁▁▁▁▁▁▁▂▂▂▂▃▃▃▃▄▄▄▄▄▄▄▄▄▄▄▄▄▄▄▄▄▄▄▄▄▄▄▄
      flatbed      3      0       0  ▁▁▁▁▁▁▁▁▁▁▁▁▁▁▁▁▁▁▁▁▁▁▁▁▁▁▁▁▁▁▁▁▁▁▁▁▁▁▁▁▁▁▁▁

      part  notes  dropped  folded  cut  left out
      tune      3        0       0    0         0
      bass      2        0       0    0         1

      Left out G2 of bass at 0:00.75: every motor that reaches it is busy.
      Played 4 of 5 notes in 0:01.00.

      """
  })
}

test "parts that name the same motor get it in their order of choosing" with scenarios {
  song = "tempo 60\nhorn: p C3:1/4 E3 C3+G3\ntune: p E4:1/4\n"
  with_tool(() => {
    expect report_on(song, drive_and_flatbed, "tune @flatbed\nhorn @flatbed\n") == """
        start      end  motor    cue   pitch  steps
      0:00.00  0:00.25  flatbed  play  E4        83
      0:00.00  0:00.25  drive    play  C3        33
      0:00.25  0:00.50  flatbed  play  E3        42
      0:00.50  0:00.75  flatbed  play  G3        49
      0:00.50  0:00.75  drive    play  C3        33

      motor    notes  seeks  clicks  head position
      drive        2      0       0  ▁▁▁▁▂▂▂▂▂▂▂▂▂▂▂▂▂▂▂▂▂▂▂▂▂▂▂▂▂▃▃▃▃▃▃▃▃▃▃▄▄▄▄▄
      flatbed      3      0       0  ▁▁▁▁▁▁▁▁▁▁▁▁▁▁▁▁▁▁▁▁▁▁▁▁▁▁▁▁▁▁▁▁▁▁▁▁▁▁▁▁▁▁▁▁

      part  notes  dropped  folded  cut  left out
      tune      1        0       0    0         0
      horn      4        0       0    0         0

      Played 5 of 5 notes in 0:00.75.

      """
  })
}

test "short notes stay on their named motor, though it reverses" with scenarios {
  song = "tempo 60\ntune: p E4:1/4 C4 G4\n"
  motors = "drive floppy C3 A4 80 30\nflatbed scanner C2 E6 3500 60\n"
  with_tool(() => {
    expect report_on(song, motors, "tune @drive\n") == """
        start      end  motor  cue   pitch  steps
      0:00.00  0:00.25  drive  play  E4        83
      0:00.25  0:00.50  drive  play  C4        66
      0:00.50  0:00.75  drive  play  G4        98  turns first

      motor    notes  seeks  clicks  head position
      drive        3      0       3  ▂▂▂▃▄▄▅▅▅▆▆▇▇██▇▇▆▆▆▅▅▄▄▄▃▃▂▂▂▃▄▄▅▅▆▇▇██▇▇▆▅
      flatbed      0      0       0  ▁▁▁▁▁▁▁▁▁▁▁▁▁▁▁▁▁▁▁▁▁▁▁▁▁▁▁▁▁▁▁▁▁▁▁▁▁▁▁▁▁▁▁▁

      part  notes  dropped  folded  cut  left out
      tune      3        0       0    0         0

      Played 3 of 3 notes in 0:00.75.

      """
  })
}

test "a long note leaves a named motor that would break it, and the next comes back"
    with scenarios {
  song = "tempo 60\ntune: p C4:1 C3:1/2\n"
  with_tool(() => {
    expect report_on(song, drive_and_flatbed, "tune @drive\n").starts_with("""
        start      end  motor    cue   pitch  steps
      0:00.00  0:01.00  flatbed  play  C4       262
      0:01.00  0:01.50  drive    play  C3        66
      """)
  })
}

test "a long note leaves a named motor that would have to turn, and a short one turns it"
    with scenarios {
  song = "tempo 60\ntune: p C3:1 C3:1/2 E3:1/4\n"
  with_tool(() => {
    expect report_on(song, drive_and_flatbed, "tune @drive\n") == """
        start      end  motor    cue   pitch  steps
      0:00.00  0:01.00  drive    play  C3       131
      0:01.00  0:01.50  flatbed  play  C3        66
      0:01.50  0:01.75  drive    play  E3        42  turns first

      motor    notes  seeks  clicks  head position
      drive        2      0       1  ▁▁▂▂▂▂▃▃▃▃▄▄▄▄▅▅▅▅▅▆▆▆▆▇▇▇▇▇▇▇▇▇▇▇▇▇▇▇▆▆▆▆▅▅
      flatbed      1      0       0  ▁▁▁▁▁▁▁▁▁▁▁▁▁▁▁▁▁▁▁▁▁▁▁▁▁▁▁▁▁▁▁▁▁▁▁▁▁▁▁▁▁▁▁▁

      part  notes  dropped  folded  cut  left out
      tune      3        0       0    0         0

      Played 3 of 3 notes in 0:01.75.

      """
  })
}

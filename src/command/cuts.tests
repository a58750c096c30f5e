// Which note is cut for a higher part.
import server/scenarios
import ../main { report_on, with_tool }

test "a higher part cuts a lower one, which can't cut it back" with scenarios {
  song = "tempo 60\npad: p C3:3 E3:2\ntune: p r:1 E4:1/2 r:3/2 G4:1/4\n"
  motors = "one floppy C1 A4 400 30\n"
  with_tool(() => {
    expect report_on(song, motors, "# The tune leads.\ntune\n") == """
        start      end  motor  cue   pitch  steps
      0:00.00  0:01.00  one    play  C3       131
      0:01.00  0:01.50  one    play  E4       165
      0:03.00  0:03.25  one    play  G4        98

      motor  notes  seeks  clicks  head position
      one        3      0       0  ▁▂▂▂▂▃▃▃▃▄▅▅▆▆▆▆▆▆▆▆▆▆▆▆▆▆▇▇████████████████

      part  notes  dropped  folded  cut  left out
      tune      2        0       0    0         0
      pad       2        0       0    1         1

      Left out E3 of pad at 0:03.00: every motor that reaches it is busy.
      Cut C3 of pad at 0:01.00, for tune.
      Played 3 of 4 notes in 0:05.00.

      """
  })
}

test "of the lowest parts, the note that would end soonest is cut" with scenarios {
  song =
    "tempo 60\nbass: p C2:2\npad: p C3:4\nhorn: p C4:3\nbell: p r:1/2 E4:1/4\ntune: p r:1 G4:1/4\n"
  motors = "a scanner C2 C5 3000 40\nb scanner C3 C5 2500 40\nc scanner C4 C5 2000 40\n"
  with_tool(() => {
    expect report_on(song, motors, "tune\nbass\n") == """
        start      end  motor  cue   pitch  steps
      0:00.00  0:02.00  a      play  C2       131
      0:00.00  0:04.00  b      play  C3       524
      0:00.00  0:01.00  c      play  C4       262
      0:01.00  0:01.25  c      play  G4        98

      motor  notes  seeks  clicks  head position
      a          1      0       0  ▁▁▁▁▁▁▁▁▁▁▁▁▁▁▁▁▁▁▁▁▁▁▁▁▁▁▁▁▁▁▁▁▁▁▁▁▁▁▁▁▁▁▁▁
      b          1      0       0  ▁▁▁▁▁▁▁▁▁▁▁▁▁▁▂▂▂▂▂▂▂▂▂▂▂▂▂▂▂▂▂▂▂▂▂▂▂▂▂▂▂▂▂▂
      c          2      0       0  ▁▁▁▁▁▂▂▂▂▂▂▂▂▂▂▂▂▂▂▂▂▂▂▂▂▂▂▂▂▂▂▂▂▂▂▂▂▂▂▂▂▂▂▂

      part  notes  dropped  folded  cut  left out
      tune      1        0       0    0         0
      bass      1        0       0    0         0
      pad       1        0       0    0         0
      horn      1        0       0    1         0
      bell      1        0       0    0         1

      Left out E4 of bell at 0:00.50: every motor that reaches it is busy.
      Cut C4 of horn at 0:01.00, for tune.
      Played 4 of 5 notes in 0:04.00.

      """
  })
}

test "a long note cuts the one whose head leaves it room" with scenarios {
  song = "tempo 60\npad: p C2:4\nhorn: p C3:3\ntune: p r:1 A4:1\n"
  motors = "a printer C2 C5 600 40\nb printer C3 C5 500 40\n"
  with_tool(() => {
    expect report_on(song, motors, "tune\n") == """
        start      end  motor  cue   pitch  steps
      0:00.00  0:01.00  a      play  C2        66
      0:00.00  0:03.00  b      play  C3       393
      0:01.00  0:02.00  a      play  A4       440

      motor  notes  seeks  clicks  head position
      a          2      0       0  ▁▁▁▁▁▁▁▂▂▂▂▂▃▃▄▄▅▅▆▆▆▇▇▇▇▇▇▇▇▇▇▇▇▇▇▇▇▇▇▇▇▇▇▇
      b          1      0       0  ▁▁▂▂▂▂▂▂▂▃▃▃▃▃▄▄▄▄▄▄▅▅▅▅▅▅▅▆▆▆▆▆▇▇▇▇▇▇▇▇▇▇▇▇

      part  notes  dropped  folded  cut  left out
      tune      1        0       0    0         0
      pad       1        0       0    1         0
      horn      1        0       0    0         0

      Cut C2 of pad at 0:01.00, for tune.
      Played 3 of 3 notes in 0:04.00.

      """
  })
}

test "a note cuts the lowest part, and not the one on its named motor" with scenarios {
  song = "tempo 60\nbass: p C2:2\npad: p C3:2\ntune: p r:1 G4:1/4\n"
  motors = "drive floppy C3 A4 400 30\nflatbed scanner C2 E6 3500 60\n"
  with_tool(() => {
    expect report_on(song, motors, "tune @flatbed\nbass\n") == """
        start      end  motor    cue   pitch  steps
      0:00.00  0:02.00  flatbed  play  C2       131
      0:00.00  0:01.00  drive    play  C3       131
      0:01.00  0:01.25  drive    play  G4        98

      motor    notes  seeks  clicks  head position
      drive        2      0       0  ▁▁▁▁▂▂▂▂▂▂▂▂▂▂▃▃▃▃▃▃▃▃▄▄▄▅▅▅▅▅▅▅▅▅▅▅▅▅▅▅▅▅▅▅
      flatbed      1      0       0  ▁▁▁▁▁▁▁▁▁▁▁▁▁▁▁▁▁▁▁▁▁▁▁▁▁▁▁▁▁▁▁▁▁▁▁▁▁▁▁▁▁▁▁▁

      part  notes  dropped  folded  cut  left out
      tune      1        0       0    0         0
      bass      1        0       0    0         0
      pad       1        0       0    1         0

      Cut C3 of pad at 0:01.00, for tune.
      Played 3 of 3 notes in 0:02.00.

      """
  })
}

// What an arrangement's words do to a part, as the report shows it.
import server/scenarios
import ../main { legato_song, report_on, with_tool }

test "the report on an arrangement has a table of parts, and names them" with scenarios {
  song = "tempo 60\npad: p C3:4\nhorn: C7\nbell: D7\ntune: p A5"
  with_tool(() => {
    expect report_on(song, "one floppy C1 A4 500 30", "tune -12\npad mute") == """
        start      end  motor  cue   pitch  steps
      0:00.00  0:01.00  one    play  A4       440

      motor  notes  seeks  clicks  head position
      one        1      0       0  ▂▂▃▃▄▄▅▅▆▇▇▇▇▇▇▇▇▇▇▇▇▇▇▇▇▇▇▇▇▇▇▇▇▇▇▇▇▇▇▇▇▇▇▇

      part  notes  dropped  folded  cut  left out
      tune      1        0       0    0         0
      pad       1        1       0    0         0
      horn      1        0       0    0         1
      bell      1        0       0    0         1

      Left out D7 of bell at 0:00.00: no motor reaches it.
      Left out C7 of horn at 0:00.00: no motor reaches it.
      Played 1 of 3 notes in 0:04.00.

      """
  })
}

test "mono mends notes that overlap, and counts none as lost" with scenarios {
  motors = "one scanner C4 C5 1000 30"
  with_tool(() => {
    expect report_on(legato_song(), motors, "t2c1").contains("Left out D4 of t2c1 at 0:00.50")
    mended = report_on(legato_song(), motors, "t2c1 mono")
    expect mended.contains("0:00.00  0:00.50  one    play  C4       131\n0:00.50  0:01.00  one")
    expect mended.ends_with("""
      part  notes  dropped  folded  cut  left out
      t2c1      2        0       0    0         0

      Left out 1 beat with no pitch or no length.
      Played 2 of 2 notes in 0:01.00.

      """)
  })
}

test "a part is shifted, then made mono, then folded" with scenarios {
  song = "tempo 60\npad: ff C3+G3:4\ntune: p C5+E5+G4:1/2 A5 B5 C7\n"
  motors = "one printer C2 A4 1000 40\n"
  with_tool(() => {
    expect report_on(song, motors, "tune fold mono -12\npad mute\n") == """
        start      end  motor  cue   pitch  steps
      0:00.00  0:00.50  one    play  E4       165
      0:00.50  0:01.00  one    play  A4       220
      0:01.00  0:01.50  one    play  B3       124
      0:01.50  0:02.00  one    play  C4       131

      motor  notes  seeks  clicks  head position
      one        4      0       0  ▁▁▂▂▂▂▃▃▃▃▄▄▄▄▄▄▅▅▅▅▅▅▅▅▅▅▅▅▅▅▅▅▅▅▅▅▅▅▅▅▅▅▅▅

      part  notes  dropped  folded  cut  left out
      tune      6        2       2    0         0
      pad       2        2       0    0         0

      Played 4 of 4 notes in 0:04.00.

      """
  })
}

test "a note folds downward on a tie, and stays if no octave is reached" with scenarios {
  song = "tempo 60\ntune: p C3:1/2 C1 D5 F3\n"
  motors = "low floppy C2 E2 158 30\nhigh disc C4 E4 520 20\n"
  with_tool(() => {
    expect report_on(song, motors, "tune +2 fold\n") == """
        start      end  motor  cue   pitch  steps
      0:00.00  0:00.50  low    play  D2        37
      0:00.50  0:01.00  low    play  D2        37
      0:01.00  0:01.50  high   play  E4       165

      motor  notes  seeks  clicks  head position
      low        2      0       0  ▁▁▁▂▂▂▂▂▂▃▃▃▃▃▃▃▄▄▄▄▄▄▄▄▄▄▄▄▄▄▄▄▄▄▄▄▄▄▄▄▄▄▄▄
      high       1      0       0  ▁▁▁▁▁▁▁▁▁▁▁▁▁▁▁▁▁▁▁▁▁▁▁▁▂▂▂▂▂▃▃▃▃▃▃▃▃▃▃▃▃▃▃▃

      part  notes  dropped  folded  cut  left out
      tune      4        0       3    0         1

      Left out G3 of tune at 0:01.50: no motor reaches it.
      Played 3 of 4 notes in 0:02.00.

      """
  })
}

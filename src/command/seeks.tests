// When idle heads seek.
import server/scenarios
import ../main { report_on, with_tool }

const trio = "low scanner C2 C3 3500 60\nmid printer D3 G3 960 50\nhigh floppy A3 A4 300 30\n"

test "two notes that are loud only as they briefly overlap move no idle head" with scenarios {
  song = "tempo 60\nx: p A3\ny: mf r C2:17/16\nz: mf r:2 E3:1\n"
  with_tool(() => {
    expect report_on(song, trio) == """
        start      end  motor  cue   pitch  steps
      0:00.00  0:01.00  high   play  A3       220
      0:01.00  0:02.06  low    play  C2        70
      0:02.00  0:03.00  mid    play  E3       165

      motor  notes  seeks  clicks  head position
      low        1      0       0  ▁▁▁▁▁▁▁▁▁▁▁▁▁▁▁▁▁▁▁▁▁▁▁▁▁▁▁▁▁▁▁▁▁▁▁▁▁▁▁▁▁▁▁▁
      mid        1      0       0  ▁▁▁▁▁▁▁▁▁▁▁▁▁▁▁▁▁▁▁▁▁▁▁▁▁▁▁▁▁▁▁▁▁▁▁▂▂▂▂▂▂▂▂▂
      high       1      0       0  ▁▂▂▂▃▃▃▄▄▅▅▅▆▆▆▆▆▆▆▆▆▆▆▆▆▆▆▆▆▆▆▆▆▆▆▆▆▆▆▆▆▆▆▆

      Played 3 of 3 notes in 0:03.00.

      """
  })
}

test "a tenth of a second is just long enough for a seek" with scenarios {
  song = "tempo 60\nx: p A3\ny: ff r C2:2/21 r:19/21 C2:1/10 r:9/10\n"
  with_tool(() => {
    expect report_on(song, trio) == """
        start      end  motor  cue   pitch  steps
      0:00.00  0:01.00  high   play  A3       220
      0:01.00  0:01.09  low    play  C2         7
      0:02.00  0:02.10  low    play  C2         7
      0:02.00  0:02.09  high   seek  C4        26

      motor  notes  seeks  clicks  head position
      low        2      0       0  ▁▁▁▁▁▁▁▁▁▁▁▁▁▁▁▁▁▁▁▁▁▁▁▁▁▁▁▁▁▁▁▁▁▁▁▁▁▁▁▁▁▁▁▁
      mid        0      0       0  ▁▁▁▁▁▁▁▁▁▁▁▁▁▁▁▁▁▁▁▁▁▁▁▁▁▁▁▁▁▁▁▁▁▁▁▁▁▁▁▁▁▁▁▁
      high       1      1       0  ▁▂▂▂▃▃▃▄▄▅▅▅▆▆▆▆▆▆▆▆▆▆▆▆▆▆▆▆▆▆▇▇▇▇▇▇▇▇▇▇▇▇▇▇

      Played 3 of 3 notes in 0:03.00.

      """
  })
}

test "in a run of quick loud notes, seeking begins with the one that completes the tenth"
    with scenarios {
  song = "tempo 60\nx: p A3\ny: ff r C2:1/16 D2 E2 F2 r:3/4\n"
  with_tool(() => {
    expect report_on(song, trio) == """
        start      end  motor  cue   pitch  steps
      0:00.00  0:01.00  high   play  A3       220
      0:01.00  0:01.06  low    play  C2         5
      0:01.06  0:01.12  low    play  D2         5
      0:01.06  0:01.12  high   seek  D4        18
      0:01.12  0:01.18  low    play  E2         6
      0:01.12  0:01.18  high   seek  E4        20
      0:01.18  0:01.25  low    play  F2         6
      0:01.18  0:01.24  high   seek  F4        21

      motor  notes  seeks  clicks  head position
      low        4      0       0  ▁▁▁▁▁▁▁▁▁▁▁▁▁▁▁▁▁▁▁▁▁▁▁▁▁▁▁▁▁▁▁▁▁▁▁▁▁▁▁▁▁▁▁▁
      mid        0      0       0  ▁▁▁▁▁▁▁▁▁▁▁▁▁▁▁▁▁▁▁▁▁▁▁▁▁▁▁▁▁▁▁▁▁▁▁▁▁▁▁▁▁▁▁▁
      high       1      3       0  ▁▁▂▂▂▂▃▃▃▃▄▄▄▄▅▅▅▅▅▆▆▆▆▆▇▇▇█████████████████

      Played 5 of 5 notes in 0:02.00.

      """
  })
}

test "a soft note breaks a loud passage" with scenarios {
  song = "tempo 60\nx: p A3\ny: ff r C2:1/16 p D2 ff E2 r:13/16\n"
  with_tool(() => {
    expect report_on(song, trio) == """
        start      end  motor  cue   pitch  steps
      0:00.00  0:01.00  high   play  A3       220
      0:01.00  0:01.06  low    play  C2         5
      0:01.06  0:01.12  low    play  D2         5
      0:01.12  0:01.18  low    play  E2         6

      motor  notes  seeks  clicks  head position
      low        3      0       0  ▁▁▁▁▁▁▁▁▁▁▁▁▁▁▁▁▁▁▁▁▁▁▁▁▁▁▁▁▁▁▁▁▁▁▁▁▁▁▁▁▁▁▁▁
      mid        0      0       0  ▁▁▁▁▁▁▁▁▁▁▁▁▁▁▁▁▁▁▁▁▁▁▁▁▁▁▁▁▁▁▁▁▁▁▁▁▁▁▁▁▁▁▁▁
      high       1      0       0  ▁▁▂▂▂▂▃▃▃▃▄▄▄▄▅▅▅▅▅▆▆▆▆▆▆▆▆▆▆▆▆▆▆▆▆▆▆▆▆▆▆▆▆▆

      Played 4 of 4 notes in 0:02.00.

      """
  })
}

test "a short burst doesn't use up the room that a long note had" with scenarios {
  song = "tempo 60\nx: p A3 r A3 A3:2\ny: ff r C2:1/16\n"
  motors = "a scanner A3 A3 500 30\nb scanner C2 C3 3500 30\n"
  with_tool(() => {
    expect report_on(song, motors) == """
        start      end  motor  cue   pitch  steps
      0:00.00  0:01.00  a      play  A3       220
      0:01.00  0:01.06  b      play  C2         5
      0:02.00  0:03.00  a      play  A3       220
      0:03.00  0:05.00  a      play  A3       440  turns first

      motor  notes  seeks  clicks  head position
      a          3      0       1  ▁▂▂▂▃▃▃▄▄▄▄▄▄▄▄▄▄▄▅▅▅▆▆▆▇▇▇▇▆▆▆▅▅▅▄▄▃▃▃▂▂▂▁▁
      b          1      0       0  ▁▁▁▁▁▁▁▁▁▁▁▁▁▁▁▁▁▁▁▁▁▁▁▁▁▁▁▁▁▁▁▁▁▁▁▁▁▁▁▁▁▁▁▁

      Played 4 of 4 notes in 0:05.00.

      """
  })
}

test "a head seeks though no note is left, at its highest pitch if it reaches none of the chord"
    with scenarios {
  song = "tempo 60\na: p C2:2\nb: ff r:2 F4:2\n"
  motors = "low floppy C2 E2 158 30\nhigh scanner C4 C5 3500 30\n"
  with_tool(() => {
    expect report_on(song, motors) == """
        start      end  motor  cue   pitch  steps
      0:00.00  0:02.00  low    play  C2       131
      0:02.00  0:04.00  high   play  F4       699
      0:02.00  0:02.33  low    seek  E2        28

      motor  notes  seeks  clicks  head position
      low        1      1       1  ▁▂▂▂▂▃▃▃▃▄▄▄▄▅▅▅▅▆▆▆▇▇▇▇████████████████████
      high       1      0       0  ▁▁▁▁▁▁▁▁▁▁▁▁▁▁▁▁▁▁▁▁▁▁▁▁▁▁▁▁▁▂▂▂▂▂▂▂▂▂▂▂▂▂▂▂

      Played 2 of 2 notes in 0:04.00.

      """
  })
}

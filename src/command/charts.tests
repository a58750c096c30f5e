// The chart that --chart draws.
import server/scenarios { read_file, run_command, write_file }
import ../main { with_tool }

data LanePaths { idle: Str, seeking: Str, playing: Str, clicks: Str }

// The paths that a chart draws in that motor's lane.
fn lane_of(motor: Str, picture: Str) -> LanePaths {
  rest = picture.cut_text(">{motor}</text>").1 else panic("the motor has no lane")
  [_, idle, seeking, playing, clicks] = rest.cut_text("</g>").0
      .split_text(`<path d="`)
      .map(path => path.cut('"').0)
    else panic("a lane has four paths")
  LanePaths { idle, seeking, playing, clicks }
}

test "the chart has every motor, and is the same with or without audio" with scenarios {
  with_tool(() => {
    expect run_command("tune --shelf pair --chart a.svg")
      == run_command("tune --shelf pair --chart b.svg --audio b.wav")
    picture = read_file("a.svg") else panic("there's no chart")
    expect picture.contains(">small</text>") and picture.contains(">big</text>")
    expect read_file("b.svg") == picture
  })
}

test "a low note in a short score is one line across the chart" with scenarios {
  with_tool(() => {
    write_file("song", "a: C2:4")
    LanePaths { idle, playing, .. } = lane_of("floppy-a", run_command("song --chart -").stdout)
    expect idle == ""
    expect playing.starts_with("M0 56L") and playing.count("M") == 1 and playing.count("L") == 1200
  })
}

// The bass goes out to 110 in the first second. In the second, under the one loud note, it runs on
// to 200 and one step back. The chart has 400 pixels to the second.
test "a seek and its cover are shown in the report and the chart" with scenarios {
  with_tool(() => {
    write_file("duo", "treble scanner C5 C7 9999 30\nbass floppy C1 A4 200 30")
    write_file("song", "tempo 60\na: A2\nb: ff r A5 r")
    expect run_command("song --shelf duo --chart song.svg").stdout == """
      motor   notes  seeks  clicks  head position
      treble      1      0       0  ▁▁▁▁▁▁▁▁▁▁▁▁▁▁▁▁▁▁▁▁▁▁▁▁▁▁▂▂▂▂▂▂▂▂▂▂▂▂▂▂▂▂▂▂
      bass        1      1       1  ▁▂▂▂▂▃▃▃▃▄▄▄▄▅▅▆▇███████████████████████████

      Played 2 of 2 notes in 0:03.00.

      """

    picture = read_file("song.svg") else panic("there's no chart")
    expect picture.contains(`<rect x="590" y="56" width="400" `)
    bass = lane_of("bass", picture)
    expect bass.playing.starts_with("M0 56L") and bass.playing.ends_with(" 25.2")
    expect bass.seeking.starts_with("M400 25.2L") and bass.seeking.ends_with(" 0.2")
    expect bass.clicks == "M481 60v3"
  })
}

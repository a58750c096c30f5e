// Runs the real main on a simulated machine, for the tests in command/, which has a file for each
// subject.
import server/scenarios { run_command, write_file }
import ./midi { file_of }

pub const pair = "small floppy C2 A4 80 30\nbig scanner C2 C6 2000 50 # a flatbed\n"
pub const drive_and_flatbed = "drive floppy C3 A4 158 30\nflatbed scanner C2 E6 3500 60\n"
pub const tune = "tempo 60\ntop: p A4:2 | C7:1/2 r\nbass: pp A2:1/2 A2 C#3+E3\n"

pub fn with_tool(scene: fn()) {
  scenarios.run(
    main,
    autostart: false,
    files: [("pair", pair), ("tune", tune), ("empty", "")],
    scene,
  )
}

// The tracks are a tempo of 60, a melody and drums. With 200 pulses to the beat, the melody's C4
// overlaps its D4 by 5 ms.
pub fn legato_song() -> List<u8> {
  file_of(
    [
      "00 ff51 03 0f4240  00 ff2f 00",
      "00 ff03 06 4d656c6f6479  00 90 3c50  64 3e50  01 3c00  63 3e00  00 ff2f 00",
      "00 99 2450  10 2400  00 ff2f 00",
    ],
    pulses_per_beat: 200,
  )
}

// Plays a song on those motors, as it's written or arranged, and returns the report with its cues.
pub fn report_on(song: [u8], motors: Str, arrangement: Str? = none) -> Text {
  write_file("song", song)
  write_file("shelf", motors)
  var command = "song --shelf shelf --cues"
  if arrangement is some(lines) {
    write_file("arr", lines)
    command.add(" --arrange arr")
  }

  result = run_command(command)
  expect result.exit_code == 0 and result.stderr == ""
  result.stdout
}

// What's said of a mistake in an input or on the command line.
import server/scenarios { CommandResult, read_file, read_file_bytes, run_command, write_file }
import ../main { drive_and_flatbed, with_tool }

test "a failure says what's wrong, and writes nothing" with scenarios {
  (arguments, exit_code, message) = each(
    ("pair", 1, "pair: line 1: expected 'tempo' or 'PART:', but found 'small'"),
    ("tune --shelf empty", 1, "empty: the shelf has no motors"),
    ("missing", 2, "\"missing\": no such file or folder"),
  )

  with_tool(() => {
    expect run_command("{arguments} --audio out.wav")
      == CommandResult { exit_code, stderr: "orchestra: {message}\n" }
    expect read_file_bytes("out.wav") is none
  })
}

test "a mistake in a score names its line, counting blank ones" with scenarios {
  with_tool(() => {
    write_file("song", "tempo 90\n\ntune: C4:1/3 D4:1/11\n")
    expect run_command("song") == CommandResult {
      exit_code: 1,
      stderr: "orchestra: song: line 3: expected a multiple of 1/20160 of a beat, but found '1/11'\n",
    }
  })
}

test "a mistake in a shelf names its line" with scenarios {
  with_tool(() => {
    write_file("song", "tune: C4\n")
    write_file("shelf", "a floppy C1 A4 80 30\na disc C4 C7 520 20\n")
    expect run_command("song --shelf shelf") == CommandResult {
      exit_code: 1,
      stderr: "orchestra: shelf: line 2: two motors are named a\n",
    }
  })
}

test "a mistake in an arrangement names its line, and writes nothing" with scenarios {
  (arrangement, message) = each(
    ("tune\n\ntuba fold\n", "line 3: expected a part that --parts lists, but found 'tuba'"),
    ("pad\ntune +48 fold\n", "line 2: +48 takes a note outside C-1 to G9"),
    (
      "tune @flatbed\npad mute @big\n",
      "line 2: expected @ and the name of a motor on the shelf, but found '@big'",
    ),
    (
      "tune @flatbed\npad @inkjet\nbass @floppy-a fold @floppy-b\n",
      "line 3: a part can have only one motor",
    ),
  )

  with_tool(() => {
    write_file("song", "tune: C4 G#5\npad: C3:2\nbass: C2:2\n")
    write_file("arr", arrangement)
    expect run_command("song --arrange arr --audio out.wav --chart out.svg")
      == CommandResult { exit_code: 1, stderr: "orchestra: arr: {message}\n" }
    expect read_file_bytes("out.wav") is none and read_file("out.svg") is none
  })
}

test "a motor has to be on the shelf in use, even for a muted part" with scenarios {
  with_tool(() => {
    write_file("song", "tune: C4 E4\npad: C3:2\n")
    write_file("shelf", drive_and_flatbed)
    write_file("arr", "tune @drive\npad mute @inkjet\n")
    expect run_command("song --shelf shelf --arrange arr") == CommandResult {
      exit_code: 1,
      stderr: "orchestra: arr: line 2: expected @ and the name of a motor on the shelf, but found '@inkjet'\n",
    }
  })
}

test "--parts takes no other option" with scenarios {
  other = each("--shelf pair", "--arrange empty", "--audio out", "--chart out", "--cues")
  with_tool(() => {
    result = run_command("tune --parts {other}")
    expect result.exit_code == 2 and result.stderr.contains("--parts takes no other option")
    expect result.stdout == "" and read_file("out") is none
  })
}

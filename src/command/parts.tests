// The list that --parts prints.
import server/scenarios { CommandResult, run_command, write_file }
import ../main { legato_song, with_tool }

test "--parts lists those with notes, and plays nothing" with scenarios {
  with_tool(() => {
    write_file(
      "song",
      "tune: E4 Bb4 r E5\ntacet: r:4\npad: C3+E3+G3:4\ntempo 90\nbass: C2:4\ntune: C4\n",
    )

    expect run_command("song --parts") == CommandResult {
      stdout: "tune # 4 notes, C4 to E5\npad # 3 notes, C3 to G3\nbass # 1 note, C2 to C2\n",
    }

    expect run_command("empty --parts") == CommandResult {}
  })
}

test "--parts shows a stand-in for a name that's empty or begins with a byte order mark"
    with scenarios {
  with_tool(() => {
    write_file("song", "\u{feff}# A song\r\ntune: E4 F#4 # sharp\r\n: C4\r\n\u{feff}tune: G4\r\n")
    expect run_command("song --parts") == CommandResult {
      stdout: """
        tune # 2 notes, E4 to F#4
        2~ # 1 note, C4 to C4
        3~\u{feff}tune # 1 note, G4 to G4

        """,
    }
  })
}

test "a MIDI file's parts are listed with their tracks' names" with scenarios {
  with_tool(() => {
    write_file("song", legato_song())
    expect run_command("song --parts")
      == CommandResult { stdout: "t2c1 # 2 notes, C4 to D4, Melody\n" }
  })
}

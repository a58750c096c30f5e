// Where the outputs go, and what they may not overwrite. Scripts in test/ try real pipes and links.
import server/scenarios { check_all_or_nothing, read_file, read_file_bytes, run_command }
import ../main { pair, tune, with_tool }

test "the audio is a WAV file that's as long as its header says" with scenarios {
  (name, seconds) = each(("tune", 3), ("empty", 0))
  with_tool(() => {
    expect run_command("{name} --audio out.wav").exit_code == 0
    audio = read_file_bytes("out.wav") else panic("there's no audio")
    expect audio.size == 44 + 4 * (48_000 * seconds + 1024)
    expect audio.starts_with("RIFF") and audio.load_le32(4) == audio.size - 8
    expect audio.load_le32(24) == 48_000 and audio.load_le32(40) == audio.size - 44
  })
}

test "whatever fails, the audio is whole or isn't there" with scenarios {
  with_tool(() => check_all_or_nothing("empty --audio out.wav"))
}

test "nothing else is mixed into an output that goes to standard output" with scenarios {
  name = each("-", "/dev/stdout")
  with_tool(() => {
    result = run_command("tune --chart {name}")
    expect result.stdout.ends_with("</svg>\n") and result.stderr.contains("Played 6 of 6")
    expect run_command("tune --chart {name} --audio -").exit_code == 2
  })
}

test "an output can't overwrite an input, or the other output" with scenarios {
  outputs = each("--audio tune", "--audio ./pair", "--chart tune", "--audio new --chart ./new")
  with_tool(() => {
    result = run_command("tune --shelf pair {outputs}")
    expect result.exit_code == 2 and result.stderr.contains("would overwrite")
    expect read_file("tune") == tune and read_file("pair") == pair
  })
}

test "an output can't overwrite the arrangement" with scenarios {
  option = each("--audio", "--chart")
  with_tool(() => {
    result = run_command("tune --arrange empty {option} ./empty")
    expect result.exit_code == 2 and result.stderr.contains("would overwrite")
    expect read_file("empty") == ""
  })
}

test "a chart can't go below the audio, as if that were a folder" with scenarios {
  with_tool(() => {
    result = run_command("tune --audio new --chart new/x")
    expect result.exit_code == 2 and result.stderr.contains("would overwrite")
    expect read_file_bytes("new") is none
    expect run_command("tune --audio new/x --chart new").stderr.contains("no such file or folder")
  })
}

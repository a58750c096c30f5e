import codec
import ./samples { timings_of }

// A MIDI file, from tracks that are written in hex.
pub fn file_of(tracks: [Str], format: u8 = 1, pulses_per_beat: u8 = 96) -> List<u8> {
  var bytes = concat(["MThd", [0, 0, 0, 6, 0, format, 0, u8(tracks.size), 0, pulses_per_beat]])
  for track in tracks {
    body = codec.from_hex(track.replace(" ", "")) else panic("that isn't hex")
    bytes.extend("MTrk")
    bytes.put_be32(u32(body.size))
    bytes.extend(body)
  }

  bytes
}

fn timings(tracks: [Str]) -> List<(Int, Int, Int)> { timings_of(parse(file_of(tracks)).notes) }

// A name, and then after one beat a change to 60 beats a minute.
const conductor = "00 ff03 01 41  60 ff51 03 0f4240  00 ff2f 00"

// A system message, a program and a controller, and then two notes, partly in running status.
const melody =
  "00 f0 01 f7  00 c0 05  00 b0 0764  00 90 3c50  60 3c00  00 3e70  8140 80 3e40  60 ff2f 00"

test "a file with every kind of event is read" {
  expect parse(file_of([conductor, melody])) == Score {
    notes: [
      Note { start: 0, end: 24_000, pitch: 60, loudness: 80 },
      Note { start: 24_000, end: 120_000, pitch: 62, loudness: 112 },
    ],
    parts: [Part { name: "t2c1", spelling: "t2c1".bytes }],
    end: 168_000,
  }
}

test "each track and channel with a pitched note is a part, in that order" {
  parsed = parse(file_of([
    conductor,
    "00 9f 3c50  00 99 2450  00 92 3d50  00 3d00  60 91 3e50  60 3e00",
    "00 90 4050  10 4000",
  ]))

  expect parsed.notes.map(note => "{parsed.parts[note.part].name} {note.pitch}")
    == ["t3c1 64", "t2c2 62", "t2c16 60"]
  expect parsed.parts.map(part => part.name) == ["t2c2", "t2c16", "t3c1"]
}

fn title_after(events: Str) -> Text? {
  parse(file_of(["00 90 3c50  60 3c00  {events}"])).parts[0].title
}

test title_after {
  "00 ff01 01 41"                              => none
  "00 ff03 00"                                 => none
  "00 ff03 05 2041204200"                      => "A B"
  "00 ff03 01 20  00 ff03 01 41 00 ff03 01 42" => "A"
  "00 ff03 05 410a1be942"                      => "A\u{fffd}\u{fffd}\u{fffd}B"
}

test "a track's name doesn't lengthen the score" {
  expect parse(file_of(["00 90 3c50  60 3c00  60 ff03 01 41"])).end == 24_000
}

test "a key may be pressed again before it's released" {
  expect timings(["00 90 3c50  60 3c50  00 3c00  60 3c00"])
    == [(0, 24_000, 60), (24_000, 48_000, 60)]
}

test "a stray release does nothing, and a note with no release lasts to the end" {
  expect timings(["00 80 3c00  00 90 3c50  60 ff2f 00"]) == [(0, 24_000, 60)]
}

test "drums and notes of no length are counted, and not played" {
  parsed = parse(file_of(["00 99 2450  60 2400  00 90 3c50  00 3c00"]))
  expect parsed.notes == [] and parsed.unpitched == 2
}

fn refusal(bytes: [u8]) -> Text {
  _ = parse(bytes) catch e { return e.message.trim_prefix("can't play this MIDI file: ") }
  "accepted"
}

test "a bad event is refused" {
  expect refusal(file_of(["00 3c50"])) == "an event has no status"
  expect refusal(file_of(["00 f4"])) == "an event has an unknown status"
  expect refusal(file_of(["00 90 8050"])) == "a note's pitch or velocity is over 127"
  expect refusal(file_of(["ffffffff00"])) == "a number is longer than four bytes"
  expect refusal(file_of(["ffffff7f ff2f 00"])) == "the score is longer than 6 hours"
}

test "a header that isn't supported is refused" {
  (at, byte, reason) = each(
    (9, 2, "its format isn't 0 or 1"),
    (12, 0xe7, "it isn't timed in beats"),
    (13, 0, "it isn't timed in beats"),
  )

  var bytes = file_of([melody])
  bytes[at] = u8(byte)
  expect refusal(bytes) == reason
}

test "a file that's cut short anywhere is refused" {
  bytes = file_of([conductor, melody])
  for size in 0..bytes.size { expect refusal(bytes[..size]) == "it's cut short" }
}

test "no change to one byte makes the reader panic" {
  original = file_of([conductor, melody])
  for at in 0..original.size {
    var bytes = copy original
    for byte in 0..256 {
      bytes[at] = u8(byte)
      expect refusal(bytes) != ""
    }
  }
}

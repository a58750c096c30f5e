import ./samples { timings_of }

fn timings(text: Str) -> List<(Int, Int, Int)> { timings_of(parse(text).notes) }

test "a note lasts a beat at 120, and is mezzo-forte, until the score says otherwise" {
  expect parse("a: A4").notes == [Note { start: 0, end: 24_000, pitch: 69, loudness: 80 }]
}

test "a part keeps its place, its length and its dynamic from line to line" {
  text = "tempo 60\na: pp C4:1/2 r | # a comment\nb: F#2+A2:2\na: D4"
  expect timings(text) == [(0, 24_000, 60), (0, 96_000, 42), (0, 96_000, 45), (48_000, 72_000, 62)]
  expect parse(text).notes.map(note => Int(note.loudness)) == [32, 80, 80, 32]
}

test "a tempo line starts every part again, after the longest" {
  expect timings("a: C4\nb: r:2\ntempo 240\na: D4\nc: E4")
    == [(0, 24_000, 60), (48_000, 60_000, 62), (48_000, 60_000, 64)]
}

test "the parts are those with notes, in order of first mention" {
  parsed = parse("late: r\ntacet: r\nearly: C4\ntempo 60\nlate: D4")
  expect parsed.parts.map(part => part.name) == ["late", "early"]
  expect parsed.notes.map(note => Int(note.part)) == [1, 0]
}

test "a name that's empty or can't be printed gets a stand-in that no other part has" {
  text = concat([": C4\n1~: C4\nfl", [0xfb], "te: C4\n\u{feff}a: C4\n\u{1b}: C4\nflûte: C4"])
  expect parse(text).parts.map(part => part.name)
    == ["1~~", "1~", "3~fl\u{fffd}te", "4~\u{feff}a", "5~\u{fffd}", "flûte"]
}

test "triplets and septuplets meet on the beat" (tempo: u8) {
  notes = parse("tempo {Int(tempo) + 1}\na: C4:1/3 C4 C4\nb: r:6/7 D4:1/7").notes
  expect notes[2].end == notes[3].end
}

test "a score may be empty, end in a rest, or last six hours" {
  expect parse("") == Score { notes: [], parts: [], end: 0 }
  expect parse("a: C4 r").end == 48_000
  expect parse("tempo 1\na: C4:360").end == ticks.max_tick
}

fn refusal(text: Str) -> Text {
  _ = parse(text) catch e { return e.message }
  "accepted"
}

test refusal {
  "C4 D4"                => "line 1: expected 'tempo' or 'PART:', but found 'C4'"
  "tempo"                => "line 1: expected one number after 'tempo'"
  "tempo 0"              => "line 1: expected a tempo in beats a minute, but found '0'"
  "\na: C4+"             => "line 2: expected a note, a rest or a dynamic, but found 'C4+'"
  "a: C4:1/0"            => "line 1: expected a length in beats, such as 2 or 3/4, but found '1/0'"
  "a: C4:1/11"           => "line 1: expected a multiple of 1/20160 of a beat, but found '1/11'"
  "tempo 9999999\na: C4" => "line 2: expected a note that lasts at least one tick, but found 'C4'"
  "a: C4:43201"          => "line 1: the score is longer than 6 hours"
  "a: r:4294967295"      => "line 1: the score is longer than 6 hours"
}

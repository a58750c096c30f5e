// Scores written as text. README.md describes the notation.
import printf
import ./lines { Mistake, expected }
import ./pitch { parse_pitch }
import ./score { Dynamic, Loudness, Note, Part, Score }
import ./ticks { Tick, ticks_per_second }

// Lengths are added up exactly, in pulses, so that parts that meet on a beat meet on a tick.
const pulses_per_beat = 64 * 9 * 5 * 7

type Tempo = u32 where it > 0

// How a part stands, after the words that have been read.
type Voice {
  number: Size,
  pulses: Size = 0,  // How far it has got in this section.
  note_pulses: Size = pulses_per_beat,
  loudness: Loudness = Dynamic.mf.loudness,
}

// A stretch of the score at one tempo, in which all the parts start together.
type Section { start: Tick, tempo: Tempo }

fn Section.tick_at(self, pulses: Size) -> Tick {
  elapsed = i128(pulses) * 60 * ticks_per_second / (i128(@tempo) * pulses_per_beat)
  Tick.of(@start + elapsed) else fail score.too_long()
}

type Reader {
  section: Section = Section { start: 0, tempo: 120 },
  parts: Map<List<u8>, Voice> = Map(),
  notes: List<Note> = [],
  end: Tick = 0,
}

pub fn parse(text: [u8]) -> Score {
  var reader = Reader {}
  lines.each_line(text, words => reader.read_line(words))
  numbers = score.renumber_parts(edit reader.notes)
  parts = List.filled_by(numbers.size, at => reader.name_part(numbers[at], at + 1))
  Score { notes: take reader.notes, parts, end: reader.end }
}

// A name has to be printable, and able to begin an arrangement. Any other gets a stand-in.
fn Reader.name_part(self, number: Size, place: Int) -> Part {
  spelling = @parts.key_at(number)
  var name = printf.replace_control_chars(spelling.utf8_lossy())
  if name.is_empty() or name.starts_with("\u{feff}") or name.bytes != spelling {
    name = "{place}~{name}"
    while @parts.has(name.bytes) { name.add("~") }
  }

  Part { name, spelling }
}

fn Reader.read_line(edit self, words: [[u8]]) {
  if words[0] == "tempo" { return @start_section(words[1..]) }
  name = words[0].strip_suffix(":") else fail expected("'tempo' or 'PART:'", words[0])
  var part = @parts.get(name) else Voice { number: @parts.size }
  for word in words[1..] {
    if Dynamic.from_name(word.utf8_lossy()) is some(dynamic) {
      part.loudness = dynamic.loudness
    } else if word != "|" {
      @read_chord(word, edit part)
    }
  }

  @parts[name] = part
}

fn Reader.start_section(edit self, words: [[u8]]) {
  [word] = words else fail Mistake { message: "expected one number after 'tempo'" }
  tempo = parse_count(word) else fail expected("a tempo in beats a minute", word)
  @section = Section { start: @end, tempo }
  for _, edit part in @parts { part.pulses = 0 }
}

// Reads a rest, a note or a chord, with or without a length.
fn Reader.read_chord(edit self, word: [u8], edit part: Voice) {
  (names, length) = word.cut(':')
  if length is some(beats) { part.note_pulses = parse_length(beats) }
  start = @section.tick_at(part.pulses)
  part.pulses += part.note_pulses
  end = @section.tick_at(part.pulses)
  @end = max(@end, end)
  if names == "r" { return }
  if start >= end { fail expected("a note that lasts at least one tick", word) }
  for name in names.split('+') {
    pitch = parse_pitch(name) else fail expected("a note, a rest or a dynamic", word)
    @notes.push(Note { start, end, pitch, loudness: part.loudness, part: part.number })
  }
}

// Reads a number of beats, such as 2 or 3/4, and returns it in pulses.
fn parse_length(word: [u8]) -> Size {
  (above, below) = word.cut('/')
  (some(beats), some(divisor)) = (parse_count(above), parse_count(below else "1"))
    else fail expected("a length in beats, such as 2 or 3/4", word)

  pulses = Int(beats) * pulses_per_beat
  if pulses % divisor != 0 {
    fail expected("a multiple of 1/{pulses_per_beat} of a beat", word)
  }

  pulses / divisor
}

fn parse_count(word: [u8]) -> u32? {
  count = try u32.of(try word.parse_digits(10))
  if count == 0 { none } else { count }
}

// Standard MIDI files, of format 0 or 1. Only the notes, the tempo and the tracks' names are used.
import cursor { Cursor }
import printf
import ./lines { Mistake }
import ./pitch { Pitch }
import ./score { Loudness, Note, Part, Score }
import ./ticks { Tick, ticks_per_second }

const channel_count = 16
const drum_channel = 9
const padding = ascii_set(" \t\r\n\u{0}")

data Key { track: Int, channel: u8, pitch: Pitch }

type Message = press(Key, Loudness) | release(Key) | tempo(micros_per_beat: u32) | end_of_track

data Event { pulse: Size, message: Message }

pub fn is_midi(bytes: [u8]) -> Bool { bytes.starts_with("MThd\u{0}") }

pub fn parse(bytes: [u8]) -> Score fails Mistake {
  read_file(bytes) catch cursor.Error(_) { fail unreadable("it's cut short") }
}

fn unreadable(reason: Str) -> Mistake { Mistake { message: "can't play this MIDI file: {reason}" } }

fn read_file(bytes: [u8]) -> Score {
  var file = cursor.new(bytes)
  var header = cursor.new(read_chunk(edit file).1)
  (format, track_count, pulses_per_beat) = (header.be16(), header.be16(), header.be16())
  if format > 1 { fail unreadable("its format isn't 0 or 1") }
  if not (0 < pulses_per_beat < 0x8000) { fail unreadable("it isn't timed in beats") }

  var events = List<Event>(), titles = List<Text?>()
  while titles.size < track_count {
    (name, body) = read_chunk(edit file)
    if name != "MTrk" { continue }
    title = read_track(body, titles.size, edit events)
    titles.push(title)
  }

  events.sort_by_int(event => event.pulse)
  to_score(events, titles, pulses_per_beat)
}

fn read_chunk(edit file: Cursor) -> ([u8], [u8]) {
  name = file.bytes(4)
  size = file.be32()
  (name, file.bytes(size))
}

// Returns the track's name, if it has one.
fn read_track(body: [u8], track: Int, edit events: List<Event>) -> Text? {
  var input = cursor.new(body), pulse: Size = 0, running_status: u8? = none, title: Text? = none
  while not input.is_at_end() {
    pulse = Size.of(pulse + read_quantity(edit input)) else fail score.too_long()

    // A channel's message may leave out its status, if that's the same as the last one's.
    has_status = input.rest.first() is not some(0..=0x7f)
    status = (if has_status { input.u8() } else { running_status })
      else fail unreadable("an event has no status")
    if status < 0xf0 { running_status = status }
    message = read_message(edit input, status, track, edit title) else continue
    events.push(Event { pulse, message })
    if message is :end_of_track { break }
  }

  title
}

// Returns none for a message that a motor has no use for.
fn read_message(edit input: Cursor, status: u8, track: Int, edit title: Text?) -> Message? {
  match status {
    0x80..=0x9f => {
      key = Key { track, channel: status % 16, pitch: read_data(edit input) }
      velocity = read_data(edit input)
      return if status >= 0x90 and velocity > 0 { :press(key, velocity) } else { :release(key) }
    }
    0xa0..=0xbf | 0xe0..=0xef => _ = input.bytes(2)
    0xc0..=0xdf => _ = input.bytes(1)
    0xf0 | 0xf7 => _ = read_payload(edit input)
    0xff => {
      kind = input.u8()
      var payload = cursor.new(read_payload(edit input))
      if kind == 0x03 and title is none { title = to_title(payload.rest) }
      if kind == 0x2f { return :end_of_track }
      if kind == 0x51 { return :tempo(payload.be24()) }
    }
    else => fail unreadable("an event has an unknown status")
  }

  none
}

// A line break would turn the rest of the name into a line of an arrangement.
fn to_title(bytes: [u8]) -> Text? {
  name = bytes.trim_chars(padding)
  if name.is_empty() { none } else { printf.replace_control_chars(name.utf8_lossy()) }
}

fn read_data(edit input: Cursor) -> Int {
  claim if succeeds { 0 <= result < 128 }

  byte = input.u8()
  if byte >= 0x80 { fail unreadable("a note's pitch or velocity is over 127") }
  byte
}

fn read_payload(edit input: Cursor) -> [u8] {
  size = read_quantity(edit input)
  input.bytes(size)
}

// Up to four bytes, of seven bits each, highest first.
fn read_quantity(edit input: Cursor) -> u32 {
  var quantity = u32(0)
  for _ in 0..4 {
    byte = input.u8()
    quantity = quantity * 128 + u32(byte % 128)
    if byte < 0x80 { return quantity }
  }

  fail unreadable("a number is longer than four bytes")
}

data Press { start: Tick, loudness: Loudness }

// The events have to be in order. If a key is down twice, a release ends the older press.
fn to_score(events: [Event], titles: [Text?], pulses_per_beat: u16) -> Score {
  require pulses_per_beat > 0

  var held = Map<Key, Deque<Press>>(), notes = List<Note>()
  var clock = TempoClock {}, now: Tick = 0
  for event in events {
    now = clock.advance(event.pulse, pulses_per_beat)
    match event.message {
      :press(key, loudness) => if key.channel != drum_channel {
        held.get_or_insert(key, Deque()).push_back(Press { start: now, loudness })
      }
      :release(key) => if edit held.get(key) is some(presses)
          and presses.pop_front() is some(press) {
        press.finish(key, now, edit notes)
      }
      :tempo(micros_per_beat) => clock.micros_per_beat = micros_per_beat
      :end_of_track => {}
    }
  }

  for key, presses in held {
    for press in presses { press.finish(key, now, edit notes) }
  }

  unpitched = events.count(event => event.message is :press(_, _)) - notes.size
  parts = score.renumber_parts(edit notes).map(number => {
    (track, channel) = (number / channel_count, number % channel_count)
    name = "t{track + 1}c{channel + 1}"
    Part { name, spelling: name.bytes, title: titles[track] }
  })

  Score { notes, parts, end: now, unpitched }
}

fn Press.finish(self, key: Key, end: Tick, edit notes: List<Note>) {
  if @start < end {
    part = key.track * channel_count + key.channel
    notes.push(Note { start: @start, end, pitch: key.pitch, loudness: @loudness, part })
  }
}

// `elapsed` is in microseconds times pulses per beat, so changes of tempo lose nothing to rounding.
type TempoClock { micros_per_beat: u32 = 500_000, pulse: Size = 0, elapsed: Size = 0 }

fn TempoClock.advance(edit self, pulse: Size, pulses_per_beat: u16) -> Tick {
  require pulses_per_beat > 0

  @elapsed = Size.of(@elapsed + i128(pulse - @pulse) * @micros_per_beat) else fail score.too_long()
  @pulse = pulse
  Tick.of(i128(@elapsed) * ticks_per_second / (i128(pulses_per_beat) * 1_000_000))
    else fail score.too_long()
}

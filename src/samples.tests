// Values that several modules' tests build.
import ./head { Head, Travel }
import ./performance
import ./pitch { Pitch, Range }
import ./player { Player }
import ./schedule { Cue }
import ./score { Dynamic, Note }
import ./shelf { Motor }
import ./ticks { Tick }
import ./timbre
import ./timer { Step, Timer }
import ./trail { Trail }

// Times are in milliseconds. The default pitch is A2, which takes 110 steps a second.
pub fn note_at(start: Int, end: Int, pitch: Pitch = 45) -> Note {
  Note { start: start * 48, end: end * 48, pitch, loudness: 80 }
}

pub fn naming(motor: Size, note: Note) -> Note { Note { ..note, named_motor: motor } }

pub fn ranked(rank: Size, note: Note) -> Note { Note { ..note, rank } }

pub fn motor_of(travel: Travel, high: Pitch = 127) -> Motor {
  Motor { name: "m", kind: :floppy, range: Range { low: 0, high }, travel, click: 50 }
}

// A free player whose head has taken that many steps from home.
pub fn player_at(steps: Size, travel: Travel, high: Pitch = 127) -> Player {
  Player { ..Player(motor_of(travel, high)), head: Head(travel).after(steps) }
}

// The start and the end of each note, in ticks, and its pitch.
pub fn timings_of(notes: [Note]) -> List<(Int, Int, Int)> {
  notes.map(note => (Int(note.start), Int(note.end), Int(note.pitch)))
}

pub fn steps_of(motors: [Motor], cues: [Cue]) -> List<Step> {
  var timer = Timer(motors, cues), steps = List<Step>()
  timer.run(ticks.max_tick, step => steps.push(step))
  steps
}

pub fn trail_of(motors: [Motor], cues: [Cue], end: Tick) -> Trail {
  var trail = Trail(motors.size, cues, end)
  performance.mime(motors, cues, end, edit trail)
  trail
}

// The samples of a recording's left and right channels, in turn.
pub fn recording_of(motors: [Motor], cues: [Cue], end: Tick) -> List<Int> {
  var trail = Trail(motors.size, cues, end), audio = List<u8>()
  performance.record(motors, cues, end, edit trail, bytes => audio.extend(bytes))
  expect audio.size == 44 + 4 * (end + timbre.click_ticks)
  levels_in(audio[44..])
}

pub fn levels_in(bytes: [u8]) -> List<Int> { bytes.load_le16s(sample => Int(i16.wrap(sample))) }

pub const demo: [u8] = embed "../scores/mountain-king.score"

// Generated concerts. The numbers are small, so that notes often collide and tracks run out.
type Small = Int where 0 <= it < 12

pub data MotorSketch { low: Small, span: Small, travel: Small }
pub data NoteSketch { start: Small, length: Small, pitch: Small, dynamic: Dynamic, part: Small }
pub data Concert { shelf: List<MotorSketch>, score: List<NoteSketch> }

pub fn Concert.motors(self) -> List<Motor> {
  @shelf.map(sketch => Motor {
    ..motor_of(1 + 3 * sketch.travel * sketch.travel),
    range: Range { low: 30 + sketch.low, high: 45 + 2 * sketch.span },
  })
}

pub fn Concert.notes(self) -> List<Note> {
  @score.map(sketch => Note {
    ..note_at(125 * sketch.start, 125 * (sketch.start + sketch.length + 1), 36 + 2 * sketch.pitch),
    loudness: sketch.dynamic.loudness,
    part: sketch.part % concert_parts,
  })
}

pub const concert_parts = 4

// The first two parts are named, and the others share the lowest rank.
pub fn Concert.ranked_notes(self) -> List<Note> {
  @notes().map(note => ranked(min(note.part, 2), note))
}

// No note of a generated concert goes on past this tick.
pub const concert_end = 3 * 48_000

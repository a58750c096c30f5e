// The music to be played, whichever format it came from.
import ./lines { Mistake }
import ./phase
import ./pitch { Pitch, rate_of }
import ./ticks { Tick, max_hours, ticks_per_second }

// An amplitude, on MIDI's scale of velocities.
pub type Loudness = Int where 1 <= it <= 127

pub table Dynamic | loudness: Loudness {
  pp              | 32
  p               | 48
  mp              | 64
  mf              | 80
  f               | 96
  ff              | 112
}

// A note sounds from its start up to, but not including, its end.
pub data Note {
  start: Tick,
  end: Tick,
  pitch: Pitch,
  loudness: Loudness,
  part: Size = 0,             // Its place in the score's parts.
  rank: Size = 0,             // Its part's rank in an arrangement. The highest is 0.
  named_motor: Size? = none,  // The place on the shelf of the motor that its part names.
} where start < end

pub fn Note.is_long(self) -> Bool { @end - @start >= ticks_per_second / 2 }

// How far a head travels to play this note.
pub fn Note.steps(self) -> Size { phase.steps_in(@end - @start, rate_of(@pitch)) }

// Whether these notes together have the power of a fortissimo one.
pub fn is_loud(sounding: [Note]) -> Bool {
  sounding.sum(note => note.loudness * note.loudness) >= Dynamic.ff.loudness * Dynamic.ff.loudness
}

pub data Part {
  name: Text,           // One printable word, which no other part has as its name or its spelling.
  spelling: List<u8>,   // The name as the score has it. That differs if it isn't such a word.
  title: Text? = none,  // Its MIDI track's name.
}

pub data Score {
  notes: List<Note>,    // In any order.
  parts: List<Part>,    // Only those that have notes.
  end: Tick,            // This takes in any closing rest.
  unpitched: Size = 0,  // How many drum beats and notes of no length there were besides.
} where every note in notes { note.end <= end }

pub fn count_by_part(notes: [Note], part_count: Size) -> List<Size> {
  claim result.size == part_count
  claim every part, count in result { count == notes.count(note => note.part == part) }

  var counts = List.filled(part_count, Size(0))
  for note in notes { counts[note.part] += 1 }
  counts
}

// A reader numbers every part that might have notes. This closes the gaps that the others leave,
// and returns the number that each remaining part had.
pub fn renumber_parts(edit notes: [Note]) -> List<Size> {
  var places = Map<Size, Size>()
  for note in notes { places[note.part] = 0 }
  numbers = places.keys().sorted()
  for place, number in numbers { places[number] = place }
  for edit note in notes { note.part = places[note.part] }
  numbers
}

pub fn too_long() -> Mistake {
  Mistake { message: "the score is longer than {max_hours} hours" }
}

// The music to be played, whichever format it came from.
import ./lines { Mistake }
import ./phase
import ./pitch { Pitch, rate_of }
import ./ticks { Tick, max_hours, ticks_per_second }

// An amplitude, on MIDI's scale of velocities.
pub type Loudness = Int where 1 <= it <= 127

pub table Dynamic | loudness: Loudness {
  pp              | 32
  p               | 48
  mp              | 64
  mf              | 80
  f               | 96
  ff              | 112
}

// A note sounds from its start up to, but not including, its end.
pub data Note { start: Tick, end: Tick, pitch: Pitch, loudness: Loudness } where start < end

pub fn Note.is_long(self) -> Bool { @end - @start >= ticks_per_second / 2 }

// How far a head travels to play this note.
pub fn Note.steps(self) -> Size { phase.steps_in(@end - @start, rate_of(@pitch)) }

// Whether these notes together have the power of a fortissimo one.
pub fn is_loud(sounding: [Note]) -> Bool {
  sounding.sum(note => note.loudness * note.loudness) >= Dynamic.ff.loudness * Dynamic.ff.loudness
}

pub data Score {
  notes: List<Note>,    // In any order.
  end: Tick,            // This takes in any closing rest.
  unpitched: Size = 0,  // How many drum beats and notes of no length there were besides.
} where every note in notes { note.end <= end }

pub fn too_long() -> Mistake {
  Mistake { message: "the score is longer than {max_hours} hours" }
}

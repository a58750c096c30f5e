// Pitches, their names, and the rates that sound them.
import ./phase { Rate, full_turn }
import ./ticks { ticks_per_second }

// Semitones, numbered as in MIDI: middle C is 60, and is written C4.
pub type Pitch = Int where 0 <= it < 128

pub data Range { low: Pitch, high: Pitch } where low <= high

pub fn Range.has(self, pitch: Pitch) -> Bool { @low <= pitch <= @high }

const names: [Str; 12] = ["C", "C#", "D", "D#", "E", "F", "F#", "G", "G#", "A", "A#", "B"]

pub fn name_of(pitch: Pitch) -> Text { "{names[pitch % 12]}{pitch / 12 - 1}" }

// Reads a name such as C4, F#2 or Bb5.
pub fn parse_pitch(name: [u8]) -> Pitch? {
  letter = try name.slice(0, 1)
  natural = try names.find_where(known => known.bytes == letter)
  accidental = if name.get(1) == '#' { 1 } else if name.get(1) == 'b' { -1 } else { 0 }
  octave = try i8.of(try name[1 + accidental.abs()..].to_int())
  Pitch.of(12 * (Int(octave) + 1) + natural + accidental)
}

const rates = equal_temperament()

pub fn rate_of(pitch: Pitch) -> Rate { rates[pitch] }

// Rates are rounded down, or a second of A4 would squeeze in a 441st step.
fn equal_temperament() -> [Rate; 128] {
  var tuning: [Rate; 128] = [1; 128]
  for pitch in 0..128 {
    hertz = 440.0 * F64(2).pow(F64(pitch - 69) / 12.0)
    rate = hertz * F64(full_turn) / F64(ticks_per_second)
    tuning[pitch] = rate.floor().to_int() else panic("every rate is finite")
  }

  tuning
}

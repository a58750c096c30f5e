// The file that says what to do with each part of a score, and how the parts rank.
import ./lines { Mistake, expected }
import ./pitch { Pitch, name_of }
import ./score { Note, Score }
import ./shelf { Motor }

// Any further would take every pitch out of range.
pub type Shift = Int where -128 < it < 128

// What's done to one part.
pub data Treatment {
  rank: Size,  // The highest is 0.
  mute: Bool = false,
  shift: Shift = 0,
  mono: Bool = false,
  fold: Bool = false,
  named_motor: Size? = none,  // Its place on the shelf.
}

// Returns a treatment for each of the score's parts.
pub fn parse(text: [u8], score: Score, motors: [Motor]) -> List<Treatment> {
  var places = Map<List<u8>, Size>(), named = Map<Size, Treatment>()
  for place, part in score.parts {
    places[part.name.bytes] = place
    places[part.spelling] = place
  }

  by_part = score.notes.group_by(note => note.part)
  lines.each_line(text, words => {
    place = places.get(words[0]) else fail expected("a part that --parts lists", words[0])
    if named.has(place) { fail given_twice(words[0]) }
    treatment = parse_treatment(words[1..], named.size, by_part[place], motors)
    named[place] = treatment
  })

  List.filled_by(score.parts.size, place => named.get(place) else Treatment { rank: named.size })
}

fn parse_treatment(words: [[u8]], rank: Size, notes: [Note], motors: [Motor]) -> Treatment {
  var treatment = Treatment { rank }, shift: [u8]? = none
  for at, word in words {
    if words[..at].has(word) { fail given_twice(word) }
    if word == "mute" {
      treatment.mute = true
    } else if word == "mono" {
      treatment.mono = true
    } else if word == "fold" {
      treatment.fold = true
    } else if word.strip_prefix("@") is some(name) {
      if treatment.named_motor is not none {
        fail Mistake { message: "a part can have only one motor" }
      }

      treatment.named_motor = motors.find_where(motor => motor.name.bytes == name)
        else fail expected("@ and the name of a motor on the shelf", word)
    } else if not is_shift(word) {
      fail expected("mute, mono, fold or a shift such as -12", word)
    } else if shift is none {
      shift = word
    } else {
      fail Mistake { message: "a part can have only one shift" }
    }
  }

  // A muted part has no notes left to shift.
  if not treatment.mute and shift is some(word) { treatment.shift = parse_shift(word, notes) }
  treatment
}

fn is_shift(word: [u8]) -> Bool {
  word.size > 1 and word[0] is '+' | '-' and word[1..].all(byte => byte.is_digit())
}

fn parse_shift(word: [u8], notes: [Note]) -> Shift {
  if word.to_int() is some(number)
      and Shift.of(number) is some(shift)
      and notes.all(note => Pitch.of(note.pitch + shift) is not none) {
    return shift
  }

  fail Mistake {
    message: "{word.utf8_lossy()} takes a note outside {name_of(0)} to {name_of(127)}",
  }
}

fn given_twice(word: [u8]) -> Mistake {
  Mistake { message: "'{word.utf8_lossy()}' is given twice" }
}

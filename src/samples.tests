// Values that several modules' tests build.
import ./head { Head, Travel }
import ./pitch { Pitch, Range }
import ./player { Player }
import ./score { Note }
import ./shelf { Motor }

// Times are in milliseconds. The default pitch is A2, which takes 110 steps a second.
pub fn note_at(start: Int, end: Int, pitch: Pitch = 45) -> Note {
  Note { start: start * 48, end: end * 48, pitch, loudness: 80 }
}

pub fn motor_of(travel: Travel, high: Pitch = 127) -> Motor {
  Motor { name: "m", kind: :floppy, range: Range { low: 0, high }, travel, click: 50 }
}

// A free player whose head has taken that many steps from home.
pub fn player_at(steps: Size, travel: Travel, high: Pitch = 127) -> Player {
  Player { ..Player(motor_of(travel, high)), head: Head(travel).after(steps) }
}

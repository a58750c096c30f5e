// The motors that make up the orchestra, and the file that lists them.
import ./head { Travel }
import ./lines { Mistake, expected }
import ./pitch { Range, parse_pitch }

// What a motor was salvaged from, which decides how it sounds.
pub type Kind = floppy | disc | scanner | printer

pub type Percent = Int where 0 <= it <= 100

pub data Motor {
  name: Text,
  kind: Kind,
  range: Range,
  travel: Travel,
  click: Percent,  // How loud it is when it reverses.
}

pub const standard: [u8] = embed "standard.shelf"

pub fn parse(text: [u8]) -> List<Motor> {
  var motors = List<Motor>(), names = Set<Text>()
  lines.each_line(text, words => {
    motor = parse_motor(words)
    if names.has(motor.name) {
      fail Mistake { message: "two motors are named {motor.name}" }
    }

    names.add(motor.name)
    motors.push(motor)
  })

  if motors.is_empty() { fail Mistake { message: "the shelf has no motors" } }
  motors
}

fn parse_motor(words: [[u8]]) -> Motor {
  claim if succeeds {
    words.size == 6 and words[4].parse_digits(10) == result.travel
  }

  [name, kind, low, high, travel, click] = words
    else fail Mistake { message: "expected NAME KIND LOWEST HIGHEST TRAVEL CLICK" }

  Motor {
    name: parse_name(name) else fail expected("a printable name", name),
    kind: Kind.from_name(kind.utf8_lossy())
      else fail expected("floppy, disc, scanner or printer", kind),
    range: parse_range(low, high),
    travel: parse_travel(travel) else fail expected("a travel of 1 to 4294967295 steps", travel),
    click: click.parse_digits_max(10, 100) else fail expected("a click from 0 to 100", click),
  }
}

fn parse_name(word: [u8]) -> Text? {
  name = try word.utf8()

  // The chart is XML, which can't hold U+FFFE or U+FFFF.
  if name.chars.any(c => c.is_unsafe_to_print() or Int(c) is 0xfffe | 0xffff) { return none }
  name
}

fn parse_travel(word: [u8]) -> Travel? { Travel.of(try word.parse_digits(10)) }

fn parse_range(lowest: [u8], highest: [u8]) -> Range {
  low = parse_pitch(lowest) else fail expected("a pitch such as C2", lowest)
  high = parse_pitch(highest) else fail expected("a pitch such as A4", highest)
  if low > high {
    fail Mistake { message: "the lowest pitch is above the highest" }
  }

  Range { low, high }
}

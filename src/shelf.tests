import ./pitch { name_of }

test "a shelf has a motor on each line" {
  expect parse("\u{feff}# mine\r\n\r\nold floppy C#2 A4 80 25 # noisy\r\n") == [
    Motor { name: "old", kind: :floppy, range: Range { low: 37, high: 69 }, travel: 80, click: 25 },
  ]
}

test "the standard shelf reaches every key of a piano" {
  motors = parse(standard)
  for key in 21..=108 { expect motors.any(motor => motor.range.has(key)) }
}

fn refusal(text: Str) -> Text {
  _ = parse(text) catch e { return e.message }
  "accepted"
}

test refusal {
  "# empty"               => "the shelf has no motors"
  "\na disc C2 A4 80"     => "line 2: expected NAME KIND LOWEST HIGHEST TRAVEL CLICK"
  "\u{7} disc C2 A4 80 9" => "line 1: expected a printable name, but found '\u{7}'"
  "a fan C2 A4 80 9"      => "line 1: expected floppy, disc, scanner or printer, but found 'fan'"
  "a disc X2 A4 80 9"     => "line 1: expected a pitch such as C2, but found 'X2'"
  "a disc A4 C2 80 9"     => "line 1: the lowest pitch is above the highest"
  "a disc C2 A4 0 9"      => "line 1: expected a travel of 1 to 4294967295 steps, but found '0'"
  "a disc C2 A4 80 101"   => "line 1: expected a click from 0 to 100, but found '101'"
}

expect refusal("a disc C2 A4 80 9\n".repeat(2)) == "line 2: two motors are named a"

data Sketch { kind: Kind, range: Range, travel: Travel, click: Percent }

test "any shelf reads back as it was written" (first: Sketch, others: List<Sketch>) {
  var motors = List<Motor>(), text = ""
  for at, sketch in [first] + others {
    Sketch { kind, range, travel, click } = sketch
    motors.push(Motor { name: "m{at}", kind, range, travel, click })
    text.add("m{at} {kind.name} {name_of(range.low)} {name_of(range.high)} {travel} {click}\n")
  }

  expect parse(text) == motors
}

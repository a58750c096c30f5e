test parse_pitch {
  "C4"  => 60
  "F#2" => 42
  "Bb5" => 82
  "Cb4" => 59
  "C-1" => 0
  "G9"  => 127
}

test "what isn't a pitch is refused" {
  expect parse_pitch(each("", "C", "c4", "H4", "G#9", "Cb-1", "C##4", "C9223372036854775807"))
    is none
}

test "every pitch's name reads back" {
  for pitch in 0..128 { expect parse_pitch(name_of(pitch)) == pitch }
}

test "a hundred seconds of a note have the steps that a tuning table gives" {
  (pitch, steps) = each((21, 2750), (60, 26_163), (69, 44_000), (108, 418_601))
  expect (phase.steps_in(100 * ticks_per_second, rate_of(pitch)) - steps).abs() <= 1
}

test "every pitch is a semitone above the last, and in tune with A4" {
  for pitch in 1..128 {
    expect (F64(rate_of(pitch)) / F64(rate_of(pitch - 1)) - 1.059_463_094).abs() < 0.000_002
  }

  expect rate_of(69) == 440 * full_turn / 48_000
}

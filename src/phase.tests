test "leaping to each carry agrees with adding on every tick" (rate: Rate, length: u16) {
  var phase = u32.max_value(), expected = List<Int>()
  for tick in 0..Int(length) {
    phase = phase +% u32(rate)
    if phase < rate { expected.push(tick) }
  }

  var accumulator = Accumulator(rate), due = 0, carries = List<Int>()
  while due < length {
    carries.push(due)
    due += accumulator.run_to_carry()
  }

  expect carries == expected
  expect steps_in(length, rate) == expected.size
}

test "length_of undoes steps_in" (rate: Rate, steps: u16) {
  if Tick.of(length_of(steps, rate)) is some(length) { expect steps_in(length, rate) == steps }
}

// A 32-bit phase accumulator. Each tick adds the rate to the phase, and each carry out of the top
// bit is a step of the motor. The remainder is kept, so a note never drifts out of tune.
must not panic

import ./ticks { Tick }

pub const full_turn = 1 << 32

// At most one step in two ticks.
pub type Rate = Int where 1 <= it <= full_turn / 2

// An accumulator as it stands on a tick that has carried.
pub type Accumulator { rate: Rate, phase: Int } where 0 <= phase < rate

// How many ticks into a note a step is due. Steps are numbered from 0.
pub spec fn ticks_to_step(number: Int, rate: Rate) -> Int { number * full_turn / rate }

// Whether this is how the accumulator stands on that step of a note.
pub spec fn Accumulator.is_on_step(self, number: Int, rate: Rate) -> Bool {
  @rate == rate and @phase == (ticks_to_step(number, rate) + 1) * rate - 1 - number * full_turn
}

// A note starts from a full accumulator, so that it carries on its very first tick.
pub fn Accumulator.new(rate: Rate) -> Accumulator {
  claim result.is_on_step(0, rate)

  Accumulator { rate, phase: rate - 1 }
}

// Runs on to the next tick that carries, and returns how many ticks that took.
pub fn Accumulator.run_to_carry(edit self) -> Int {
  claim @rate == old @rate and 1 <= result <= full_turn
  claim old @phase + (result - 1) * @rate < full_turn
  claim @phase == old @phase + result * @rate - full_turn

  // However long the note, no rounding builds up.
  claim every number: u32 {
    if (old self).is_on_step(number, @rate) {
      @is_on_step(number + 1, @rate)
        and result == ticks_to_step(number + 1, @rate) - ticks_to_step(number, @rate)
    }
  }

  shortfall = full_turn - 1 - @phase
  @phase = @rate - 1 - shortfall % @rate
  shortfall / @rate + 1
}

// How long before this tick the carry was really due, with a tick cut into that many parts.
pub fn Accumulator.lateness(self, parts: u8) -> Int { @phase * parts / @rate }

// How many steps a note of that length takes.
pub fn steps_in(length: Tick, rate: Rate) -> Size { (full_turn - 1 + length * rate) / full_turn }

// A note's steps are just those that are due before it ends.
pub proof fn steps_are_those_due(length: Tick, rate: Rate, number: u32) {
  claim (number < steps_in(length, rate)) == (ticks_to_step(number, rate) < length)
}

// How many steps fit in that length, if each is followed by its whole period.
pub fn periods_in(length: Tick, rate: Rate) -> Tick {
  claim length_of(result, rate) <= length

  length * rate / full_turn
}

// The length of the longest note that takes that many steps.
pub fn length_of(steps: Tick, rate: Rate) -> Int {
  claim result >= steps

  steps * full_turn / rate
}

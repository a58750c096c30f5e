// The sound of one step, and of one reversal. Each is a knock that sets a few parts of the machine
// ringing. A held note is nothing but these knocks, at the rate of its pitch.
import math { tau }
import ./phase
import ./pitch { Pitch, rate_of }
import ./shelf { Kind }
import ./ticks { ticks_per_second }
import ./timer { tick_parts }

pub const step_ticks = 320
pub const click_ticks = 1024

// Each is a frequency in hertz and a level, with the lowest first. Larger machines ring lower.
table resonances(kind: Kind) -> [(F64, F64); 3] {
  :floppy  => [(420.0, 0.6), (1350.0, 0.7), (3300.0, 0.4)]
  :disc    => [(750.0, 0.8), (1900.0, 0.5), (4700.0, 0.3)]
  :scanner => [(380.0, 0.8), (950.0, 0.6), (2300.0, 0.3)]
  :printer => [(260.0, 0.9), (720.0, 0.5), (2700.0, 0.4)]
}

pub data Timbre {
  steps: List<List<F32>>,  // One for each lateness.
  click: List<F32>,
  gains: List<F32>,        // One for each pitch. They make all pitches and kinds equally loud.
  tails: List<List<F32>>,  // One for each pitch.
}

pub fn Timbre.new(kind: Kind) -> Timbre {
  tones = resonances(kind)
  steps = List.filled_by(tick_parts, lateness => {
    knock(tones, step_ticks, F64(lateness) / F64(tick_parts))
  })

  // A reversal takes up the slack in the gears, which is sharper than a step and rings for longer.
  click = knock(tones.map(((hertz, level)) => (1.7 * hertz, level)), click_ticks, 0.0)
  gains = List.filled_by(128, pitch => 1.0 / steady_level(steps, pitch))
  tails = List.filled_by(128, pitch => tail(steps, pitch))
  Timbre { steps, click, gains, tails }
}

// What's left to ring of all the earlier steps, as a held note takes its next. It's timed as if
// that were a note's first step, and is empty if each knock dies away before the next.
fn tail(steps: [List<F32>], pitch: Pitch) -> List<F32> {
  var ringing = List<F32>()
  for steps_ago in 1..step_ticks {
    // In parts of a tick.
    age = tick_parts + phase.length_of(steps_ago * tick_parts, rate_of(pitch))
    if age >= step_ticks * tick_parts { break }
    rest = steps[age % tick_parts][age / tick_parts..]
    ringing.grow_to(rest.size, 0.0)
    for tick, sample in rest { ringing[tick] += sample }
  }

  ringing
}

// The root mean square of a held note, in which each step overlaps those before it.
fn steady_level(steps: [List<F32>], pitch: Pitch) -> F32 {
  period = phase.length_of(tick_parts, rate_of(pitch))  // This is in parts of a tick.
  var cycle = List.filled(min(period, step_ticks * tick_parts), F32(0))
  for lateness, sound in steps {
    for tick, sample in sound { cycle[(tick * tick_parts + lateness) % period] += sample }
  }

  (cycle.sum(sample => sample * sample) / F32(period)).sqrt()
}

fn knock(tones: [(F64, F64)], length: Size, head_start: F64) -> List<F32> {
  ages = List.filled_by(length, tick => F64(tick) + head_start)
  lowest = tones[0].0
  ringing = ages.map(age => tones.sum(((hertz, level)) => {
    decay = (-5.0 * (hertz / lowest).sqrt() * age / F64(length)).exp()
    level * decay * (tau * hertz * age / F64(ticks_per_second)).sin()
  }))

  // Take out the average, under a smooth hump, or a fast run of knocks would push the mix off
  // center.
  average = ringing.sum() / F64(length)
  List.filled_by(length, tick => {
    F32(ringing[tick] - average * (1.0 - (tau * ages[tick] / F64(length)).cos()))
  })
}

test "every knock is centered, and dies away before it ends" {
  timbre = Timbre(each(Kind.all))
  for sound in timbre.steps + [timbre.click] {
    expect sound.sum().abs() < 0.001
    expect sound.any(sample => sample > 0.5)
    expect sound.last_items(4).all(sample => sample.abs() < 0.01)
  }
}

// The sound of one step, and of one reversal. Each is a knock that sets a few parts of the machine
// ringing. A note is nothing but these knocks, at the rate of its pitch.
import math { tau }
import ./shelf { Kind }
import ./ticks { ticks_per_second }
import ./timer { tick_parts }

pub const step_ticks = 192
pub const click_ticks = 1024

// Each is a frequency in hertz and a level, with the lowest first. Larger machines ring lower.
table resonances(kind: Kind) -> [(F64, F64); 3] {
  :floppy  => [(420.0, 0.6), (1350.0, 0.7), (3300.0, 0.4)]
  :disc    => [(750.0, 0.8), (1900.0, 0.5), (4700.0, 0.3)]
  :scanner => [(380.0, 0.8), (950.0, 0.6), (2300.0, 0.3)]
  :printer => [(260.0, 0.9), (720.0, 0.5), (2700.0, 0.4)]
}

// The step as it sounds when it was due that many parts of a tick before the first sample.
pub fn step_sound(kind: Kind, lateness: Int) -> List<F32> {
  knock(resonances(kind), step_ticks, F64(lateness) / F64(tick_parts))
}

// A reversal takes up the slack in the gears, which is sharper than a step and rings for longer.
pub fn click_sound(kind: Kind) -> List<F32> {
  knock(resonances(kind).map(((hertz, level)) => (1.7 * hertz, level)), click_ticks, 0.0)
}

fn knock(tones: [(F64, F64)], length: Size, head_start: F64) -> List<F32> {
  ages = List.filled_by(length, tick => F64(tick) + head_start)
  lowest = tones[0].0
  ringing = ages.map(age => tones.sum(((hertz, level)) => {
    decay = (-5.0 * (hertz / lowest).sqrt() * age / F64(length)).exp()
    level * decay * (tau * hertz * age / F64(ticks_per_second)).sin()
  }))

  // Take out the average, under a smooth hump, or a fast run of knocks would push the mix off
  // center.
  average = ringing.sum() / F64(length)
  List.filled_by(length, tick => {
    F32(ringing[tick] - average * (1.0 - (tau * ages[tick] / F64(length)).cos()))
  })
}

test "every knock is centered, and dies away before it ends" {
  kind = each(Kind.all)
  for sound in [step_sound(kind, 0), step_sound(kind, tick_parts - 1), click_sound(kind)] {
    expect sound.sum().abs() < 0.001
    expect sound.any(sample => sample > 0.5)
    expect sound.last_items(4).all(sample => sample.abs() < 0.01)
  }
}

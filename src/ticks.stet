// Time, counted in ticks of the timer. Each tick is one sample of the audio.

pub const ticks_per_second = 48_000

// A WAV file can't hold seven hours.
pub const max_hours = 6
pub const max_tick = max_hours * 3600 * ticks_per_second

pub type Tick = Int where 0 <= it <= max_tick

// Minutes, seconds and hundredths, as in 1:02.50.
pub fn clock_text(tick: Tick) -> Text {
  hundredths = tick * 100 / ticks_per_second
  "{hundredths / 6000}:{(hundredths / 100 % 60).zero_pad(2)}.{(hundredths % 100).zero_pad(2)}"
}

test clock_text {
  0         => "0:00.00"
  3_000_000 => "1:02.50"
  max_tick  => "360:00.00"
}

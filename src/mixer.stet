// Turns steps into 16-bit stereo samples, a block at a time.
import ./score { Note }
import ./shelf { Kind, Motor }
import ./ticks { ticks_per_second }
import ./timbre { Timbre, click_ticks }
import ./timer { Step }

pub const block_ticks = 4096
pub const bytes_per_tick = 4

const step_level: F32 = 0.1
const click_level: F32 = 0.6
const accent_ticks = ticks_per_second / 16
const release_ticks = ticks_per_second / 50

data Stereo { left: F32, right: F32 }

fn Stereo.scaled(self, gain: F32) -> Stereo { Stereo { left: @left * gain, right: @right * gain } }

type Channel {
  kind: Kind,
  pan: Stereo,
  click_gain: F32,
  step_gain: F32 = 0.0,  // That of its latest step.
}

pub type Mixer {
  timbres: List<Timbre>,    // One for each kind.
  channels: List<Channel>,  // One for each motor.
  start: Int = 0,           // The block's first tick.

  // The block, and then what rings on past its end.
  left: List<F32> = List.filled(block_ticks + click_ticks, F32(0)),
  right: List<F32> = List.filled(block_ticks + click_ticks, F32(0)),
}

// The motors stand from left to right, in their order on the shelf.
pub fn Mixer.new(motors: [Motor]) -> Mixer {
  channels = List.filled_by(motors.size, at => {
    place = 0.15 + 0.7 * (F32(at) + 0.5) / F32(motors.size)
    Channel {
      kind: motors[at].kind,
      pan: Stereo { left: (1.0 - place).sqrt(), right: place.sqrt() },
      click_gain: click_level * F32(motors[at].click) / 100.0,
    }
  })

  Mixer { timbres: Kind.all.map(kind => Timbre(kind)), channels }
}

// The step has to be inside the current block.
pub fn Mixer.add(edit self, step: Step) {
  // A click sounds when a head reverses, and at no other time.
  claim Mixer.add_click.calls.size == Int(step.reversed)
  claim before Mixer.add_click(_, motor, tick) { motor == step.cue.motor and tick == step.tick }

  edit channel = @channels[step.cue.motor]
  sounds = @timbres[Int(channel.kind)]
  note = step.cue.note
  edit left = @left[step.tick - @start..]
  edit right = @right[step.tick - @start..]
  gain = sounds.gains[note.pitch] * envelope(note, step.tick)
  overlay(sounds.steps[step.lateness], channel.pan.scaled(gain), edit left, edit right)

  // A high note's knocks are far louder than the note, and only cancel each other out if they're
  // equal. So it has to ring on as if it had always been held at this gain, or it would pop.
  change = if step.tick == note.start { gain } else { gain - channel.step_gain }
  if change != 0.0 {
    overlay(sounds.tails[note.pitch], channel.pan.scaled(change), edit left, edit right)
  }

  channel.step_gain = gain
  if step.reversed { @add_click(step.cue.motor, step.tick) }
}

fn Mixer.add_click(edit self, motor: Size, tick: Int) {
  channel = @channels[motor]
  at = tick - @start
  gain = channel.pan.scaled(channel.click_gain)
  overlay(@timbres[Int(channel.kind)].click, gain, edit @left[at..], edit @right[at..])
}

// Fills `samples` from the start of the block, and begins the next block where they end.
pub fn Mixer.drain(edit self, edit samples: [u8]) {
  count = samples.size / bytes_per_tick
  encode(@left[..count], @right[..count], edit samples)
  shift(edit @left, count)
  shift(edit @right, count)
  @start += count
}

// The accent and the release keep a repeated note from running into the one before.
fn envelope(note: Note, tick: Int) -> F32 {
  accent = 1.0 + 0.4 * F32(max(note.start + accent_ticks - tick, 0)) / F32(accent_ticks)
  release = F32(min(note.end - tick, release_ticks)) / F32(release_ticks)
  step_level * F32(note.loudness) / 127.0 * accent * release
}

simd fn overlay(sound: [F32], gain: Stereo, edit left: [F32], edit right: [F32]) {
  require sound.size <= left.size, sound.size <= right.size

  for at, sample in sound {
    left[at] += gain.left * sample
    right[at] += gain.right * sample
  }
}

fn shift(edit levels: [F32], count: Size) {
  levels.copy_items(count, 0, click_ticks)
  levels[click_ticks..].fill(0.0)
}

simd fn encode(left: [F32], right: [F32], edit samples: [u8]) {
  require right.size == left.size, samples.size == bytes_per_tick * left.size

  for at in 0..left.size {
    samples.store_le32(
      bytes_per_tick * at,
      u32(to_sample(left[at])) | (u32(to_sample(right[at])) << 16),
    )
  }
}

// The curve leaves quiet levels alone, and rounds off loud ones so that they don't clip.
inline fn to_sample(level: F32) -> u16 {
  u16.wrap((32_000.0 * level / (1.0 + level * level).sqrt()).to_int_clamped(-32_767, 32_767))
}

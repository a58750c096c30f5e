// Runs the timer from the first cue to the last, and adds each step to a trail.
import ./mixer { Mixer, block_ticks, bytes_per_tick }
import ./rules
import ./schedule { Cue }
import ./shelf { Motor }
import ./ticks { Tick }
import ./timbre { click_ticks }
import ./timer { Timer }
import ./trail { Trail }
import ./wav

// Moves the heads without making any sound.
pub fn mime(motors: [Motor], cues: [Cue], end: Tick, edit trail: Trail) {
  proved require rules.are_kept(motors, cues, end)

  var timer = Timer(motors, cues)
  timer.run(end, step => trail.add(step))
  timer.finish()
}

// Passes a WAV file to `write`, a block at a time, so a long score takes no more memory.
pub fn record<E>(
  motors: [Motor],
  cues: [Cue],
  end: Tick,
  edit trail: Trail,
  write: fn([u8]) fails E,
) {
  proved require rules.are_kept(motors, cues, end)

  length = end + click_ticks  // The last step has time to die away.
  write(wav.header(length))
  var timer = Timer(motors, cues), mixer = Mixer(motors)
  var block = List.filled(block_ticks * bytes_per_tick, u8(0))
  for start in 0..length by block_ticks {
    count = min(block_ticks, length - start)
    timer.run(start + count, step => {
      mixer.add(step)
      trail.add(step)
    })

    mixer.drain(edit block[..count * bytes_per_tick])
    write(block[..count * bytes_per_tick])
  }

  timer.finish()
}

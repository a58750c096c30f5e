import ./samples { motor_of, note_at }
import ./schedule { Cue }

fn step_at(tick: Int, reversed: Bool, motor: Size = 0) -> Step {
  cue = Cue { motor, note: note_at(0, 1000), turns: false }
  Step { cue, tick, lateness: 0, position: 1, reversed }
}

// Two blocks of samples, with left and right in turn, from steps that are in the first.
fn heard(motors: [Motor], steps: [Step]) -> List<Int> {
  var mixer = Mixer(motors), block = List.filled(block_ticks * 4, u8(0)), levels = List<Int>()
  for step in steps { mixer.add(step) }
  for _ in 0..2 {
    mixer.drain(edit block)
    levels.append(block.load_le16s(sample => Int(i16.wrap(sample))))
  }

  levels
}

test "a reversal adds the motor's click, which may be silent" {
  (plain, reversing) = ([step_at(0, false)], [step_at(0, true)])
  (noisy, silent) = ([motor_of(9)], [Motor { ..motor_of(9), click: 0 }])
  expect heard(noisy, plain) == heard(silent, plain)
  expect heard(silent, reversing) == heard(silent, plain)
  expect heard(noisy, plain)[2 * timbre.step_ticks..].all(level => level == 0)

  // The click is still plain to hear after 4 ms.
  (with_click, without) = (heard(noisy, reversing), heard(noisy, plain))
  expect any at in 2 * 192..without.size { with_click[at] - without[at] > 1000 }
}

test "a sound rings on across the end of a block" {
  inside = heard([motor_of(9)], [step_at(3000, true)])
  across = heard([motor_of(9)], [step_at(block_ticks - 1, true)])
  expect inside[2 * 3000..][..4000] == across[2 * (block_ticks - 1)..][..4000]
}

test "the first motor is on the left, and the last on the right" {
  first = heard([motor_of(9), motor_of(9)], [step_at(0, false, motor: 0)])
  last = heard([motor_of(9), motor_of(9)], [step_at(0, false, motor: 1)])
  expect first[10] > first[11] > 0 and last[11] > last[10] > 0
}

test "a thousand steps at once don't clip or wrap" {
  one = heard([motor_of(9)], [step_at(0, true)])
  many = heard([motor_of(9)], List.filled(1000, step_at(0, true)))
  for at, level in many { expect level.abs() < 32_767 and level * one[at] >= 0 }
}

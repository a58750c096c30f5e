// The steps that a list of cues calls for, and where they take each head. This is for proofs only.
// The planner is proved to go by it, and the timer to carry it out.
import ./head { Head, Travel, forecasts_are_exact }
import ./phase { ticks_to_step }
import ./pitch { rate_of }
import ./schedule { Cue }

// Where a motor's head is once all of these cues are over.
pub spec fn head_after(travel: Travel, motor: Int, cues: [Cue]) -> Head {
  claim result.travel == travel

  last = cues.last() else return Head(travel)
  head = head_after(travel, motor, cues[..cues.size - 1])
  if last.motor == motor { head_during(head, last, last.note.steps()) } else { head }
}

// Where that many of a cue's steps leave a head.
pub spec fn head_during(start: Head, cue: Cue, steps: Size) -> Head {
  if steps == 0 { start } else { start.turned_if(cue.turns).after(steps) }
}

// Whether the head reverses on this step of the cue. Steps are numbered from 0.
pub spec fn reverses(start: Head, cue: Cue, number: u32) -> Bool {
  head_during(start, cue, Int(number) + 1).heading != head_during(start, cue, number).heading
}

pub spec fn tick_of(cue: Cue, number: Int) -> Int {
  cue.note.start + ticks_to_step(number, rate_of(cue.note.pitch))
}

// What one step does, in the terms that the timer has: the head as it is, and the time.
pub proof fn one_step(start: Head, cue: Cue, number: u32) {
  claim head_during(start, cue, Int(number) + 1)
    == head_during(start, cue, number)
      .turned_if(cue.turns and tick_of(cue, number) == cue.note.start)
      .stepped()
  claim (number + 1 < cue.note.steps()) == (tick_of(cue, number + 1) < cue.note.end)

  forecasts_are_exact(start.turned_if(cue.turns), number)
}

// A head stays where its latest cue left it, whatever the other motors do.
pub proof fn head_rests(travel: Travel, cues: [Cue], at: Size, count: Size) {
  require at < count <= cues.size
  require every later in at + 1..count { cues[later].motor != cues[at].motor }
  claim head_after(travel, cues[at].motor, cues[..count])
    == head_during(head_after(travel, cues[at].motor, cues[..at]), cues[at], cues[at].note.steps())

  if at + 1 < count { head_rests(travel, cues, at, count - 1) }
}

// Changing one cue moves no other motor's head.
pub proof fn others_are_unmoved(
  travel: Travel,
  motor: Int,
  cues: [Cue],
  changed: [Cue],
  count: Size,
) {
  require count <= cues.size == changed.size
  require every at in 0..count {
    changed[at] == cues[at] or (changed[at].motor != motor and cues[at].motor != motor)
  }

  claim head_after(travel, motor, changed[..count]) == head_after(travel, motor, cues[..count])

  if count > 0 { others_are_unmoved(travel, motor, cues, changed, count - 1) }
}

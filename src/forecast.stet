// Where a list of cues takes each head, for proofs only.
import ./head { Head, Travel }
import ./schedule { Cue }

// Where a motor's head is once all of these cues are over.
pub spec fn head_after(travel: Travel, motor: Int, cues: [Cue]) -> Head {
  claim result.travel == travel

  last = cues.last() else return Head(travel)
  head = head_after(travel, motor, cues[..cues.size - 1])
  if last.motor == motor { head_during(head, last, last.note.steps()) } else { head }
}

// Where that many of a cue's steps leave a head.
pub spec fn head_during(start: Head, cue: Cue, steps: Size) -> Head {
  if steps == 0 { start } else { start.turned_if(cue.turns).after(steps) }
}

// Whether the head reverses on this step of the cue. Steps are numbered from 0.
pub spec fn reverses(start: Head, cue: Cue, number: u32) -> Bool {
  head_during(start, cue, Int(number) + 1).heading != head_during(start, cue, number).heading
}

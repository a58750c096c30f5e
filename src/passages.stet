// Keeps track of where the music is loud, and of where it stays so for long enough to hide a seek.
import ./rules
import ./schedule { Cue }
import ./score { Note }
import ./ticks { Tick, max_tick, ticks_per_second }

// Anything shorter, as where two notes of a legato overlap, hides nothing.
const min_passage_ticks = ticks_per_second / 10

// A burst is a stretch of loud music, however brief, and a passage is one that's long enough.
pub data Burst { start: Tick, end: Tick } where start < end
pub data Passage { start: Tick, end: Tick } where end - start >= min_passage_ticks

pub fn Burst.is_passage(self) -> Bool { @end - @start >= min_passage_ticks }

pub type Bursts { list: List<Burst> }
  // They're in order, and each is whole, since none touches the next.
  claim every later in 0..@list.size {
    every earlier in 0..later { @list[earlier].end < @list[later].start }
  }

pub fn Bursts.new() -> Bursts { Bursts { list: [] } }

// Returns the whole burst that `next` is now the end of.
pub fn Bursts.extend(edit self, next: Burst) -> Burst {
  proved require @are_over_by(next.start)
  claim every tick in 0..max_tick {
    @include(tick) == ((old self).include(tick) or next.start <= tick < next.end)
  }

  if edit @list.last() is some(last) and last.end == next.start {
    last.end = next.end
  } else {
    @list.push(next)
  }

  @list[@list.size - 1]
}

pub fn Bursts.passages(self) -> List<Passage> {
  @list
    .filter(burst => burst.is_passage())
    .map(burst => Passage { start: burst.start, end: burst.end })
}

pub spec fn Bursts.are_over_by(self, tick: Int) -> Bool { @list.all(burst => burst.end <= tick) }

pub spec fn Bursts.include(self, tick: Int) -> Bool {
  any burst in @list { burst.start <= tick < burst.end }
}

// Whether the note is inside one passage.
pub spec fn Bursts.hide(self, note: Note) -> Bool {
  any burst in @list {
    burst.is_passage() and burst.start <= note.start and note.end <= burst.end
  }
}

pub spec fn is_within(passages: [Passage], tick: Int) -> Bool {
  any passage in passages { passage.start <= tick < passage.end }
}

// If the bursts are just where the cues are loud, their passages are just those of the rules.
pub proof fn agree_with_rules(bursts: Bursts, cues: [Cue]) {
  require every tick in 0..max_tick { bursts.include(tick) == rules.is_loud_at(cues, tick) }
  claim every tick in 0..max_tick {
    rules.is_in_passage(cues, tick)
      == any burst in bursts.list { burst.is_passage() and burst.start <= tick < burst.end }
  }

  // A tenth of a second that's loud can't run past the end of a burst.
  prove every burst in bursts.list { not bursts.include(burst.end) }

  // Each tick of a passage is in the tenth that it begins, or else in the passage's last.
  prove every burst in bursts.list {
    every tick in burst.start..burst.end {
      if burst.is_passage() { rules.is_in_passage(cues, tick) }
    }
  } by {
    spec start = min(tick, burst.end - rules.tenth_of_a_second)
    prove if burst.is_passage() {
      rules.is_loud_during(cues, start, start + rules.tenth_of_a_second)
    }
  }
}

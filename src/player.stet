// A motor as the planner sees it: when it's next free, and where its head will be by then.
import ./head { Head }
import ./pitch { Range }
import ./score { Note }
import ./shelf { Motor }
import ./ticks { Tick }

pub data Player { range: Range, head: Head, free_at: Tick }

pub fn Player.new(motor: Motor) -> Player {
  Player { range: motor.range, head: Head(motor.travel), free_at: 0 }
}

pub fn Player.can_take(self, note: Note) -> Bool {
  @free_at <= note.start and @range.has(note.pitch)
}

// How a note fits on what's left of a track, from best to worst.
pub type Fit = straight | after_turning | reversing

pub fn Player.fit(self, note: Note) -> Fit {
  claim (result is :straight) == (not @should_turn(note) and @bounces(note) == 0)
  claim (result is :reversing) == (@bounces(note) > 0)

  if note.steps() <= @head.room() { return :straight }
  if note.steps() <= @head.turned().room() { :after_turning } else { :reversing }
}

// The fits that a note tells apart, from best to worst. Only a long note minds a reversal, so to a
// short one every motor is as good as straight.
pub fn minded_fits(note: Note) -> [Fit] {
  if note.is_long() { Fit.all[..] } else { Fit.all[..1] }
}

// Which of those this motor would give it. This is the fit that counts in choosing a motor.
pub fn Player.minded_fit(self, note: Note) -> Fit {
  if minded_fits(note) is [only] { only } else { @fit(note) }
}

// A head turns round as a note begins only if that saves a reversal in the middle of it.
pub fn Player.should_turn(self, note: Note) -> Bool {
  @head.turned().bounces(note.steps()) < @head.bounces(note.steps())
}

// How many times the head would reverse in the middle of the note.
pub fn Player.bounces(self, note: Note) -> Size {
  claim result == @head.turned_if(@should_turn(note)).bounces(note.steps())

  min(@head.bounces(note.steps()), @head.turned().bounces(note.steps()))
}

pub fn Player.perform(edit self, note: Note, turns: Bool) {
  claim @range == old @range and @head.travel == old @head.travel

  @head = @head.turned_if(turns).after(note.steps())
  @free_at = note.end
}

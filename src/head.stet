// A head on its track. Only this module can move one, so the claim on Head holds everywhere.

must not panic

// The length of a track, in steps.
pub type Travel = Int where 1 <= it < 1 << 32

pub type Heading = outward | homeward

pub type Head {
  pub readonly travel: Travel,
  pub readonly position: Int,
  pub readonly heading: Heading,
}
  // No head is ever beyond its travel.
  claim 0 <= @position <= @travel

pub fn Head.new(travel: Travel) -> Head { Head { travel, position: 0, heading: :outward } }

// How many steps the head can take before it has to reverse.
pub fn Head.room(self) -> Size {
  claim result <= @travel

  match @heading {
    :outward => @travel - @position
    :homeward => @position
  }
}

pub fn Head.turned(self) -> Head {
  claim result.position == @position and result.room() == @travel - @room()

  Head { ..self, heading: if @heading is :outward { :homeward } else { :outward } }
}

pub fn Head.turned_if(self, turns: Bool) -> Head {
  if turns { @turned() } else { self }
}

// Takes one step. A head that's facing the end of its track reverses first.
pub fn Head.stepped(self) -> Head {
  claim result.travel == @travel and (result.position - @position).abs() == 1
  claim (result.heading != @heading) == (@room() == 0)

  if @room() == 0 { @turned().advanced(1) } else { @advanced(1) }
}

// How many times the head reverses at the ends of its track in that many steps.
pub fn Head.bounces(self, steps: Size) -> Size {
  claim (result == 0) == (steps <= @room())

  if steps <= @room() { 0 } else { (steps - @room() - 1) / @travel + 1 }
}

// Where that many steps leave the head, worked out without taking them.
pub fn Head.after(self, steps: Size) -> Head {
  claim result.travel == @travel

  if steps <= @room() { return @advanced(steps) }
  first_bounce = @advanced(@room()).turned()
  second_bounce = first_bounce.advanced(@travel).turned()
  last_bounce = if @bounces(steps) % 2 == 1 { first_bounce } else { second_bounce }
  last_bounce.advanced((steps - @room() - 1) % @travel + 1)
}

fn Head.advanced(self, steps: Size) -> Head {
  require steps <= @room()

  Head {
    ..self,
    position: if @heading is :outward { @position + steps } else { @position - steps },
  }
}

// The forecasts that notes are assigned by agree with taking the steps one at a time.
pub proof fn forecasts_are_exact(head: Head, steps: u32) {
  claim head.after(0) == head and head.bounces(0) == 0
  claim head.after(Int(steps) + 1) == head.after(steps).stepped()
  claim head.bounces(Int(steps) + 1) == head.bounces(steps) + Int(head.after(steps).room() == 0)
}

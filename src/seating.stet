// Pencils in a motor for each note of a chord, so that none takes a motor that another needs.
//
// The notes are seated in turn, each with the best fit that's still possible. Earlier notes move
// over to make room, as long as they fit just as well where they go.
import ./player { Fit, Player, minded_fits }
import ./score { Note }

// A note's place in the chord, and the fit that it has been promised.
data Seat { at: Size, fit: Fit }

pub type Seating {
  players: List<Player>,
  chord: List<Note>,
  turns_begun: Size = 0,
  seats: List<Seat?>,  // One for each motor.
  asked: List<Bool>,   // The motors that have been asked to make room since a seat last changed.
}

// The chord's notes start together, and are in the order in which they'll choose.
pub fn Seating.new(players: [Player], chord: [Note]) -> Seating {
  var seating = Seating {
    players,
    chord,
    seats: List.filled(players.size, none),
    asked: List.filled(players.size, false),
  }

  for at, note in chord {
    for fit in minded_fits(note) {
      if seating.place(Seat { at, fit }) {
        seating.asked.fill(false)
        break
      }
    }
  }

  seating
}

// Each note of the chord has a turn, even if no motor is left for it. It gives up its own seat, and
// may then `settle` or `insist` on a motor.
pub fn Seating.begin_turn(edit self) {
  for edit seat in @seats {
    if seat?.at == @turns_begun { seat = none }
  }

  @turns_begun += 1
  @asked.fill(false)
}

// Returns the first few of these motors that the rest of the chord can do without.
pub fn Seating.offer(edit self, motors: [Size], count: Size) -> List<Size> {
  claim every motor in result { motors.has(motor) }

  var spare = List<Size>()
  for motor in motors {
    if spare.size == count { break }
    if @vacate(motor) {
      @asked.fill(false)
      spare.push(motor)
    }
  }

  spare
}

// Gives the note whose turn it is one of the motors that it was offered.
pub fn Seating.settle(edit self, motor: Size) {
  if not @vacate(motor) {
    panic("the rest of the chord can do without a motor that was offered")
  }

  @occupy(motor)
}

// Gives it this motor, whoever else needs that.
pub fn Seating.insist(edit self, motor: Size) {
  is_spare = @vacate(motor)
  @occupy(motor)

  // A promise is broken, so the rest share out the other motors afresh.
  if not is_spare { self = Seating(@players, @chord[@turns_begun..]) }
}

fn Seating.occupy(edit self, motor: Size) { @players[motor].free_at = @chord[@turns_begun - 1].end }

// Finds a vacant motor for the seat, or else makes one. If it can't, no note moves.
fn Seating.place(edit self, seat: Seat) -> Bool {
  for is_vacant in [true, false] {
    for motor in 0..@players.size {
      if @asked[motor] or (@seats[motor] is none) != is_vacant { continue }
      if @suits(motor, seat) and @vacate(motor) {
        @seats[motor] = seat
        return true
      }
    }
  }

  false
}

// Moves the motor's note, if it has one, to another. Returns false if that can't be done.
fn Seating.vacate(edit self, motor: Size) -> Bool {
  seat = @seats[motor] else return true
  @asked[motor] = true
  if not @place(seat) { return false }
  @seats[motor] = none
  true
}

fn Seating.suits(self, motor: Size, seat: Seat) -> Bool {
  (player, note) = (@players[motor], @chord[seat.at])
  player.can_take(note) and Int(player.minded_fit(note)) <= Int(seat.fit)
}

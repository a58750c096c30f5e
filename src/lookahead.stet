// Chooses a motor for a note, by trying each that the rules allow and playing on for a few notes.
import ./player { Fit, Player }
import ./schedule { may_play, slights_name }
import ./score { Note }
import ./seating { Seating }
import ./ticks { Tick, ticks_per_second }

const max_notes = 8
const max_ticks = 2 * ticks_per_second

// The first few of the notes that are still to come, which are in order of their starts.
pub fn window(remaining: [Note], now: Tick) -> [Note] {
  nearest = remaining.first_items(max_notes)
  nearest[..nearest.count(note => note.start <= now + max_ticks)]
}

// The note has to be the next in the seating's chord, and this is its turn.
pub fn choose_motor(
  players: [Player],
  note: Note,
  upcoming: [Note],
  edit seating: Seating,
) -> Size? {
  claim (result is none) == players.all(player => not player.can_take(note))
  claim if result is some(motor) { may_play(players, motor, note) }
  claim if result is some(motor) { not slights_name(players, motor, note) }

  seating.begin_turn()
  allowed = allowed_motors(players, note)
  if allowed.is_empty() { return none }

  // A name can't send a long note to a motor that fits it worse than another.
  if note.named_motor is some(named) and allowed.has(named) {
    seating.insist(named)
    return named
  }

  by_preference = allowed.sorted_by(motor => preference(players[motor], note))

  // The upcoming notes can't want more than one motor each, so one more leaves a real choice.
  shortlist = seating.offer(by_preference, upcoming.size + 1)
  var best = shortlist.first() else panic("a note can always keep the motor that it was seated on")
  var least = damage_of(players, best, note, upcoming)
  for motor in shortlist[1..] {
    if least == no_damage { break }
    damage = damage_of(players, motor, note, upcoming)
    if damage < least { (best, least) = (motor, damage) }
  }

  seating.settle(best)
  best
}

// The free motors that reach the note and fit it best.
fn allowed_motors(players: [Player], note: Note) -> List<Size> {
  claim result.is_empty() == players.all(player => not player.can_take(note))
  claim every motor in result { may_play(players, motor, note) }
  claim every motor in 0..players.size {
    if may_play(players, motor, note) { result.has(motor) }
  }

  var allowed = List<Size>(), best = Fit.reversing
  for motor, player in players {
    invariant if allowed.is_empty() { best is :reversing }
    invariant every kept in allowed {
      kept < motor and players[kept].can_take(note) and players[kept].minded_fit(note) == best
    }

    invariant every seen in 0..motor {
      if players[seen].can_take(note) {
        Int(players[seen].minded_fit(note)) > Int(best) or allowed.has(seen)
      }
    }

    if not player.can_take(note) { continue }
    fit = player.minded_fit(note)
    if Int(fit) < Int(best) {
      best = fit
      allowed.clear()
    }

    if fit == best { allowed.push(motor) }
  }

  allowed
}

// How much a note would like a motor. These are compared in order, and lower is better.
data Preference {
  bounces: Int,
  turns_long_note: Bool,
  travel: Int,  // The shortest track that will do comes first, to save the long ones.
  turns: Bool,
}

Preference is Ordered

fn Preference.is_clean(self) -> Bool { @bounces == 0 and not @turns_long_note }

fn preference(player: Player, note: Note) -> Preference {
  turns = player.should_turn(note)
  Preference {
    bounces: player.bounces(note),
    turns_long_note: turns and note.is_long(),
    travel: player.head.travel,
    turns,
  }
}

// What a choice costs the music. These are compared in order, so the worst comes first.
data Damage { left_out: Int = 0, broken_long: Int = 0, turned_long: Int = 0, bounces: Int = 0 }

Damage is Ordered

const no_damage = Damage {}

// The damage if the note goes to this motor, and each upcoming one to the motor that it prefers.
fn damage_of(players: [Player], motor: Size, note: Note, upcoming: [Note]) -> Damage {
  var future = copy players, damage = no_damage
  rehearse(edit future[motor], note, edit damage)
  for next in upcoming {
    if preferred_motor(future, next) is some(preferred) {
      rehearse(edit future[preferred], next, edit damage)
    } else {
      damage.left_out += 1
    }
  }

  damage
}

fn preferred_motor(players: [Player], note: Note) -> Size? {
  var best: (Size, Preference)? = none
  for motor, player in players {
    if not player.can_take(note) { continue }

    // Once the note has a clean run, no longer track can win, so don't work out its preference.
    if best is some((_, least)) and least.is_clean() and player.head.travel > least.travel {
      continue
    }

    candidate = preference(player, note)
    if best is some((_, least)) and least <= candidate { continue }
    best = (motor, candidate)
  }

  (chosen, _) = try best
  chosen
}

fn rehearse(edit player: Player, note: Note, edit damage: Damage) {
  match player.minded_fit(note) {
    :straight => {}
    :after_turning => damage.turned_long += 1
    :reversing => damage.broken_long += 1
  }

  damage.bounces += player.bounces(note)
  player.perform(note, player.should_turn(note))
}

// Chooses a motor for a note, by trying each that the rules allow and playing on for a few notes.
import ./player { Fit, Player }
import ./schedule { may_play }
import ./score { Note }
import ./ticks { Tick, ticks_per_second }

const max_notes = 8
const max_ticks = 2 * ticks_per_second

// The first few of the notes that are still to come, which are in order of their starts.
pub fn window(remaining: [Note], now: Tick) -> [Note] {
  nearest = remaining.first_items(max_notes)
  nearest[..nearest.count(note => note.start <= now + max_ticks)]
}

pub fn choose_motor(players: [Player], note: Note, upcoming: [Note]) -> Size? {
  claim (result is none) == players.all(player => not player.can_take(note))
  claim if result is some(motor) { may_play(players, motor, note) }

  ranked = allowed_motors(players, note).sorted_by(motor => preference(players[motor], note))

  // The upcoming notes can't want more than one motor each, so one more leaves a real choice.
  shortlist = ranked.first_items(upcoming.size + 1)
  shortlist.min_by(motor => forecast(players, motor, note, upcoming))
}

fn allowed_motors(players: [Player], note: Note) -> List<Size> {
  claim result.is_empty() == players.all(player => not player.can_take(note))
  claim every motor in result { may_play(players, motor, note) }

  free = List
    .filled_by(players.size, motor => Size(motor))
    .filter(motor => players[motor].can_take(note))
  if not note.is_long() { return free }
  best = free.map(motor => Int(players[motor].fit(note))).min()
  free.filter(motor => Int(players[motor].fit(note)) == best)
}

// Lower is better. The shortest track that will do comes first, to save the long ones.
fn preference(player: Player, note: Note) -> (Int, Bool, Int, Bool) {
  turns = player.should_turn(note)
  (player.bounces(note), turns and note.is_long(), player.head.travel, turns)
}

// What a choice costs the music. These are compared in order, so the worst comes first.
data Damage { left_out: Int = 0, broken_long: Int = 0, turned_long: Int = 0, bounces: Int = 0 }

Damage is Ordered

// The damage if the note goes to this motor, and each upcoming one to the motor that it prefers.
fn forecast(players: [Player], motor: Size, note: Note, upcoming: [Note]) -> Damage {
  var future = copy players, damage = Damage {}
  rehearse(edit future[motor], note, edit damage)
  for next in upcoming {
    if preferred_motor(future, next) is some(preferred) {
      rehearse(edit future[preferred], next, edit damage)
    } else {
      damage.left_out += 1
    }
  }

  damage
}

fn preferred_motor(players: [Player], note: Note) -> Int? {
  best = try players.find_min_by(player => (not player.can_take(note), preference(player, note)))
  if players[best].can_take(note) { best } else { none }
}

fn rehearse(edit player: Player, note: Note, edit damage: Damage) {
  if note.is_long() {
    match player.fit(note) {
      :straight => {}
      :after_turning => damage.turned_long += 1
      :reversing => damage.broken_long += 1
    }
  }

  damage.bounces += player.bounces(note)
  player.perform(note, player.should_turn(note))
}

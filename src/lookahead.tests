import ./samples { naming, note_at, player_at }

// This takes 105 steps.
const long_note = note_at(0, 950)

fn choice(players: [Player], note: Note, upcoming: [Note]) -> Size? {
  var seating = Seating(players, [note])
  choose_motor(players, note, upcoming, edit seating)
}

test "a long note takes the motor with just enough room, over one that's a step short" {
  expect choice([player_at(0, 104), player_at(0, 105)], long_note, []) == 1
}

test "a long note would rather go straight on than turn first, and turn first than be broken" {
  (straight, turning, broken) = (player_at(0, 900), player_at(190, 200), player_at(0, 100))
  expect choice([broken, turning, straight], long_note, []) == 2
  expect choice([broken, turning], long_note, []) == 1
  expect choice([broken], long_note, []) == 0
}

test "a note is long from half a second" {
  players = [player_at(190, 200), player_at(0, 900)]
  expect choice(players, note_at(0, 499), []) == 0
  expect choice(players, note_at(0, 500), []) == 1
}

test "the lookahead saves the only motor that reaches the next note" {
  players = [player_at(0, 200), player_at(0, 900, high: 50)]
  expect choice(players, long_note, []) == 0
  expect choice(players, long_note, [note_at(500, 600, pitch: 60)]) == 1
}

test "the lookahead saves the room that a long note is about to need" {
  players = [player_at(0, 110), player_at(60, 120)]
  expect choice(players, note_at(0, 200), []) == 0
  expect choice(players, note_at(0, 200), [note_at(1000, 1950)]) == 1
}

test "the lookahead can't talk a long note out of the motor that fits it" {
  players = [player_at(0, 50, high: 50), player_at(0, 900)]
  expect choice(players, long_note, [note_at(500, 600, pitch: 60)]) == 1
}

test "a note takes its named motor, though only that reaches the next note" {
  players = [player_at(0, 200), player_at(0, 900, high: 50)]
  expect choice(players, naming(0, long_note), [note_at(500, 600, pitch: 60)]) == 0
}

test "a named motor that's busy or out of range is passed over" {
  named = each(Player { ..player_at(0, 900), free_at: 1 }, player_at(0, 900, high: 44))
  expect choice([named, player_at(0, 900), player_at(0, 200)], naming(0, long_note), []) == 2
  expect choice([named], naming(0, long_note), []) is none
}

test "a long note leaves its named motor only for a better fit" {
  (straight, turning, broken) = (player_at(0, 900), player_at(190, 200), player_at(0, 100))
  note = naming(1, long_note)
  expect choice([straight, broken], note, []) == 0
  expect choice([straight, turning], note, []) == 0
  expect choice([turning, broken], note, []) == 0
  expect choice([player_at(0, 105), straight], note, []) == 1
  expect choice([player_at(105, 105), turning], note, []) == 1
  expect choice([broken, player_at(0, 1)], note, []) == 1
}

test "a short note stays on its named motor, however badly it fits" {
  players = [player_at(0, 900), player_at(0, 1)]
  expect choice(players, naming(1, note_at(0, 499)), []) == 1
  expect choice(players, naming(1, note_at(0, 500)), []) == 0
}

test "the window is eight notes or two seconds, whichever is less" {
  expect window(List.filled(20, long_note), 0).size == 8
  expect window([note_at(2000, 2100), note_at(2001, 2100)], 0).size == 1
}

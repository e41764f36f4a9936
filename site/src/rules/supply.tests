import ./fixtures
import ./play
import ./sample
import ./traps

expect all_that_seem_to_come_back(sample.last_light()).is_empty()

test "an item gets the note if it has a second source and is used up, and not otherwise" {
  (has_room, givers, is_used_up) = (each(true, false), each(0..=2), each(true, false))
  var game = traps.well()
  game.items[0].room = if has_room { 0 } else { none }
  for id, edit puzzle in game.puzzles {
    puzzle.gives = if id < givers { [0] } else { [] }
    if not is_used_up { puzzle.uses_up = [] }
  }

  expect seems_to_come_back(game, 0) == (is_used_up and (givers == 2 or (givers == 1 and has_room)))
}

// The harm that the note is there for: a puzzle gives an item, and the player doesn't get it.
test "no item is given in vain after being used up, unless it has the note" (seed: Int) {
  game = fixtures.random_game(seed)
  named = all_that_seem_to_come_back(game)
  for position in fixtures.reachable(game) {
    for id, puzzle in game.puzzles {
      if not play.is_possible(game, position, :solve(id)) { continue }
      reached = play.after(game, position, :solve(id))
      for item in puzzle.gives { expect reached.holds(item) or named.has(item) }
    }
  }
}

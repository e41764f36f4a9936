// Finds the items that a game's makers may expect to come back. None does, once it's used up.
import ./flags { Id }
import ./game { Game }

// Whether the item has two or more sources, and some puzzle uses it up.
pub fn seems_to_come_back(game: Game, id: Id) -> Bool {
  require game.items.has(id)

  spec is_used_up = any _, puzzle in game.puzzles { puzzle.uses_up.has(id) }
  spec has_two_sources = any one, giver in game.puzzles {
    giver.gives.has(id)
      and (game.items[id].room is not none
        or any other, second in game.puzzles { other != one and second.gives.has(id) })
  }

  claim result == (is_used_up and has_two_sources)

  rooms = if game.items[id].room is none { 0 } else { 1 }
  rooms + game.puzzles.count((_, puzzle) => puzzle.gives.has(id)) >= 2
    and game.puzzles.any((_, puzzle) => puzzle.uses_up.has(id))
}

pub fn all_that_seem_to_come_back(game: Game) -> List<Id> {
  claim every id: Id {
    result.has(id) == (game.items.has(id) and seems_to_come_back(game, id))
  }

  game.items.keys().filter(id => seems_to_come_back(game, id))
}

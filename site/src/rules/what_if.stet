// Asks the search whether a player could have won, had things been a little different.
import ./flags { Id }
import ./game { Game }
import ./play { Action, Position }
import ./search { Limits, Report }

// Could the game be won from here, without any of the errands that are barred? With `through`, the
// win has to take the door from here to that room, and they're only barred until then.
pub data WhatIf { from: Position, barred: List<Action> = [], through: Id? = none }

// Doing without a shortcut makes the way longer, so this looks as far as it has room for.
pub fn WhatIf.search(self, game: Game, positions: Size) -> Report {
  lesser = without(game, @barred)
  if @through is some(room) {
    return search.search_through(game, lesser, @from, room, positions)
  }

  search.search(lesser, @from, Limits { moves: positions, positions })
}

fn without(game: Game, errands: [Action]) -> Game {
  var lesser = copy game
  lesser.items.retain((id, _) => not errands.has(:pick_up(id)))
  lesser.puzzles.retain((id, _) => not errands.has(:solve(id)))
  lesser
}

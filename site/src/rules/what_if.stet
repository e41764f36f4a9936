// Asks the search whether a player could have won, had things been a little different.
import ./flags { Id }
import ./game { Game }
import ./play { Action, Position }
import ./search { Limits, Report, Verdict, wins_through, wins_without }

// Could the game be won from here, without any of the errands that are barred? With `through`, the
// win has to take the door from here to that room, and they're only barred until then.
pub data WhatIf { from: Position, barred: List<Action> = [], through: Id? = none }

pub spec fn WhatIf.is_won_by(self, game: Game, route: [Action]) -> Bool {
  to = @through else return wins_without(game, @barred, @from, route)
  wins_through(game, @barred, (@from.room, to), @from, route)
}

pub spec fn WhatIf.has_answer(self, game: Game, verdict: Verdict) -> Bool {
  match verdict {
    :winnable(route) => @is_won_by(game, route)
    :unwinnable(_) => every route: List<Action> { not @is_won_by(game, route) }
    :unknown(_) => true
  }
}

// Doing without a shortcut makes the way longer, so this looks as far as it has room for.
pub fn WhatIf.search(self, game: Game, positions: Size) -> Report {
  claim @has_answer(game, result.verdict)

  if @through is some(room) {
    return search.search_through(game, @barred, @from, room, positions)
  }

  search.search_without(game, @barred, @from, Limits { moves: positions, positions })
}

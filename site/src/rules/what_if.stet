// Asks the search whether a player could have won, had things been a little different.
import ./fairness { can_win_through, can_win_without }
import ./flags { Id }
import ./game { Game }
import ./play { Action, Position }
import ./routes
import ./search { Verdict }
import ./terms { Terms, what_terms_mean }
import ./walks { Stop }
import ./ways
import ./winning { Route, wins_through, wins_without }

// Could the game be won from here, without any of the errands that are barred? With `through`, the
// win has to take the door from here to that room, and they're only barred until then.
pub data WhatIf { from: Position, barred: List<Action> = [], through: Id? = none }

pub spec fn WhatIf.is_won_by(self, game: Game, route: [Action]) -> Bool {
  to = @through else return wins_without(game, @barred, @from, route)
  wins_through(game, @barred, (@from.room, to), @from, route)
}

pub spec fn WhatIf.can_be_won(self, game: Game) -> Bool {
  to = @through else return can_win_without(game, @barred, @from)
  can_win_through(game, @barred, @from, to)
}

pub spec fn WhatIf.has_answer(self, game: Game, verdict: Verdict) -> Bool {
  match verdict {
    :winnable(_) => @can_be_won(game)
    :unwinnable(_) => not @can_be_won(game)
    :unknown(_) => true
  }
}

pub fn WhatIf.terms(self) -> Terms {
  Terms { barred: @barred, door: @through.map(to => (@from.room, to)) }
}

pub proof fn its_terms_ask_the_same(question: WhatIf, game: Game) {
  claim question.terms().can_win(game, question.from) == question.can_be_won(game)

  prove every route: Route {
    question.terms().wins(game, false, question.from, route.actions)
      == question.is_won_by(game, route.actions)
  } by {
    what_terms_mean(question.terms(), game, question.from, route.actions)
  }
}

// `risks` are those of a win that the search has found.
pub fn WhatIf.route(self, game: Game, risks: [Stop]) -> List<Action> {
  claim @is_won_by(game, result)

  if @barred.is_empty() and @through is none { return ways.to_win(game, @from, risks).route }
  route = routes.winning_route(game, @terms(), @from, risks)
  proof what_terms_mean(@terms(), game, @from, route)
  route
}

// The way to a win that's shown, and Design's verdict on a game.
import ./game { Game }
import ./play { Action, Position }
import ./reach
import ./routes
import ./search { Limit }
import ./shortest
import ./terms { Terms }
import ./walks { Stop }

// If it isn't known to be the shortest, it has no errand to spare.
pub data Way { route: List<Action>, is_shortest: Bool }

pub type Audit = winnable(Way) | unwinnable | unknown(Limit)

// `risks` are those of a win that the search has found from here.
pub fn to_win(game: Game, from: Position, risks: [Stop]) -> Way {
  shortest_way(game, from) else along(game, from, risks)
}

// Whether a game can be won at all. It looks as far as it has room for.
pub fn audit(game: Game) -> Audit {
  from = play.opening(game)

  // A win may be a few moves away, though too many risks are open to try them all.
  if shortest_way(game, from) is some(way) { return :winnable(way) }
  start = reach.around(game, Terms {}, from)
  match search.search(game, Terms {}, start, search.any_distance()).verdict {
    :winnable(risks) => :winnable(along(game, from, risks))
    :unwinnable(_) => :unwinnable
    :unknown(limit) => :unknown(limit)
  }
}

fn shortest_way(game: Game, from: Position) -> Way? {
  Way { route: try shortest.search(game, from), is_shortest: true }
}

fn along(game: Game, from: Position, risks: [Stop]) -> Way {
  Way { route: routes.along(game, Terms {}, from, risks), is_shortest: false }
}

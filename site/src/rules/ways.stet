// The way to a win that's shown, and Design's verdict on a game.
import ./game { Game }
import ./play { Action, Position }
import ./routes
import ./search { Limit, is_beyond }
import ./shortest { count_moves, takes_at_least }
import ./terms { Terms, what_terms_mean }
import ./walks { Stop }
import ./winning { can_be_won, wins }

// A search this small settles most games, and wastes little where it can't.
const a_quick_look = search.any_distance(positions: 200)

// If it isn't known to be the shortest, it has no errand to spare.
pub data Way { route: List<Action>, is_shortest: Bool }

pub spec fn Way.is_true_of(self, game: Game, from: Position) -> Bool {
  wins(game, from, @route) and if @is_shortest { takes_at_least(game, from, count_moves(@route)) }
}

pub type Audit = winnable(Way) | unwinnable | unknown(Limit)

// `risks` are those of a win that the search has found from here.
pub fn to_win(game: Game, from: Position, risks: [Stop]) -> Way {
  claim result.is_true_of(game, from)

  shortest_way(game, from) else trimmed_way(game, from, risks)
}

// Whether a game can be won at all. It looks as far as it has room for.
pub fn audit(game: Game) -> Audit {
  spec opening = play.opening(game)
  claim if result is :winnable(way) { way.is_true_of(game, opening) and can_be_won(game) }
  claim if result is :unwinnable { not can_be_won(game) }
  claim if result is :unknown(limit) { is_beyond(limit, game, opening, search.any_distance()) }

  from = play.opening(game)

  // A win may be a few moves away, though too many risks are open to try them all.
  if shortest_way(game, from) is some(way) { return :winnable(way) }
  match search.verdict_from(game, from, search.any_distance()) {
    :winnable(risks) => :winnable(trimmed_way(game, from, risks))
    :unwinnable(_) => :unwinnable
    :unknown(limit) => :unknown(limit)
  }
}

// Whether the audit would find a way. A small search by risks can usually tell, and it's much
// quicker, since it needs no way to show.
pub fn has_a_way(game: Game) -> Bool {
  claim if result { can_be_won(game) }

  match search.verdict_from(game, play.opening(game), a_quick_look) {
    :winnable(_) => true
    :unwinnable(_) => false
    :unknown(_) => audit(game) is :winnable(_)
  }
}

fn shortest_way(game: Game, from: Position) -> Way? {
  Way { route: try shortest.search(game, from), is_shortest: true }
}

fn trimmed_way(game: Game, from: Position, risks: [Stop]) -> Way {
  claim result.is_true_of(game, from)

  route = routes.winning_route(game, Terms {}, from, risks)
  proof what_terms_mean(Terms {}, game, from, route)
  Way { route, is_shortest: false }
}

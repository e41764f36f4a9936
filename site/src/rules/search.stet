// Looks a limited number of risks ahead, to tell whether the game can still be won.
import ./game { Game }
import ./play { Position }
import ./reach { Reach }
import ./terms { Terms }
import ./walks { Stop }
import ./winning { can_win }

// A search takes no more than `risks` in a row, and they may lead it to `positions` at most.
pub data Limits { risks: Size, positions: Size = 4000 }

// No path is longer than the room that there is, so this looks any distance ahead.
pub fn any_distance(positions: Size = 4000) -> Limits { Limits { risks: positions + 1, positions } }

pub type Verdict =
  | winnable(risks: List<Stop>)  // No win takes fewer than these.
  | unwinnable(positions: Size)  // The search ran out of places to go, after seeing this many.
  | unknown(Limit)

pub type Limit = too_far | too_many_positions

pub spec fn is_true_of(verdict: Verdict, game: Game, position: Position) -> Bool {
  match verdict {
    :winnable(_) => can_win(game, position)
    :unwinnable(_) => not can_win(game, position)
    :unknown(_) => true
  }
}

pub spec fn is_beyond(_: Limit, _: Game, _: Position, _: Limits) -> Bool { true }

// `work` counts the risks that were tried, so that a caller can spread searches over time.
pub data Report { verdict: Verdict, work: Size }

// A position that the search has come to, and the risks that led there.
data Lead { reach: Reach, risks: List<Stop> }

pub fn search(game: Game, terms: Terms, start: Reach, limits: Limits) -> Report {
  if start.is_won(game, terms) { return Report { verdict: :winnable([]), work: 0 } }
  var seen = Set<Reach>(), leads: List<Lead> = [Lead { reach: start, risks: [] }]
  var depth: Size = 0, work: Size = 0
  seen.add(start)
  while not leads.is_empty() {
    var further = List<Lead>()
    for lead in leads {
      for risk in lead.reach.risks(game, terms) {
        work += 1
        reach = lead.reach.beyond(game, terms, risk)
        if not seen.add(reach) { continue }
        if depth >= limits.risks { return Report { verdict: :unknown(:too_far), work } }
        risks = lead.risks + [risk]
        if reach.is_won(game, terms) { return Report { verdict: :winnable(risks), work } }

        // No risk led to the start.
        if seen.size - 1 > limits.positions {
          return Report { verdict: :unknown(:too_many_positions), work }
        }

        further.push(Lead { reach, risks })
      }
    }

    leads = further
    depth += 1
  }

  Report { verdict: :unwinnable(seen.size), work }
}

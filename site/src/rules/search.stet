// Looks a limited number of risks ahead, to tell whether the game can still be won.
import ./game { Game }
import ./play { Position }
import ./reach { Count, Reach, around, only_risks_matter }
import ./terms { Terms, no_terms_ask_for_any_win }
import ./walks { Stop }
import ./winning { Route, can_win }

part proofs/search

// How many positions a search has room for, unless it's given less.
pub const most_positions = 4000

// A search takes no more than `risks` in a row, and they may lead it to `positions` at most.
pub data Limits { risks: Size, positions: Size = most_positions }

// No path is longer than the room that there is, so this looks any distance ahead.
pub fn any_distance(positions: Size = most_positions) -> Limits {
  Limits { risks: positions + 1, positions }
}

pub type Verdict =
  | winnable(risks: List<Stop>)  // No win takes fewer than these.
  | unwinnable(positions: Size)  // The search ran out of places to go, after seeing this many.
  | unknown(Limit)

pub type Limit = too_far | too_many_positions

pub spec fn is_true_of(verdict: Verdict, game: Game, position: Position) -> Bool {
  match verdict {
    :winnable(_) => can_win(game, position)
    :unwinnable(_) => not can_win(game, position)
    :unknown(_) => true
  }
}

// Whether some win takes no more than this many risks.
pub spec fn can_win_within(game: Game, from: Position, most: Int) -> Bool {
  Terms {}.wins_within(game, false, from, most)
}

// Whether this limit really stands between the position and an answer.
pub spec fn is_beyond(limit: Limit, game: Game, from: Position, limits: Limits) -> Bool {
  is_stopped_by(limit, game, Terms {}, around(game, Terms {}, from), limits)
    and if limit is :too_far { not can_win_within(game, from, limits.risks) }
}

pub spec fn keeps_to(verdict: Verdict, game: Game, from: Position, limits: Limits) -> Bool {
  match verdict {
    :winnable(_) => can_win_within(game, from, limits.risks)
    :unwinnable(_) => true
    :unknown(limit) => is_beyond(limit, game, from, limits)
  }
}

// No win is in reach and there's more beyond, or else risks lead to more positions than there's
// room for.
pub spec fn is_stopped_by(
  limit: Limit,
  game: Game,
  terms: Terms,
  start: Reach,
  limits: Limits,
) -> Bool {
  match limit {
    :too_far => not start.leads_to_a_win(game, terms, limits.risks) and any end: Reach {
      is_within(game, terms, start, end, limits.risks + 1)
        and not is_within(game, terms, start, end, limits.risks)
    }
    :too_many_positions => any ends: Set<Reach> {
      ends.size - 1 > limits.positions
        and every end in ends { is_within(game, terms, start, end, limits.risks) }
    }
  }
}

// Whether a player who does all that's safe can get to `end` by this many risks, or fewer.
pub spec fn is_within(game: Game, terms: Terms, start: Reach, end: Reach, most: Int) -> Bool {
  decreases max(most, 0)

  if most <= 0 { return end == start }
  is_within(game, terms, start, end, most - 1) or any last: Reach {
    is_within(game, terms, start, last, most - 1) and any risk: Stop {
      last.can_risk(game, terms, risk) and end == last.beyond(game, terms, risk)
    }
  }
}

// What a search's verdict says of where it started.
pub spec fn settles(
  verdict: Verdict,
  game: Game,
  terms: Terms,
  start: Reach,
  limits: Limits,
) -> Bool {
  match verdict {
    :winnable(risks) => risks.size <= limits.risks and start.leads_to_a_win(game, terms, risks.size)
    :unwinnable(_) => every most: Count { not start.leads_to_a_win(game, terms, most.risks) }
    :unknown(limit) => is_stopped_by(limit, game, terms, start, limits)
  }
}

// So it holds for every position that safe actions lead there from.
pub proof fn what_it_settles(
  verdict: Verdict,
  game: Game,
  terms: Terms,
  from: Position,
  limits: Limits,
) {
  require settles(verdict, game, terms, around(game, terms, from), limits)
  claim if verdict is :winnable(_) { terms.can_win(game, from) }
  claim if verdict is :unwinnable(_) { not terms.can_win(game, from) }
  claim if identical(terms, Terms {}) {
    is_true_of(verdict, game, from) and keeps_to(verdict, game, from, limits)
  }

  no_terms_ask_for_any_win(game, from)
  only_risks_matter(game, terms, from, limits.risks)
  if verdict is :winnable(risks) { only_risks_matter(game, terms, from, risks.size) }
  if verdict is not :unwinnable(_) { return }
  prove every route: Route { not terms.wins(game, false, from, route.actions) } by {
    spec most = Count { risks: terms.risks_on(game, false, from, route.actions) }
    only_risks_matter(game, terms, from, most.risks)
  }
}

// Whether the game can be won from here, by any route at all.
pub fn verdict_from(game: Game, from: Position, limits: Limits) -> Verdict {
  claim is_true_of(result, game, from) and keeps_to(result, game, from, limits)

  verdict = search(game, Terms {}, around(game, Terms {}, from), limits).verdict
  proof what_it_settles(verdict, game, Terms {}, from, limits)
  verdict
}

// `work` counts the risks that were tried, so that a caller can spread searches over time.
pub data Report { verdict: Verdict, work: Size }

// A position that the search has come to, and the risks that led there.
data Lead { reach: Reach, risks: List<Stop> }

pub fn search(game: Game, terms: Terms, start: Reach, limits: Limits) -> Report {
  claim settles(result.verdict, game, terms, start, limits)

  if start.is_won(game, terms) { return Report { verdict: :winnable([]), work: 0 } }
  var seen = Set<Reach>(), leads: List<Lead> = [Lead { reach: start, risks: [] }]
  var depth: Size = 0, work: Size = 0
  seen.add(start)
  spec var depths = SpecMap<Reach, Int>().with_entry(start, 0)
  while not leads.is_empty() {
    // The leads are all that `depth` risks lead to, and every risk from nearer has been tried.
    invariant is_charted(game, terms, start, seen, depths, min(depth, limits.risks))
    invariant is_expanded_below(game, terms, depths, depth) and is_level(depths, leads, depth)

    var further = List<Lead>()
    for at, lead in leads {
      invariant is_charted(game, terms, start, seen, depths, min(depth + 1, limits.risks))
      invariant is_expanded_below(game, terms, depths, depth) and is_level(depths, leads, depth)
      invariant is_level(depths, further, depth + 1)
      invariant every i in 0..at { is_expanded(game, terms, depths, leads[i].reach, depth) }

      choices = lead.reach.risks(game, terms)
      for tried, risk in choices {
        invariant is_charted(game, terms, start, seen, depths, min(depth + 1, limits.risks))
        invariant is_expanded_below(game, terms, depths, depth) and is_level(depths, leads, depth)
        invariant is_level(depths, further, depth + 1)
        invariant every i in 0..at { is_expanded(game, terms, depths, leads[i].reach, depth) }
        invariant every i in 0..tried {
          is_seen_by(depths, lead.reach.beyond(game, terms, choices[i]), depth + 1)
        }

        work += 1
        reach = lead.reach.beyond(game, terms, risk)
        if not seen.add(reach) { continue }
        prove lead.reach.can_risk(game, terms, risk)
          and is_within(game, terms, start, lead.reach, depth)
        prove is_within(game, terms, start, reach, depth + 1)
        if depth >= limits.risks {
          proof no_win_is_nearer(game, terms, depths, start, depth, depth)
          proof all_within_is_seen(game, terms, depths, start, reach, depth)
          return Report { verdict: :unknown(:too_far), work }
        }

        risks = lead.risks + [risk]
        if reach.is_won(game, terms) {
          proof a_win_further_on(game, terms, start, reach, depth + 1, 0)
          return Report { verdict: :winnable(risks), work }
        }

        spec before = depths
        spec depths = depths.with_entry(reach, depth + 1)
        proof seeing_more_undoes_nothing(game, terms, before, depths, depth)

        // No risk led to the start.
        if seen.size - 1 > limits.positions {
          prove every end in seen { is_within(game, terms, start, end, limits.risks) } by {
            is_within_more(game, terms, start, end, depths[end], limits.risks)
          }

          return Report { verdict: :unknown(:too_many_positions), work }
        }

        further.push(Lead { reach, risks })
      }

      prove is_expanded(game, terms, depths, lead.reach, depth)
    }

    leads = further
    depth += 1
  }

  prove every most: Count { not start.leads_to_a_win(game, terms, most.risks) } by {
    no_win_is_nearer(game, terms, depths, start, max(most.risks, depth), most.risks)
  }

  Report { verdict: :unwinnable(seen.size), work }
}

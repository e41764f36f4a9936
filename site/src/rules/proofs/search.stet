// Why the search misses no win, and only stops short at a limit. `depths` has the number of risks
// by which it came to each position.
part of search

// None of them is a win, or is further than `most`.
spec fn is_charted(
  game: Game,
  terms: Terms,
  start: Reach,
  seen: Set<Reach>,
  depths: SpecMap<Reach, Int>,
  most: Int,
) -> Bool {
  depths.get(start) == 0
    and (every one: Reach { depths.has(one) == seen.has(one) })
    and every one, depth in depths {
      0 <= depth <= most
        and not one.is_won(game, terms)
        and is_within(game, terms, start, one, depth)
    }
}

// The leads are just the positions at this depth.
spec fn is_level(depths: SpecMap<Reach, Int>, leads: [Lead], level: Int) -> Bool {
  (every lead in leads { depths.get(lead.reach) == level and lead.risks.size == level })
    and every one, depth in depths {
      if depth == level {
        any lead in leads { lead.reach == one }
      }
    }
}

spec fn is_seen_by(depths: SpecMap<Reach, Int>, one: Reach, most: Int) -> Bool {
  depths.get(one) is some(depth) and depth <= most
}

spec fn is_expanded(
  game: Game,
  terms: Terms,
  depths: SpecMap<Reach, Int>,
  one: Reach,
  depth: Int,
) -> Bool {
  every risk: Stop {
    if one.can_risk(game, terms, risk) {
      is_seen_by(depths, one.beyond(game, terms, risk), depth + 1)
    }
  }
}

spec fn is_expanded_below(
  game: Game,
  terms: Terms,
  depths: SpecMap<Reach, Int>,
  level: Int,
) -> Bool {
  every one, depth in depths {
    if depth < level { is_expanded(game, terms, depths, one, depth) }
  }
}

proof fn seeing_more_undoes_nothing(
  game: Game,
  terms: Terms,
  before: SpecMap<Reach, Int>,
  later: SpecMap<Reach, Int>,
  depth: Int,
) {
  require every one, found in before { later.get(one) == found }
  require every one, found in later { before.has(one) or found > depth }
  require is_expanded_below(game, terms, before, depth)
  claim is_expanded_below(game, terms, later, depth)
  claim every one: Reach {
    if is_expanded(game, terms, before, one, depth) { is_expanded(game, terms, later, one, depth) }
  }
}

proof fn no_win_is_nearer(
  game: Game,
  terms: Terms,
  depths: SpecMap<Reach, Int>,
  from: Reach,
  level: Int,
  most: Int,
) {
  require is_expanded_below(game, terms, depths, level) and is_seen_by(depths, from, level - most)
  require every one, _ in depths { not one.is_won(game, terms) }
  decreases max(most + 1, 0)
  claim not from.leads_to_a_win(game, terms, most)

  if most < 0 { return }
  prove every risk: Stop {
    if from.can_risk(game, terms, risk) {
      not from.beyond(game, terms, risk).leads_to_a_win(game, terms, most - 1)
    }
  } by {
    if most > 0 {
      no_win_is_nearer(game, terms, depths, from.beyond(game, terms, risk), level, most - 1)
    }
  }
}

proof fn all_within_is_seen(
  game: Game,
  terms: Terms,
  depths: SpecMap<Reach, Int>,
  start: Reach,
  end: Reach,
  level: Int,
) {
  require depths.get(start) == 0 and level >= 0 and is_expanded_below(game, terms, depths, level)
  decreases level
  claim if is_within(game, terms, start, end, level) { is_seen_by(depths, end, level) }

  if level == 0 { return }
  prove every last: Reach {
    if is_within(game, terms, start, last, level - 1) { is_seen_by(depths, last, level - 1) }
  } by {
    all_within_is_seen(game, terms, depths, start, last, level - 1)
  }
}

proof fn is_within_more(game: Game, terms: Terms, start: Reach, end: Reach, few: Int, more: Int) {
  require is_within(game, terms, start, end, few) and 0 <= few <= more
  decreases more - few
  claim is_within(game, terms, start, end, more)

  if few < more { is_within_more(game, terms, start, end, few + 1, more) }
}

proof fn one_more_risk_is_no_worse(game: Game, terms: Terms, from: Reach, most: Int) {
  require from.leads_to_a_win(game, terms, most)
  decreases max(most + 1, 0)
  claim from.leads_to_a_win(game, terms, most + 1)

  prove every risk: Stop {
    if from.beyond(game, terms, risk).leads_to_a_win(game, terms, most - 1) {
      from.beyond(game, terms, risk).leads_to_a_win(game, terms, most)
    }
  } by {
    one_more_risk_is_no_worse(game, terms, from.beyond(game, terms, risk), most - 1)
  }
}

proof fn a_win_further_on(
  game: Game,
  terms: Terms,
  start: Reach,
  end: Reach,
  taken: Int,
  left: Int,
) {
  require taken >= 0
    and is_within(game, terms, start, end, taken)
    and end.leads_to_a_win(game, terms, left)
  decreases taken
  claim start.leads_to_a_win(game, terms, taken + left)

  if taken == 0 { return }
  one_more_risk_is_no_worse(game, terms, end, left)
  prove every last: Reach {
    if is_within(game, terms, start, last, taken - 1)
        and last.leads_to_a_win(game, terms, left + 1) {
      start.leads_to_a_win(game, terms, taken + left)
    }
  } by {
    a_win_further_on(game, terms, start, last, taken - 1, left + 1)
  }
}

// Why doing all that's safe loses no win, and makes none up.
part of reach

spec fn slack(reach: Reach) -> Int {
  reach.rooms.slack() + reach.found.slack() + reach.solved.slack()
}

spec fn is_settled(game: Game, terms: Terms, reach: Reach) -> Bool {
  every stop: Stop { not reach.is_left(game, terms, stop) }
}

// No safe walk is left through the first `count` doors.
spec fn are_walked(game: Game, terms: Terms, reach: Reach, count: Int) -> Bool {
  require 0 <= count <= game.doors.size

  every i in 0..count {
    not reach.is_left(game, terms, walks.from_to(game.doors[i].from, game.doors[i].to))
      and not reach.is_left(game, terms, walks.from_to(game.doors[i].to, game.doors[i].from))
  }
}

spec fn follows_safely(game: Game, terms: Terms, later: Reach, earlier: Reach) -> Bool {
  opaque

  is_ahead(game, terms, later, earlier)
    and if is_joined(game, terms, earlier) {
      is_joined(game, terms, later) and every most: Count {
        if has_a_win(game, terms, later, most.risks) { has_a_win(game, terms, earlier, most.risks) }
      }
    }
}

proof fn staying_is_safe(game: Game, terms: Terms, reach: Reach) {
  claim follows_safely(game, terms, reach, reach)
}

proof fn safety_carries_over(game: Game, terms: Terms, last: Reach, middle: Reach, first: Reach) {
  require follows_safely(game, terms, last, middle) and follows_safely(game, terms, middle, first)
  claim follows_safely(game, terms, last, first)

  being_ahead_carries_over(game, terms, last, middle, first)
}

proof fn a_safe_stop_is_safe(game: Game, terms: Terms, reach: Reach, stop: Stop) {
  require reach.is_left(game, terms, stop)
  claim follows_safely(game, terms, reach.after(game, stop), reach)

  spec next = reach.after(game, stop)
  a_safe_stop_leads_ahead(game, terms, reach, stop)
  if not is_joined(game, terms, reach) { return }
  if stop.action is :go(to) {
    a_safe_walk_joins(game, terms, reach, stop.room, to)
    prove every most: Count {
      if has_a_win(game, terms, next, most.risks) { has_a_win(game, terms, reach, most.risks) }
    } by {
      any_room_will_do(game, terms, next, stop.room, most.risks)
    }
  } else {
    an_errand_keeps_rooms_joined(game, terms, reach, stop)
    prove every most: Count {
      if has_a_win(game, terms, next, most.risks) { has_a_win(game, terms, reach, most.risks) }
    } by {
      prove next.at(stop.room) == play.after(game, reach.at(stop.room), stop.action)
      step_back(terms, game, reach.is_through, reach.at(stop.room), stop.action, most.risks)
    }
  }
}

// No win is lost, because the search is always ahead of any player.

spec fn is_spare(game: Game, solved: Flags, item: Id) -> Bool {
  every id, puzzle in game.puzzles {
    if puzzle.needs.has(item) { solved.has(id) }
  }
}

// `rich` has done all that `poor` has. Whatever else it has used up, nothing needs any more.
spec fn is_ahead(game: Game, terms: Terms, rich: Reach, poor: Reach) -> Bool {
  rich.is_through == poor.is_through and every id: Id {
    (rich.rooms.has(id) or not poor.rooms.has(id))
      and (rich.found.has(id) or not poor.found.has(id))
      and (rich.solved.has(id) or not poor.solved.has(id))
      and (if rich.spent.has(id) and not poor.spent.has(id) {
        is_spare(game, rich.solved, id) or rich.is_won(game, terms)
      })
      and if rich.solved.has(id) and not poor.solved.has(id) and game.puzzles.has(id) {
        every item in game.puzzles[id].gives { rich.found.has(item) }
      }
  }
}

proof fn being_ahead_carries_over(
  game: Game,
  terms: Terms,
  last: Reach,
  middle: Reach,
  first: Reach,
) {
  require is_ahead(game, terms, last, middle) and is_ahead(game, terms, middle, first)
  claim is_ahead(game, terms, last, first)
}

proof fn a_safe_stop_leads_ahead(game: Game, terms: Terms, reach: Reach, stop: Stop) {
  require reach.can_do(game, terms, stop) and not reach.can_risk(game, terms, stop)
  claim is_ahead(game, terms, reach.after(game, stop), reach)

  :solve(id) = stop.action else return
  if id == game.goal { return }
  prove every item in game.puzzles[id].uses_up {
    is_spare(game, reach.after(game, stop).solved, item)
  } by {
    prove not risks.is_wanted_elsewhere(game, reach.at(stop.room), item, id)
  }
}

proof fn settling_stays_ahead(game: Game, terms: Terms, rich: Reach, poor: Reach) {
  require is_ahead(game, terms, rich, poor)
  claim is_ahead(game, terms, settle(game, terms, rich), poor)
}

// Whatever a player does next, either it has been done already, or it's a risk for both.
proof fn the_search_keeps_up(
  game: Game,
  terms: Terms,
  rich: Reach,
  poor: Position,
  action: Action,
) {
  spec stop = Stop { room: poor.room, action }
  spec next =
    just(play.after(game, poor, action), rich.is_through or terms.is_crossing(poor.room, action))

  require is_settled(game, terms, rich) and not rich.is_won(game, terms)
  require is_ahead(game, terms, rich, just(poor, rich.is_through))
  require play.is_possible(game, poor, action) and terms.allows(game, rich.is_through, action)

  claim if rich.can_risk(game, terms, stop) {
    terms.is_risk(game, rich.is_through, poor, action)
      and is_ahead(game, terms, rich.taking(game, terms, stop), next)
  } else {
    is_ahead(game, terms, rich, next)
  }

  prove not rich.is_left(game, terms, stop)
  match action {
    :go(to) => {
      prove rich.can_do(game, terms, stop)
      prove if play.can_return(game, poor, to) { play.can_return(game, rich.at(poor.room), to) }
    }
    :pick_up(item) => prove rich.found.has(item)
    :solve(id) => prove rich.solved.has(id) or rich.can_do(game, terms, stop)
  }
}

proof fn no_route_is_lost(
  game: Game,
  terms: Terms,
  rich: Reach,
  poor: Position,
  route: [Action],
  most: Int,
) {
  require is_settled(game, terms, rich) and is_ahead(game, terms, rich, just(poor, rich.is_through))
  require terms.wins(game, rich.is_through, poor, route)
  require terms.risks_on(game, rich.is_through, poor, route) <= most
  decreases route.size
  claim rich.leads_to_a_win(game, terms, most)

  if rich.is_won(game, terms) { return }
  action = route.first() else return
  spec stop = Stop { room: poor.room, action }
  spec next = play.after(game, poor, action)
  spec is_through = rich.is_through or terms.is_crossing(poor.room, action)
  the_search_keeps_up(game, terms, rich, poor, action)
  if rich.can_risk(game, terms, stop) {
    settling_stays_ahead(game, terms, rich.taking(game, terms, stop), just(next, is_through))
    no_route_is_lost(game, terms, rich.beyond(game, terms, stop), next, route[1..], most - 1)
  } else {
    no_route_is_lost(game, terms, rich, next, route[1..], most)
  }
}

proof fn no_win_is_lost(game: Game, terms: Terms, rich: Reach, poor: Position, most: Int) {
  require is_settled(game, terms, rich) and is_ahead(game, terms, rich, just(poor, false))
  claim if terms.wins_within(game, false, poor, most) { rich.leads_to_a_win(game, terms, most) }

  prove every route: Route {
    if terms.wins(game, false, poor, route.actions)
        and terms.risks_on(game, false, poor, route.actions) <= most {
      rich.leads_to_a_win(game, terms, most)
    }
  } by {
    no_route_is_lost(game, terms, rich, poor, route.actions, most)
  }
}

// No win is made up, because a player can always get from one of the rooms in reach to another.

spec fn has_a_win(game: Game, terms: Terms, reach: Reach, most: Int) -> Bool {
  any room: Id {
    reach.rooms.has(room) and terms.wins_within(game, reach.is_through, reach.at(room), most)
  }
}

spec fn includes(more: Flags, fewer: Flags) -> Bool {
  every id: Id { more.has(id) or not fewer.has(id) }
}

// From now on, it makes no difference which of these two rooms the player is in.
spec fn are_linked(
  game: Game,
  terms: Terms,
  is_through: Bool,
  solved: Flags,
  a: Id,
  b: Id,
) -> Bool {
  every later: Reach {
    every most: Count {
      if includes(later.solved, solved) {
        terms.wins_within(game, is_through, later.at(a), most.risks)
          == terms.wins_within(game, is_through, later.at(b), most.risks)
      }
    }
  }
}

spec fn is_joined(game: Game, terms: Terms, reach: Reach) -> Bool {
  every a: Id {
    every b: Id {
      if reach.rooms.has(a) and reach.rooms.has(b) {
        are_linked(game, terms, reach.is_through, reach.solved, a, b)
      }
    }
  }
}

proof fn any_room_will_do(game: Game, terms: Terms, reach: Reach, room: Id, most: Int) {
  require is_joined(game, terms, reach) and reach.rooms.has(room)
  claim has_a_win(game, terms, reach, most)
    == terms.wins_within(game, reach.is_through, reach.at(room), most)
}

proof fn a_safe_walk_stays_safe(
  game: Game,
  terms: Terms,
  reach: Reach,
  later: Reach,
  a: Id,
  b: Id,
  most: Int,
) {
  require play.is_possible(game, reach.at(a), :go(b))
  require not terms.is_risk(game, reach.is_through, reach.at(a), :go(b))
  require includes(later.solved, reach.solved)
  claim terms.wins_within(game, reach.is_through, later.at(a), most)
    == terms.wins_within(game, reach.is_through, later.at(b), most)

  step_back(terms, game, reach.is_through, later.at(a), :go(b), most)
  step_back(terms, game, reach.is_through, later.at(b), :go(a), most)
}

proof fn a_safe_walk_joins(game: Game, terms: Terms, reach: Reach, from: Id, to: Id) {
  spec next = reach.after(game, walks.from_to(from, to))

  require is_joined(game, terms, reach) and reach.is_left(game, terms, walks.from_to(from, to))

  claim is_joined(game, terms, next)

  prove every later: Reach {
    every most: Count {
      if includes(later.solved, reach.solved) {
        terms.wins_within(game, reach.is_through, later.at(from), most.risks)
          == terms.wins_within(game, reach.is_through, later.at(to), most.risks)
      }
    }
  } by {
    a_safe_walk_stays_safe(game, terms, reach, later, from, to, most.risks)
  }
}

proof fn an_errand_keeps_rooms_joined(game: Game, terms: Terms, reach: Reach, stop: Stop) {
  require is_joined(game, terms, reach) and stop.action is not :go(_)
  claim is_joined(game, terms, reach.after(game, stop))

  prove includes(reach.after(game, stop).solved, reach.solved)
}

proof fn settling_makes_up_no_win(game: Game, terms: Terms, from: Reach, most: Int) {
  spec settled = settle(game, terms, from)

  require is_joined(game, terms, from)

  claim is_joined(game, terms, settled)
  claim if has_a_win(game, terms, settled, most) { has_a_win(game, terms, from, most) }
}

proof fn a_risk_makes_up_no_win(game: Game, terms: Terms, reach: Reach, risk: Stop, most: Int) {
  spec beyond = reach.beyond(game, terms, risk)

  require is_joined(game, terms, reach) and reach.can_risk(game, terms, risk)

  claim is_joined(game, terms, beyond)
  claim if has_a_win(game, terms, beyond, most) { has_a_win(game, terms, reach, most + 1) }

  spec taken = reach.taking(game, terms, risk)
  spec next = play.after(game, reach.at(risk.room), risk.action)
  if risk.action is not :go(_) { an_errand_keeps_rooms_joined(game, terms, reach, risk) }

  any_room_will_do(game, terms, taken, next.room, most)
  prove taken.at(next.room) == next
  step_back(terms, game, reach.is_through, reach.at(risk.room), risk.action, most)
}

proof fn a_player_can_follow(game: Game, terms: Terms, reach: Reach, room: Id, most: Int) {
  require is_joined(game, terms, reach) and reach.rooms.has(room)
  decreases max(most + 1, 0)
  claim if reach.leads_to_a_win(game, terms, most) { has_a_win(game, terms, reach, most) }

  if most < 0 { return }
  if reach.is_won(game, terms) {
    spec nothing = Route { actions: [] }
    prove terms.wins(game, reach.is_through, reach.at(room), nothing.actions)
    prove terms.wins_within(game, reach.is_through, reach.at(room), most)
    return
  }

  prove every risk: Stop {
    if reach.can_risk(game, terms, risk)
        and reach.beyond(game, terms, risk).leads_to_a_win(game, terms, most - 1) {
      has_a_win(game, terms, reach, most)
    }
  } by {
    a_risk_makes_up_no_win(game, terms, reach, risk, most - 1)
    spec there = if risk.action is :go(to) { to } else { risk.room }
    prove follows_safely(
      game,
      terms,
      reach.beyond(game, terms, risk),
      reach.taking(game, terms, risk),
    )
    a_player_can_follow(game, terms, reach.beyond(game, terms, risk), there, most - 1)
  }
}

proof fn no_win_is_made_up(game: Game, terms: Terms, from: Position, most: Int) {
  spec start = around(game, terms, from)
  claim if start.leads_to_a_win(game, terms, most) { terms.wins_within(game, false, from, most) }

  settling_makes_up_no_win(game, terms, just(from, false), most)
  a_player_can_follow(game, terms, start, from.room, most)
}

proof fn a_safe_action_costs_nothing(game: Game, from: Position, action: Action, most: Int) {
  spec terms = Terms {}
  spec next = play.after(game, from, action)

  require play.is_possible(game, from, action) and not risks.is_risk(game, from, action)

  claim if terms.wins_within(game, false, from, most) { terms.wins_within(game, false, next, most) }

  if action is :go(_) {
    step_back(terms, game, false, next, :go(from.room), most)
    return
  }

  spec stop = Stop { room: from.room, action }
  a_safe_stop_leads_ahead(game, terms, just(from, false), stop)
  settling_stays_ahead(game, terms, just(next, false), just(from, false))
  no_win_is_lost(game, terms, around(game, terms, next), from, most)
  no_win_is_made_up(game, terms, next, most)
}

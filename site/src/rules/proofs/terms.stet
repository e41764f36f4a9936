// Why a win on some terms is just what the question that set them asks for.
part of terms

proof fn once_through_any_win_will_do(terms: Terms, game: Game, from: Position, route: [Action]) {
  claim terms.wins(game, true, from, route) == wins(game, from, route)

  action = route.first() else return
  once_through_any_win_will_do(terms, game, after(game, from, action), route[1..])
}

pub proof fn what_terms_mean(terms: Terms, game: Game, from: Position, route: [Action]) {
  claim terms.wins(game, false, from, route) == match terms.door {
    some(door) => wins_through(game, terms.barred, door, from, route)
    none => wins_without(game, terms.barred, from, route)
  }

  action = route.first() else return
  once_through_any_win_will_do(terms, game, after(game, from, action), route[1..])
  what_terms_mean(terms, game, after(game, from, action), route[1..])
}

pub proof fn no_terms_ask_for_any_win(game: Game, from: Position) {
  claim Terms {}.can_win(game, from) == winning.can_win(game, from)

  prove every route: Route {
    Terms {}.wins(game, false, from, route.actions) == wins(game, from, route.actions)
  } by {
    what_terms_mean(Terms {}, game, from, route.actions)
  }
}

// A win from just after an action is one from just before it too.
pub proof fn step_back(
  terms: Terms,
  game: Game,
  is_through: Bool,
  from: Position,
  action: Action,
  most: Int,
) {
  require is_possible(game, from, action) and terms.allows(game, is_through, action)

  spec is_now_through = is_through or terms.is_crossing(from.room, action)
  spec cost = if terms.is_risk(game, is_through, from, action) { 1 } else { 0 }
  claim if terms.wins_within(game, is_now_through, after(game, from, action), most) {
    terms.wins_within(game, is_through, from, most + cost)
  }

  prove every rest: Route {
    if terms.wins(game, is_now_through, after(game, from, action), rest.actions)
        and terms.risks_on(game, is_now_through, after(game, from, action), rest.actions) <= most {
      terms.wins_within(game, is_through, from, most + cost)
    }
  } by {
    spec whole = Route { actions: [action] + rest.actions }
    prove terms.wins(game, is_through, from, whole.actions)
  }
}

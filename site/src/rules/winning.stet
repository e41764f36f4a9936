// What it means that a game can be won. The searches' claims go by these.
import ./flags { Id }
import ./game { Game }
import ./play { Action, Position, after, has_won, is_possible }

// Unlike a List, it can be of any length, so a step can always be added to it.
pub spec data Route { actions: [Action] }

// Whether a player could follow this route from here, and would have won by its end.
pub spec fn wins(game: Game, from: Position, route: [Action]) -> Bool {
  action = route.first() else return has_won(game, from)
  is_possible(game, from, action) and wins(game, after(game, from, action), route[1..])
}

pub spec fn can_win(game: Game, from: Position) -> Bool {
  any route: Route { wins(game, from, route.actions) }
}

pub spec fn can_be_won(game: Game) -> Bool { can_win(game, play.opening(game)) }

// A walk can't be barred.
pub spec fn is_barred(barred: [Action], action: Action) -> Bool {
  action is not :go(_) and barred.has(action)
}

pub spec fn wins_without(game: Game, barred: [Action], from: Position, route: [Action]) -> Bool {
  wins(game, from, route) and every action in route { not is_barred(barred, action) }
}

// Whether the route takes the door from the one room to the other, and then wins. Until it has gone
// through, it can't do any of the errands that are barred.
pub spec fn wins_through(
  game: Game,
  barred: [Action],
  door: (Id, Id),
  from: Position,
  route: [Action],
) -> Bool {
  action = route.first() else return false
  if not is_possible(game, from, action) { return false }
  if is_barred(barred, action) or action == :solve(game.goal) { return false }
  next = after(game, from, action)
  if (from.room, action) == (door.0, Action.go(door.1)) { return wins(game, next, route[1..]) }
  wins_through(game, barred, door, next, route[1..])
}

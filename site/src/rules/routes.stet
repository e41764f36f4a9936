// Turns the risks that the search has found into a route that a player could follow.
import ./game { Game }
import ./play { Action, Position }
import ./terms { Terms }
import ./walks { Stop }

// The route has no errand to spare, though there may be a shorter one. It has been played through.
pub fn winning_route(game: Game, terms: Terms, from: Position, risks: [Stop]) -> List<Action> {
  claim terms.wins(game, false, from, result)

  stops = trimmed(game, from, every_errand(game, terms, from, risks))
  route = walking(game, from, stops) else panic("the stops can't be walked between")
  if not plays_to_a_win(game, terms, from, route) { panic("the route doesn't win") }
  route
}

// Before each risk, the player does all that's safe, as the search did. The nearest goes first. The
// only walk that's listed is through a door that the terms insist on.
fn every_errand(game: Game, terms: Terms, from: Position, risks: [Stop]) -> List<Stop> {
  var stops = List<Stop>(), position = from, is_through = false, taken = 0
  while not terms.is_won(game, is_through, position) {
    stop = nearest_safe_errand(game, terms, is_through, position) else {
      risk = risks[taken]
      taken += 1
      is_crossing = not is_through and terms.is_crossing(risk.room, risk.action)
      if is_crossing or risk.action is not :go(_) { stops.push(risk) }
      position = risk.after(game, position)
      is_through = is_through or is_crossing
      continue
    }

    stops.push(stop)
    position = stop.after(game, position)
  }

  stops
}

fn nearest_safe_errand(game: Game, terms: Terms, is_through: Bool, from: Position) -> Stop? {
  walks
    .errands_nearest_first(
      game,
      from,
      (there, walk) => not terms.is_risk(game, is_through, there, walk),
    )
    .first_where(
      stop => terms.allows(game, is_through, stop.action)
        and not terms.is_risk(game, is_through, Position { ..from, room: stop.room }, stop.action)
    )
}

// Leaves out each errand that the rest can do without. That may free one that was only the way to
// it, so this goes on until none can go.
fn trimmed(game: Game, from: Position, take stops: List<Stop>) -> List<Stop> {
  loop {
    count = stops.size
    for at in reverse 0..count {
      if stops[at].action is :go(_) or stops[at].action == :solve(game.goal) { continue }
      var position = from
      for stop in stops[..at] { position = stop.after(game, position) }

      if walking(game, position, stops[at + 1..]) is not none { _ = stops.remove(at) }
    }

    if stops.size == count { return stops }
  }
}

// The stops, with the fewest walks between them. It's none if one can't be reached or done.
fn walking(game: Game, from: Position, stops: [Stop]) -> List<Action>? {
  var route = List<Action>(), position = from
  for stop in stops {
    if not stop.is_possible(game, position) { return none }
    route += try walks.to(game, position, stop.room)
    route.push(stop.action)
    position = stop.after(game, position)
  }

  route
}

pub fn plays_to_a_win(game: Game, terms: Terms, from: Position, route: [Action]) -> Bool {
  claim result == terms.wins(game, false, from, route)

  var position = from, is_through = false
  for action in route {
    if not play.is_possible(game, position, action) or not terms.allows(game, is_through, action) {
      return false
    }

    is_through = is_through or terms.is_crossing(position.room, action)
    position = play.after(game, position, action)
  }

  terms.is_won(game, is_through, position)
}

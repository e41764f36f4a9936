// Looks a limited distance ahead of a position, to tell whether the game can still be won from it.
//
// Picking something up never costs a player anything. So the search picks up all that it passes,
// and only branches on moves, which are walks and puzzles. That makes it far smaller, and
// proofs/search.stet shows that it loses no way to win.
import ./flags { Id }
import ./game { Game }
import ./play { Action, Position, after, has_won, is_possible, lies_in }

part search_through
part proofs/search
part proofs/search_through

// A search goes no further than `moves` from where it starts, and keeps at most about `positions`.
pub data Limits { moves: Size, positions: Size = 4000 }

pub type Verdict =
  | winnable(route: List<Action>)  // The route has the fewest moves of any that wins.
  | unwinnable(positions: Size)    // The search ran out of places to go, after seeing this many.
  | unknown(Limit)

pub type Limit = too_far | too_many_positions

// Whether a player could follow this route from here, and would have won by its end.
pub spec fn wins(game: Game, from: Position, route: [Action]) -> Bool {
  action = route.first() else return has_won(game, from)
  is_possible(game, from, action) and wins(game, after(game, from, action), route[1..])
}

pub spec fn can_win(game: Game, from: Position) -> Bool {
  any route: List<Action> { wins(game, from, route) }
}

pub spec fn can_be_won(game: Game) -> Bool {
  any route: List<Action> { wins(game, play.opening(game), route) }
}

pub spec fn is_true_of(verdict: Verdict, game: Game, position: Position) -> Bool {
  match verdict {
    :winnable(route) => wins(game, position, route)
    :unwinnable(_) => every route: List<Action> { not wins(game, position, route) }
    :unknown(_) => true
  }
}

// Whether a player who picks up all that they pass can get to `end` in this many moves, or fewer.
pub spec fn is_within(game: Game, from: Position, end: Position, moves: Int) -> Bool {
  decreases max(moves, 0)

  if moves <= 0 { return end == gather(game, from) }
  is_within(game, from, end, moves - 1) or any last: Position {
    is_within(game, from, last, moves - 1) and any move: Action {
      is_move(game, last, move) and end == gather(game, after(game, last, move))
    }
  }
}

spec fn is_move(game: Game, position: Position, action: Action) -> Bool {
  is_possible(game, position, action) and action is not :pick_up(_)
}

pub spec fn takes_at_least(game: Game, from: Position, moves: Int) -> Bool {
  every route: List<Action> {
    if wins(game, from, route) { count_moves(route) >= moves }
  }
}

// Whether this limit really stands between the position and an answer. No win is in reach and
// there's more beyond, or else there are more positions in reach than the search has room for.
pub spec fn is_beyond(limit: Limit, game: Game, from: Position, limits: Limits) -> Bool {
  match limit {
    :too_far => takes_at_least(game, from, limits.moves + 1) and any end: Position {
      is_within(game, from, end, limits.moves + 1) and not is_within(game, from, end, limits.moves)
    }
    :too_many_positions => any ends: Set<Position> {
      ends.size > limits.positions
        and every end in ends { is_within(game, from, end, limits.moves) }
    }
  }
}

// `work` counts the positions that were seen, so that a caller can spread searches over time.
pub data Report { verdict: Verdict, work: Size }

// How the search first came to a position.
data Arrival { from: Size, by: Action, distance: Size }

// A route that it reports has been played through first.
pub fn search(game: Game, from: Position, limits: Limits) -> Report {
  claim is_true_of(result.verdict, game, from)
  claim if result.verdict is :unknown(limit) { is_beyond(limit, game, from, limits) }
  claim if result.verdict is :winnable(route) {
    count_moves(route) <= limits.moves and takes_at_least(game, from, count_moves(route))
  }

  start = gather(game, from)
  var queue: List<Position> = [start], seen = Set<Position>(), arrivals: List<Arrival?> = [none]
  var next = 0, is_cut_short = false
  seen.add(start)
  spec var depths = SpecMap<Position, Int>().with_entry(start, 0)
  while next < queue.size {
    // Unless the limit has cut a move off, all that's one move from `queue[..next]` has been seen.
    invariant 0 <= next <= queue.size and seen.has(start) and is_all_queued(game, queue, seen)
    invariant is_cut_short or every i in 0..next { is_explored(game, seen, queue[i]) }

    // The queue goes nearest first, and only a move from the furthest that's allowed is cut off.
    invariant is_in_step(queue, seen, arrivals, depths) and depths.get(start) == 0
    invariant is_chained(arrivals) and is_nearest_first(arrivals, next)
    invariant is_all_within(game, from, depths, limits.moves)
    invariant every i in 0..next { is_expanded(game, depths, queue[i], limits.moves) }
    invariant if is_cut_short { has_more_beyond(game, from, limits.moves) }

    position = queue[next]
    distance = arrivals[next]?.distance else 0
    if has_won(game, position) {
      proof nearer_ones_are_done(game, queue, seen, arrivals, depths, next, limits.moves)
      proof no_win_is_nearer(game, from, depths, distance, limits.moves)
      route = route_along(game, game, none, from, moves_to(arrivals, next))
      if not plays_to_a_win(game, from, route) {
        panic("the search found a route that doesn't win")
      }

      return Report { verdict: :winnable(route), work: queue.size }
    }

    choices = moves(game, position)
    for at, move in choices {
      invariant next < queue.size and queue[next] == position
      invariant seen.has(start) and is_all_queued(game, queue, seen)
      invariant is_cut_short or every i in 0..next { is_explored(game, seen, queue[i]) }
      invariant is_cut_short
        or every tried in choices[..at] { seen.has(gather(game, after(game, position, tried))) }
      invariant is_in_step(queue, seen, arrivals, depths) and depths.get(start) == 0
      invariant is_chained(arrivals) and is_nearest_first(arrivals, next)
      invariant is_all_within(game, from, depths, limits.moves)
      invariant every i in 0..next { is_expanded(game, depths, queue[i], limits.moves) }
      invariant depth(arrivals[next]) == distance
      invariant if is_cut_short { has_more_beyond(game, from, limits.moves) }
      invariant distance >= limits.moves or every tried in choices[..at] {
        depths.get(gather(game, after(game, position, tried))) is some(found)
          and found <= distance + 1
      }

      reached = gather(game, after(game, position, move))
      if seen.has(reached) { continue }
      prove is_within(game, from, reached, distance + 1)
      if distance >= limits.moves {
        proof nearer_ones_are_done(game, queue, seen, arrivals, depths, next, limits.moves)
        proof all_within_is_seen(game, from, depths, reached, distance, limits.moves)
        is_cut_short = true
        continue
      }

      seen.add(reached)
      queue.push(reached)
      spec depths = depths.with_entry(reached, distance + 1)
      arrivals.push(Arrival { from: next, by: move, distance: distance + 1 })
    }

    if queue.size > limits.positions {
      prove every end in seen { is_within(game, from, end, limits.moves) } by {
        is_within_more(game, from, end, depths[end], limits.moves)
      }

      return Report { verdict: :unknown(:too_many_positions), work: queue.size }
    }

    next += 1
  }

  if is_cut_short {
    proof no_win_is_nearer(game, from, depths, limits.moves + 1, limits.moves)
    return Report { verdict: :unknown(:too_far), work: queue.size }
  }

  prove every route: List<Action> { not wins(game, from, route) } by {
    no_route_wins(game, seen, start, from, route)
  }

  Report { verdict: :unwinnable(queue.size), work: queue.size }
}

// The position after picking up all that lies in the room.
fn gather(game: Game, position: Position) -> Position {
  claim result == Position { ..position, found: result.found }
  claim every id: Id {
    result.found.has(id) == (position.found.has(id) or lies_in(game, id, position.room))
  }

  var found = position.found
  for id, item in game.items {
    if item.room == position.room { found = found.plus(id) }
  }

  Position { ..position, found }
}

fn moves(game: Game, position: Position) -> List<Action> {
  claim every action: Action { result.has(action) == is_move(game, position, action) }

  var found = List<Action>()
  for id, puzzle in game.puzzles {
    invariant every action in found { is_move(game, position, action) }
    invariant every other: Id {
      if is_possible(game, position, :solve(other)) and not _rest.has(other) {
        found.has(:solve(other))
      }
    }

    if puzzle.room == position.room and is_possible(game, position, :solve(id)) {
      found.push(:solve(id))
    }
  }

  found + play.exits(game, position).map(room => Action.go(room))
}

fn moves_to(arrivals: [Arrival?], end: Size) -> List<Action> {
  claim if is_chained(arrivals) and end < arrivals.size {
    count_moves(result) == depth(arrivals[end])
  }

  var path = List<Action>(), at = end
  while arrivals[at] is some(arrival) {
    invariant if is_chained(arrivals) and end < arrivals.size {
      at < arrivals.size and count_moves(path) + depth(arrivals[at]) == depth(arrivals[end])
    }

    path.push(arrival.by)
    at = arrival.from
  }

  path.reversed()
}

// Turns the search's moves into a route that a player could follow. Until they've been through the
// door, if there is one, they only pick up the items of `near`.
fn route_along(
  game: Game,
  near: Game,
  door: (Id, Id)?,
  from: Position,
  path: [Action],
) -> List<Action> {
  claim count_moves(result) == count_moves(path)

  var wanted = Set<Id>()
  for move in path {
    if move is :solve(id) { wanted.extend(game.puzzles[id].needs) }
  }

  var route = List<Action>(), position = from, is_through = false
  for move in path {
    for item in wanted {
      if not is_possible(if is_through { game } else { near }, position, :pick_up(item)) {
        continue
      }

      route.push(:pick_up(item))
      position = after(game, position, :pick_up(item))
    }

    if door is some(ends) and is_crossing(ends, position, move) { is_through = true }
    route.push(move)
    position = after(game, position, move)
  }

  route
}

fn plays_to_a_win(game: Game, from: Position, route: [Action]) -> Bool {
  claim result == wins(game, from, route)

  var position = from
  for action in route {
    if not is_possible(game, position, action) { return false }
    position = after(game, position, action)
  }

  has_won(game, position)
}

// How far the search had to look to find this route.
pub fn count_moves(route: [Action]) -> Int { route.count(action => action is not :pick_up(_)) }

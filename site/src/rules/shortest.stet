// Looks for the way to a win that has the fewest moves, which are walks and puzzles.
//
// Picking something up never costs a player anything. So this search picks up all that it passes,
// and only branches on moves. proofs/shortest.stet shows that it misses no shorter way.
import ./flags { Id }
import ./game { Game }
import ./play { Action, Position, after, has_won, is_possible, lies_in }
import ./routes
import ./search { most_positions }
import ./terms { Terms, what_terms_mean }
import ./winning { Route, wins }

part proofs/shortest

spec fn is_move(game: Game, position: Position, action: Action) -> Bool {
  is_possible(game, position, action) and action is not :pick_up(_)
}

pub spec fn takes_at_least(game: Game, from: Position, moves: Int) -> Bool {
  every route: Route {
    if wins(game, from, route.actions) { moves_in(route.actions) >= moves }
  }
}

pub spec fn moves_in(route: [Action]) -> Int { route.count(action => action is not :pick_up(_)) }

// How the search first came to a position.
data Arrival { from: Size, by: Action, distance: Size }

// It's none if there's no win, or no room to find one. The route has been played through.
pub fn search(game: Game, from: Position) -> List<Action>? {
  claim if result is some(found) {
    wins(game, from, found) and takes_at_least(game, from, count_moves(found))
  }

  start = gather(game, from)
  var queue: List<Position> = [start], seen = Set<Position>(), arrivals: List<Arrival?> = [none]
  var next = 0, has_seen_a_win = false
  seen.add(start)
  spec var depths = SpecMap<Position, Int>().with_entry(start, 0)
  while next < queue.size {
    // The queue goes nearest first, and all that's one move from `queue[..next]` has been seen.
    invariant 0 <= next <= queue.size and seen.has(start) and is_all_queued(game, queue, seen)
    invariant is_in_step(queue, seen, arrivals, depths) and depths.get(start) == 0
    invariant is_chained(arrivals) and is_nearest_first(arrivals, next)
    invariant every i in 0..next { is_expanded(game, depths, queue[i]) }

    position = queue[next]
    distance = arrivals[next]?.distance else 0
    if has_won(game, position) {
      proof nearer_ones_are_done(game, queue, seen, arrivals, depths, next)
      proof no_win_is_nearer(game, from, depths, distance)
      found = with_pick_ups(game, from, moves_to(arrivals, next))
      if not routes.plays_to_a_win(game, Terms {}, from, found) {
        panic("the search found a route that doesn't win")
      }

      proof what_terms_mean(Terms {}, game, from, found)
      return found
    }

    choices = moves(game, position)
    for at, move in choices {
      invariant next < queue.size and queue[next] == position
      invariant seen.has(start) and is_all_queued(game, queue, seen)
      invariant is_in_step(queue, seen, arrivals, depths) and depths.get(start) == 0
      invariant is_chained(arrivals) and is_nearest_first(arrivals, next)
      invariant every i in 0..next { is_expanded(game, depths, queue[i]) }
      invariant depth(arrivals[next]) == distance
      invariant every tried in choices[..at] {
        depths.get(gather(game, after(game, position, tried))) is some(found)
          and found <= distance + 1
      }

      reached = gather(game, after(game, position, move))
      if not seen.add(reached) { continue }
      queue.push(reached)
      spec depths = depths.with_entry(reached, distance + 1)
      arrivals.push(Arrival { from: next, by: move, distance: distance + 1 })
      has_seen_a_win = has_seen_a_win or has_won(game, reached)
    }

    if queue.size > most_positions and not has_seen_a_win { return none }
    next += 1
  }

  none
}

// The position after picking up all that lies in the room.
fn gather(game: Game, position: Position) -> Position {
  claim result == Position { ..position, found: result.found }
  claim every id: Id {
    result.found.has(id) == (position.found.has(id) or lies_in(game, id, position.room))
  }

  var found = position.found
  for id, item in game.items {
    if item.room == position.room { found = found.plus(id) }
  }

  Position { ..position, found }
}

fn moves(game: Game, position: Position) -> List<Action> {
  claim every action: Action { result.has(action) == is_move(game, position, action) }

  var found = List<Action>()
  for id, puzzle in game.puzzles {
    invariant every action in found { is_move(game, position, action) }
    invariant every other: Id {
      if is_possible(game, position, :solve(other)) and not _rest.has(other) {
        found.has(:solve(other))
      }
    }

    if puzzle.room == position.room and is_possible(game, position, :solve(id)) {
      found.push(:solve(id))
    }
  }

  found + play.exits(game, position).map(room => Action.go(room))
}

fn moves_to(arrivals: [Arrival?], end: Size) -> List<Action> {
  claim if is_chained(arrivals) and end < arrivals.size {
    count_moves(result) == depth(arrivals[end])
  }

  var path = List<Action>(), at = end
  while arrivals[at] is some(arrival) {
    invariant if is_chained(arrivals) and end < arrivals.size {
      at < arrivals.size and count_moves(path) + depth(arrivals[at]) == depth(arrivals[end])
    }

    path.push(arrival.by)
    at = arrival.from
  }

  path.reversed()
}

// Turns the search's moves into a route that a player could follow.
fn with_pick_ups(game: Game, from: Position, path: [Action]) -> List<Action> {
  claim count_moves(result) == count_moves(path)

  var wanted = Set<Id>()
  for move in path {
    if move is :solve(id) { wanted.extend(game.puzzles[id].needs) }
  }

  var actions = List<Action>(), position = from
  for move in path {
    for item in wanted {
      if not is_possible(game, position, :pick_up(item)) { continue }
      actions.push(:pick_up(item))
      position = after(game, position, :pick_up(item))
    }

    actions.push(move)
    position = after(game, position, move)
  }

  actions
}

pub fn count_moves(route: [Action]) -> Int { route.count(action => action is not :pick_up(_)) }

// The searches that tell what a win needs. They leave some errands out, or insist on a door.
part of search

// A walk can't be barred.
pub spec fn is_barred(barred: [Action], action: Action) -> Bool {
  action is not :go(_) and barred.has(action)
}

pub spec fn wins_without(game: Game, barred: [Action], from: Position, route: [Action]) -> Bool {
  wins(game, from, route) and every action in route { not is_barred(barred, action) }
}

// Whether the route takes the door from the one room to the other, and then wins. Until it has gone
// through, it can't do any of the errands that are barred.
pub spec fn wins_through(
  game: Game,
  barred: [Action],
  door: (Id, Id),
  from: Position,
  route: [Action],
) -> Bool {
  action = route.first() else return false
  if not is_possible(game, from, action) { return false }
  if is_barred(barred, action) or action == :solve(game.goal) { return false }
  next = after(game, from, action)
  if (from.room, action) == (door.0, Action.go(door.1)) { return wins(game, next, route[1..]) }
  wins_through(game, barred, door, next, route[1..])
}

fn is_crossing(door: (Id, Id), position: Position, action: Action) -> Bool {
  position.room == door.0 and action == :go(door.1)
}

// Looks for a win that does none of the errands that are barred.
pub fn search_without(game: Game, barred: [Action], from: Position, limits: Limits) -> Report {
  claim if result.verdict is :winnable(route) { wins_without(game, barred, from, route) }
  claim if result.verdict is :unwinnable(_) {
    every route: List<Action> { not wins_without(game, barred, from, route) }
  }

  lesser = without(game, barred)
  prove every route: List<Action> {
    wins(lesser, from, route) == wins_without(game, barred, from, route)
  } by {
    same_wins(lesser, game, barred, from, route)
  }

  search(lesser, from, limits)
}

// Looks for a win that takes the door from the room of `from` to `to`. The errands are only barred
// until the player has gone through.
pub fn search_through(
  game: Game,
  barred: [Action],
  from: Position,
  to: Id,
  positions: Size,
) -> Report {
  claim if result.verdict is :winnable(route) {
    wins_through(game, barred, (from.room, to), from, route)
  }

  claim if result.verdict is :unwinnable(_) {
    every route: List<Action> { not wins_through(game, barred, (from.room, to), from, route) }
  }

  claim if result.verdict is :unknown(limit) {
    limit is :too_many_positions and result.work > positions
  }

  near = without(game, barred)
  door = (from.room, to)
  start = (gather(near, from), false)
  var queue: List<(Position, Bool)> = [start], seen = Set<(Position, Bool)>()
  var arrivals: List<Arrival?> = [none], next = 0
  seen.add(start)
  while next < queue.size {
    invariant 0 <= next <= queue.size
      and seen.has(start)
      and is_all_in_line(game, near, queue, seen)
    invariant every i in 0..next { is_tried(game, near, door, seen, queue[i]) }

    (position, is_through) = queue[next]
    if is_through and has_won(game, position) {
      route = route_along(game, near, door, from, moves_to(arrivals, next))
      if not plays_through(game, barred, door, from, route) {
        panic("the route doesn't win through the door")
      }

      return Report { verdict: :winnable(route), work: queue.size }
    }

    distance = arrivals[next]?.distance else 0
    choices = moves(if is_through { game } else { near }, position)
    for at, move in choices {
      invariant next < queue.size and queue[next] == (position, is_through)
      invariant seen.has(start) and is_all_in_line(game, near, queue, seen)
      invariant every i in 0..next { is_tried(game, near, door, seen, queue[i]) }
      invariant every tried in choices[..at] {
        (tried == :solve(game.goal) and not is_through)
          or seen.has(advance(game, near, door, (position, is_through), tried))
      }

      if move == :solve(game.goal) and not is_through { continue }
      reached = advance(game, near, door, (position, is_through), move)
      if not seen.add(reached) { continue }
      queue.push(reached)
      arrivals.push(Arrival { from: next, by: move, distance: distance + 1 })
    }

    if queue.size > positions {
      return Report { verdict: :unknown(:too_many_positions), work: queue.size }
    }

    next += 1
  }

  prove every route: List<Action> { not wins_through(game, barred, door, from, route) } by {
    no_route_wins_through(game, near, barred, door, seen, start, from, route)
  }

  Report { verdict: :unwinnable(queue.size), work: queue.size }
}

// Where a move leaves the player, and whether they've been through the door by then.
fn advance(
  game: Game,
  near: Game,
  door: (Id, Id),
  state: (Position, Bool),
  move: Action,
) -> (Position, Bool) {
  (position, was_through) = state
  is_through = was_through or is_crossing(door, position, move)
  (gather(if is_through { game } else { near }, after(game, position, move)), is_through)
}

fn without(game: Game, barred: [Action]) -> Game {
  claim is_without(result, game, barred)

  var lesser = copy game
  lesser.items.retain((id, _) => not barred.has(:pick_up(id)))
  lesser.puzzles.retain((id, _) => not barred.has(:solve(id)))
  lesser
}

fn plays_through(
  game: Game,
  barred: [Action],
  door: (Id, Id),
  from: Position,
  route: [Action],
) -> Bool {
  claim result == wins_through(game, barred, door, from, route)

  var position = from
  for at, action in route {
    invariant wins_through(game, barred, door, from, route)
      == wins_through(game, barred, door, position, route[at..])

    if not is_possible(game, position, action) or action == :solve(game.goal) { return false }
    if action is not :go(_) and barred.has(action) { return false }
    next = after(game, position, action)
    if is_crossing(door, position, action) { return plays_to_a_win(game, next, route[at + 1..]) }
    position = next
  }

  false
}

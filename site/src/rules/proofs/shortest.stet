// Why the first win that the search comes to is the nearest.
part of shortest

// `rich` is the same as `poor`, except that it may have found more.
spec fn covers(rich: Position, poor: Position) -> Bool {
  rich.room == poor.room and every id: Id {
    rich.spent.has(id) == poor.spent.has(id)
      and rich.solved.has(id) == poor.solved.has(id)
      and (rich.found.has(id) or not poor.found.has(id))
  }
}

spec fn is_gathered(game: Game, position: Position) -> Bool {
  every id: Id {
    if lies_in(game, id, position.room) { position.found.has(id) }
  }
}

// Each position that has been seen is in the queue, and has nothing left lying in its room.
spec fn is_all_queued(game: Game, queue: [Position], seen: Set<Position>) -> Bool {
  every position in seen { queue.has(position) and is_gathered(game, position) }
}

// Having found more never stops a move, and leaves the player no worse off after it.
proof fn richer_can_follow(game: Game, rich: Position, poor: Position, move: Action) {
  require covers(rich, poor) and is_possible(game, poor, move) and move is not :pick_up(_)
  claim is_possible(game, rich, move)
  claim covers(gather(game, after(game, rich, move)), after(game, poor, move))
}

// `depths` has the number of moves by which the search came to each position.

spec fn depth(arrival: Arrival?) -> Int { arrival?.distance else 0 }

spec fn is_in_step(
  queue: [Position],
  seen: Set<Position>,
  arrivals: [Arrival?],
  depths: SpecMap<Position, Int>,
) -> Bool {
  arrivals.size == queue.size
    and seen.size == queue.size
    and (every position: Position { depths.has(position) == seen.has(position) })
    and every i in 0..queue.size { depths.get(queue[i]) == depth(arrivals[i]) }
}

spec fn is_chained(arrivals: [Arrival?]) -> Bool {
  every i in 0..arrivals.size {
    if arrivals[i] is some(arrival) {
      arrival.from < i
        and arrival.by is not :pick_up(_)
        and arrival.distance == depth(arrivals[arrival.from]) + 1
    }
  }
}

spec fn is_nearest_first(arrivals: [Arrival?], next: Int) -> Bool {
  (every j in 0..arrivals.size {
    every i in 0..j { depth(arrivals[i]) <= depth(arrivals[j]) }
  })
    and if 0 <= next < arrivals.size {
      every i in 0..arrivals.size { depth(arrivals[i]) <= depth(arrivals[next]) + 1 }
    }
}

// The position isn't a win, and each move from it has been followed.
spec fn is_expanded(game: Game, depths: SpecMap<Position, Int>, position: Position) -> Bool {
  moves = depths.get(position) else return false
  not has_won(game, position) and every move: Action {
    if is_move(game, position, move) {
      depths.get(gather(game, after(game, position, move))) is some(further)
        and further <= moves + 1
    }
  }
}

spec fn is_expanded_below(game: Game, depths: SpecMap<Position, Int>, level: Int) -> Bool {
  every position, moves in depths {
    is_gathered(game, position) and if moves < level { is_expanded(game, depths, position) }
  }
}

proof fn nearer_ones_are_done(
  game: Game,
  queue: [Position],
  seen: Set<Position>,
  arrivals: [Arrival?],
  depths: SpecMap<Position, Int>,
  next: Int,
) {
  require is_in_step(queue, seen, arrivals, depths) and is_nearest_first(arrivals, next)
  require 0 <= next < queue.size and every i in 0..next { is_expanded(game, depths, queue[i]) }
  require is_all_queued(game, queue, seen)
  claim is_expanded_below(game, depths, depth(arrivals[next]))
}

proof fn no_short_route_wins(
  game: Game,
  depths: SpecMap<Position, Int>,
  rich: Position,
  poor: Position,
  route: [Action],
  level: Int,
) {
  require is_expanded_below(game, depths, level)
  require covers(rich, poor) and depths.has(rich) and depths[rich] + moves_in(route) < level
  claim not wins(game, poor, route)

  action = route.first() else return
  if not is_possible(game, poor, action) { return }
  if action is :pick_up(_) {
    no_short_route_wins(game, depths, rich, after(game, poor, action), route[1..], level)
  } else {
    richer_can_follow(game, rich, poor, action)
    reached = gather(game, after(game, rich, action))
    no_short_route_wins(game, depths, reached, after(game, poor, action), route[1..], level)
  }
}

proof fn no_win_is_nearer(game: Game, from: Position, depths: SpecMap<Position, Int>, level: Int) {
  require is_expanded_below(game, depths, level) and depths.get(gather(game, from)) == 0
  claim takes_at_least(game, from, level)

  prove every route: Route {
    if moves_in(route.actions) < level { not wins(game, from, route.actions) }
  } by {
    no_short_route_wins(game, depths, gather(game, from), from, route.actions, level)
  }
}

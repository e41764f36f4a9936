// Why a search that runs out of places to go has ruled out every way to win.
part of search

// `rich` is the same as `poor`, except that it may have found more.
spec fn covers(rich: Position, poor: Position) -> Bool {
  rich.room == poor.room and every id: Id {
    rich.spent.has(id) == poor.spent.has(id)
      and rich.solved.has(id) == poor.solved.has(id)
      and (rich.found.has(id) or not poor.found.has(id))
  }
}

spec fn is_gathered(game: Game, position: Position) -> Bool {
  every id: Id {
    if lies_in(game, id, position.room) { position.found.has(id) }
  }
}

// Each position that has been seen is in the queue, and has nothing left lying in its room.
spec fn is_all_queued(game: Game, queue: [Position], seen: Set<Position>) -> Bool {
  every position in seen { queue.has(position) and is_gathered(game, position) }
}

// The position isn't a win, and every move from it leads to one that has been seen.
spec fn is_explored(game: Game, seen: Set<Position>, position: Position) -> Bool {
  not has_won(game, position) and every move: Action {
    if is_possible(game, position, move) and move is not :pick_up(_) {
      seen.has(gather(game, after(game, position, move)))
    }
  }
}

// Having found more never stops a move, and leaves the player no worse off after it.
proof fn richer_can_follow(game: Game, rich: Position, poor: Position, move: Action) {
  require covers(rich, poor) and is_possible(game, poor, move) and move is not :pick_up(_)
  claim is_possible(game, rich, move)
  claim covers(gather(game, after(game, rich, move)), after(game, poor, move))
}

// Whatever route a player takes, some position that was seen covers each one on the way.
proof fn no_route_wins(
  game: Game,
  seen: Set<Position>,
  rich: Position,
  poor: Position,
  route: [Action],
) {
  require every position in seen {
    is_gathered(game, position) and is_explored(game, seen, position)
  }

  require seen.has(rich) and covers(rich, poor)
  claim not wins(game, poor, route)

  action = route.first() else return
  if not is_possible(game, poor, action) { return }
  if action is :pick_up(_) {
    no_route_wins(game, seen, rich, after(game, poor, action), route[1..])
  } else {
    richer_can_follow(game, rich, poor, action)
    no_route_wins(
      game,
      seen,
      gather(game, after(game, rich, action)),
      after(game, poor, action),
      route[1..],
    )
  }
}

// The rest shows that the search goes nearest first, and so only stops short at a limit. `depths`
// has the number of moves by which it came to each position.

spec fn depth(arrival: Arrival?) -> Int { arrival?.distance else 0 }

spec fn is_in_step(
  queue: [Position],
  seen: Set<Position>,
  arrivals: [Arrival?],
  depths: SpecMap<Position, Int>,
) -> Bool {
  arrivals.size == queue.size
    and seen.size == queue.size
    and (every position: Position { depths.has(position) == seen.has(position) })
    and every i in 0..queue.size { depths.get(queue[i]) == depth(arrivals[i]) }
}

spec fn is_chained(arrivals: [Arrival?]) -> Bool {
  every i in 0..arrivals.size {
    if arrivals[i] is some(arrival) {
      arrival.from < i
        and arrival.by is not :pick_up(_)
        and arrival.distance == depth(arrivals[arrival.from]) + 1
    }
  }
}

spec fn is_nearest_first(arrivals: [Arrival?], next: Int) -> Bool {
  (every j in 0..arrivals.size {
    every i in 0..j { depth(arrivals[i]) <= depth(arrivals[j]) }
  })
    and if 0 <= next < arrivals.size {
      every i in 0..arrivals.size { depth(arrivals[i]) <= depth(arrivals[next]) + 1 }
    }
}

spec fn is_all_within(
  game: Game,
  from: Position,
  depths: SpecMap<Position, Int>,
  most: Int,
) -> Bool {
  every position, moves in depths {
    0 <= moves <= most and is_gathered(game, position) and is_within(game, from, position, moves)
  }
}

spec fn has_more_beyond(game: Game, from: Position, most: Int) -> Bool {
  any end: Position {
    is_within(game, from, end, most + 1) and not is_within(game, from, end, most)
  }
}

// The position isn't a win, and unless it's at the limit, each move from it has been followed.
spec fn is_expanded(
  game: Game,
  depths: SpecMap<Position, Int>,
  position: Position,
  most: Int,
) -> Bool {
  moves = depths.get(position) else return false
  not has_won(game, position) and every move: Action {
    if moves < most and is_move(game, position, move) {
      depths.get(gather(game, after(game, position, move))) is some(further)
        and further <= moves + 1
    }
  }
}

spec fn is_expanded_below(
  game: Game,
  depths: SpecMap<Position, Int>,
  level: Int,
  most: Int,
) -> Bool {
  every position, moves in depths {
    if moves < level { is_expanded(game, depths, position, most) }
  }
}

proof fn nearer_ones_are_done(
  game: Game,
  queue: [Position],
  seen: Set<Position>,
  arrivals: [Arrival?],
  depths: SpecMap<Position, Int>,
  next: Int,
  most: Int,
) {
  require is_in_step(queue, seen, arrivals, depths) and is_nearest_first(arrivals, next)
  require 0 <= next < queue.size
    and every i in 0..next { is_expanded(game, depths, queue[i], most) }
  require is_all_queued(game, queue, seen)
  claim is_expanded_below(game, depths, depth(arrivals[next]), most)
}

proof fn is_within_more(game: Game, from: Position, end: Position, few: Int, more: Int) {
  require is_within(game, from, end, few) and 0 <= few <= more
  decreases more - few
  claim is_within(game, from, end, more)

  if few < more { is_within_more(game, from, end, few + 1, more) }
}

proof fn all_within_is_seen(
  game: Game,
  from: Position,
  depths: SpecMap<Position, Int>,
  end: Position,
  level: Int,
  most: Int,
) {
  require depths.get(gather(game, from)) == 0 and 0 <= level <= most
  require is_expanded_below(game, depths, level, most)
  decreases level
  claim if is_within(game, from, end, level) { depths.get(end) is some(moves) and moves <= level }

  if level == 0 { return }
  prove every last: Position {
    if is_within(game, from, last, level - 1) { depths.get(last) is some(moves) and moves < level }
  } by {
    all_within_is_seen(game, from, depths, last, level - 1, most)
  }
}

proof fn no_short_route_wins(
  game: Game,
  depths: SpecMap<Position, Int>,
  rich: Position,
  poor: Position,
  route: [Action],
  level: Int,
  most: Int,
) {
  require is_expanded_below(game, depths, level, most) and level <= most + 1
  require every position, _ in depths { is_gathered(game, position) }
  require covers(rich, poor) and depths.has(rich) and depths[rich] + count_moves(route) < level
  claim not wins(game, poor, route)

  action = route.first() else return
  if not is_possible(game, poor, action) { return }
  if action is :pick_up(_) {
    no_short_route_wins(game, depths, rich, after(game, poor, action), route[1..], level, most)
  } else {
    richer_can_follow(game, rich, poor, action)
    reached = gather(game, after(game, rich, action))
    no_short_route_wins(game, depths, reached, after(game, poor, action), route[1..], level, most)
  }
}

proof fn no_win_is_nearer(
  game: Game,
  from: Position,
  depths: SpecMap<Position, Int>,
  level: Int,
  most: Int,
) {
  require is_expanded_below(game, depths, level, most) and level <= most + 1
  require is_all_within(game, from, depths, most) and depths.get(gather(game, from)) == 0
  claim takes_at_least(game, from, level)

  prove every route: List<Action> {
    if count_moves(route) < level { not wins(game, from, route) }
  } by {
    no_short_route_wins(game, depths, gather(game, from), from, route, level, most)
  }
}

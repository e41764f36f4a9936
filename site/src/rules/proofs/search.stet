// Why a search that runs out of places to go has ruled out every way to win.
part of search

// `rich` is the same as `poor`, except that it may have found more.
spec fn covers(rich: Position, poor: Position) -> Bool {
  rich.room == poor.room and every id: Id {
    rich.spent.has(id) == poor.spent.has(id)
      and rich.solved.has(id) == poor.solved.has(id)
      and (rich.found.has(id) or not poor.found.has(id))
  }
}

spec fn is_gathered(game: Game, position: Position) -> Bool {
  every id: Id {
    if lies_in(game, id, position.room) { position.found.has(id) }
  }
}

// Each position that has been seen is in the queue, and has nothing left lying in its room.
spec fn is_all_queued(game: Game, queue: [Position], seen: Set<Position>) -> Bool {
  every position in seen { queue.has(position) and is_gathered(game, position) }
}

// The position isn't a win, and every move from it leads to one that has been seen.
spec fn is_explored(game: Game, seen: Set<Position>, position: Position) -> Bool {
  not has_won(game, position) and every move: Action {
    if is_possible(game, position, move) and move is not :pick_up(_) {
      seen.has(gather(game, after(game, position, move)))
    }
  }
}

// Having found more never stops a move, and leaves the player no worse off after it.
proof fn richer_can_follow(game: Game, rich: Position, poor: Position, move: Action) {
  require covers(rich, poor) and is_possible(game, poor, move) and move is not :pick_up(_)
  claim is_possible(game, rich, move)
  claim covers(gather(game, after(game, rich, move)), after(game, poor, move))
}

// Whatever route a player takes, some position that was seen covers each one on the way.
proof fn no_route_wins(
  game: Game,
  seen: Set<Position>,
  rich: Position,
  poor: Position,
  route: [Action],
) {
  require every position in seen {
    is_gathered(game, position) and is_explored(game, seen, position)
  }

  require seen.has(rich) and covers(rich, poor)
  claim not wins(game, poor, route)

  action = route.first() else return
  if not is_possible(game, poor, action) { return }
  if action is :pick_up(_) {
    no_route_wins(game, seen, rich, after(game, poor, action), route[1..])
  } else {
    richer_can_follow(game, rich, poor, action)
    no_route_wins(
      game,
      seen,
      gather(game, after(game, rich, action)),
      after(game, poor, action),
      route[1..],
    )
  }
}

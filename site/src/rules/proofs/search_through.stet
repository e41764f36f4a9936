// Why the searches that leave errands out, or insist on a door, answer the question that was asked.
part of search

spec fn is_without(lesser: Game, game: Game, barred: [Action]) -> Bool {
  lesser.goal == game.goal and identical(lesser.doors, game.doors) and every id: Id {
    lesser.items.has(id) == (game.items.has(id) and not barred.has(:pick_up(id)))
      and lesser.puzzles.has(id) == (game.puzzles.has(id) and not barred.has(:solve(id)))
      and (if lesser.items.has(id) { identical(lesser.items[id], game.items[id]) })
      and (if lesser.puzzles.has(id) { identical(lesser.puzzles[id], game.puzzles[id]) })
  }
}

proof fn same_action(
  lesser: Game,
  game: Game,
  barred: [Action],
  position: Position,
  action: Action,
) {
  require is_without(lesser, game, barred)
  claim is_possible(lesser, position, action)
    == (is_possible(game, position, action) and not is_barred(barred, action))
  claim if is_possible(lesser, position, action) {
    after(lesser, position, action) == after(game, position, action)
  }
}

proof fn same_wins(lesser: Game, game: Game, barred: [Action], from: Position, route: [Action]) {
  require is_without(lesser, game, barred)
  claim wins(lesser, from, route) == wins_without(game, barred, from, route)

  action = route.first() else return
  same_action(lesser, game, barred, from, action)
  same_wins(lesser, game, barred, after(game, from, action), route[1..])
}

spec fn is_all_in_line(
  game: Game,
  near: Game,
  queue: [(Position, Bool)],
  seen: Set<(Position, Bool)>,
) -> Bool {
  every state in seen {
    queue.has(state) and is_gathered(if state.1 { game } else { near }, state.0)
  }
}

// The state isn't a win beyond the door, and every move from it leads to one that has been seen.
spec fn is_tried(
  game: Game,
  near: Game,
  door: (Id, Id),
  seen: Set<(Position, Bool)>,
  state: (Position, Bool),
) -> Bool {
  (position, is_through) = state
  not (is_through and has_won(game, position)) and every move: Action {
    if is_move(if is_through { game } else { near }, position, move)
        and (is_through or move != :solve(game.goal)) {
      seen.has(advance(game, near, door, state, move))
    }
  }
}

proof fn no_route_wins_through(
  game: Game,
  near: Game,
  barred: [Action],
  door: (Id, Id),
  seen: Set<(Position, Bool)>,
  rich: (Position, Bool),
  poor: Position,
  route: [Action],
) {
  require is_without(near, game, barred) and seen.has(rich) and covers(rich.0, poor)
  require every state in seen {
    is_gathered(if state.1 { game } else { near }, state.0)
      and is_tried(game, near, door, seen, state)
  }

  claim if rich.1 {
    not wins(game, poor, route)
  } else {
    not wins_through(game, barred, door, poor, route)
  }

  action = route.first() else return
  if not is_possible(game, poor, action) { return }
  if not rich.1 and (is_barred(barred, action) or action == :solve(game.goal)) { return }
  same_action(near, game, barred, rich.0, action)
  next = after(game, poor, action)
  if action is :pick_up(_) {
    no_route_wins_through(game, near, barred, door, seen, rich, next, route[1..])
  } else {
    richer_can_follow(game, rich.0, poor, action)
    prove covers(after(game, rich.0, action), next)
    reached = advance(game, near, door, rich, action)
    no_route_wins_through(game, near, barred, door, seen, reached, next, route[1..])
  }
}

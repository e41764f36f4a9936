// Why the suspects always include something that mattered.
part of causes

// `rich` can do whatever `poor` can, or has done it already.
spec fn is_ahead(game: Game, rich: Position, poor: Position) -> Bool {
  rich.room == poor.room and every id: Id {
    (rich.found.has(id) or not poor.found.has(id))
      and (poor.spent.has(id) or not rich.spent.has(id))
      and (rich.solved.has(id) or not poor.solved.has(id))
      and if rich.solved.has(id) and not poor.solved.has(id) and game.puzzles.has(id) {
        every item in game.puzzles[id].gives { rich.found.has(item) }
      }
  }
}

// The route without whatever has been done already.
spec fn what_remains(game: Game, from: Position, route: [Action]) -> [Action] {
  claim result.size <= route.size

  action = route.first() else return []
  if not is_possible(game, from, action) { return what_remains(game, from, route[1..]) }
  [action] + what_remains(game, after(game, from, action), route[1..])
}

proof fn what_remains_wins(game: Game, rich: Position, poor: Position, route: [Action]) {
  require is_ahead(game, rich, poor) and wins(game, poor, route)
  claim wins(game, rich, what_remains(game, rich, route))

  action = route.first() else return
  next = if is_possible(game, rich, action) { after(game, rich, action) } else { rich }
  prove is_ahead(game, next, after(game, poor, action))
  what_remains_wins(game, next, after(game, poor, action), route[1..])
}

proof fn being_ahead_is_no_worse(game: Game, rich: Position, poor: Position) {
  require is_ahead(game, rich, poor)
  claim if can_win(game, poor) { can_win(game, rich) }

  prove every route: Route {
    if wins(game, poor, route.actions) { can_win(game, rich) }
  } by {
    what_remains_wins(game, rich, poor, route.actions)
  }
}

proof fn beyond_the_door(game: Game, door: (Id, Id), from: Position, route: [Action]) {
  require wins_through(game, [], door, from, route) and not has_won(game, from)
  claim can_win(game, with_all_but_the_goal(game, door.1))

  action = route.first() else return
  next = after(game, from, action)
  if from.room == door.0 and action == :go(door.1) {
    // The rest of the route wins from just beyond the door.
    prove wins(game, next, route[1..])
    being_ahead_is_no_worse(game, with_all_but_the_goal(game, door.1), next)
  } else {
    beyond_the_door(game, door, next, route[1..])
  }
}

proof fn having_it_all_is_no_worse(game: Game, from: Position, to: Id) {
  require not has_won(game, from)
  claim if can_win_through(game, [], from, to) { can_win(game, with_all_but_the_goal(game, to)) }

  prove every route: Route {
    if wins_through(game, [], (from.room, to), from, route.actions) {
      can_win(game, with_all_but_the_goal(game, to))
    }
  } by {
    beyond_the_door(game, (from.room, to), from, route.actions)
  }
}

proof fn nothing_beats_having_it_all(game: Game, from: Id, to: Id) {
  claim can_win(game, with_all_but_the_goal(game, to)) or leads_to_no_win(game, from, to)

  prove every anyone: Position {
    if not has_won(game, anyone) and can_win_through(game, [], anyone, to) {
      can_win(game, with_all_but_the_goal(game, to))
    }
  } by {
    having_it_all_is_no_worse(game, anyone, to)
  }
}

// Whether a route that starts in this room has the errand before it first takes the door.
spec fn is_done_before(route: [Action], room: Id, door: (Id, Id), errand: Action) -> Bool {
  action = route.first() else return false
  :go(next) = action else return action == errand or is_done_before(route[1..], room, door, errand)
  (room, next) != door and is_done_before(route[1..], next, door, errand)
}

proof fn other_errands_can_be_barred(
  game: Game,
  barred: [Action],
  door: (Id, Id),
  from: Position,
  route: [Action],
) {
  require wins_through(game, [], door, from, route)
  require every errand in barred { not is_done_before(route, from.room, door, errand) }
  claim wins_through(game, barred, door, from, route)

  action = route.first() else return
  if from.room == door.0 and action == :go(door.1) { return }
  other_errands_can_be_barred(game, barred, door, after(game, from, action), route[1..])
}

spec fn bars_every_errand(game: Game, barred: [Action]) -> Bool {
  (every id, _ in game.items { barred.has(:pick_up(id)) })
    and every id, _ in game.puzzles { barred.has(:solve(id)) }
}

proof fn walking_changes_nothing(
  game: Game,
  barred: [Action],
  door: (Id, Id),
  from: Position,
  route: [Action],
) {
  require bars_every_errand(game, barred) and wins_through(game, barred, door, from, route)
  claim can_win(game, Position { ..from, room: door.1 })

  action = route.first() else return
  if from.room == door.0 and action == :go(door.1) { return }
  walking_changes_nothing(game, barred, door, after(game, from, action), route[1..])
}

proof fn walking_is_no_help(game: Game, barred: [Action], from: Position, to: Id) {
  require not can_win(game, Position { ..from, room: to })
  claim if bars_every_errand(game, barred) { not can_win_through(game, barred, from, to) }

  if not bars_every_errand(game, barred) { return }
  prove every route: Route {
    not wins_through(game, barred, (from.room, to), from, route.actions)
  } by {
    walking_changes_nothing(game, barred, (from.room, to), from, route.actions)
  }
}

proof fn a_win_solves_the_goal(game: Game, from: Position, route: [Action]) {
  require wins(game, from, route) and not has_won(game, from)
  claim route.has(:solve(game.goal))

  action = route.first() else return
  if action != :solve(game.goal) {
    a_win_solves_the_goal(game, after(game, from, action), route[1..])
  }
}

proof fn the_goal_decides(game: Game, from: Position) {
  require can_win(game, from) and not has_won(game, from)
  claim decides_the_game(game, from, :solve(game.goal))

  spec nothing = List<Action>()
  prove every route: Route {
    not wins_without(game, nothing + [Action.solve(game.goal)], from, route.actions)
  } by {
    if wins(game, from, route.actions) { a_win_solves_the_goal(game, from, route.actions) }
  }
}

spec fn bars_every_user(game: Game, barred: [Action], from: Position, item: Id) -> Bool {
  every id, puzzle in game.puzzles {
    if puzzle.needs.has(item) and not from.solved.has(id) { barred.has(:solve(id)) }
  }
}

proof fn an_unused_item_is_no_help(
  game: Game,
  barred: [Action],
  rich: Position,
  poor: Position,
  item: Id,
  route: [Action],
) {
  require bars_every_user(game, barred, rich, item) and wins_without(game, barred, rich, route)
  require poor == Position { ..rich, spent: poor.spent }
  require every id: Id { id == item or poor.spent.has(id) == rich.spent.has(id) }
  claim wins(game, poor, route)

  action = route.first() else return
  prove is_possible(game, poor, action)
  an_unused_item_is_no_help(
    game,
    barred,
    after(game, rich, action),
    after(game, poor, action),
    item,
    route[1..],
  )
}

proof fn an_item_needs_a_user(game: Game, barred: [Action], from: Position, item: Id) {
  require is_lost_without(game, from, item)
  claim if bars_every_user(game, barred, from, item) { not can_win_without(game, barred, from) }

  if not bars_every_user(game, barred, from, item) { return }
  prove every route: Route { not wins_without(game, barred, from, route.actions) } by {
    an_unused_item_is_no_help(game, barred, from, spending_one(from, item), item, route.actions)
  }
}

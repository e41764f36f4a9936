// What a tick means, and why only a move has to be searched: every other remedy leaves each winning
// route as it was.
part of remedies

pub spec fn is_made(remedy: Remedy, game: Game) -> Bool {
  match remedy {
    :hint_at_item(id) => game.items.get(id) is some(item) and item.has_hint
    :hint_at_puzzle(id) => game.puzzles.get(id) is some(puzzle) and puzzle.has_hint
    :show_item(id) => game.items.get(id) is some(item) and item.visibility == :plain
    :clarify(id) => game.puzzles.get(id) is some(puzzle) and puzzle.clue == :obvious
    :move_item(id, room) => game.items.get(id) is some(item) and item.room == room
    :keep_item(id, item) => game.puzzles.get(id) is some(puzzle) and not puzzle.uses_up.has(item)
    :open_both_ways(from, to) => every door in game.doors {
      not (door.joins(from, to) and door.is_one_way)
    }
  }
}

// `easy` has all of `hard`'s ways through, its items in the same rooms, and puzzles that cost no
// more.
pub spec fn is_no_harder(easy: Game, hard: Game) -> Bool {
  easy.start == hard.start
    and easy.goal == hard.goal
    and easy.doors.size == hard.doors.size
    and (every i in 0..hard.doors.size {
      easy.doors[i] == hard.doors[i] or easy.doors[i] == Door { ..hard.doors[i], is_one_way: false }
    })
    and (every id, item in hard.items {
      easy.items.get(id) is some(same) and same.room == item.room
    })
    and (every id, puzzle in hard.puzzles {
      easy.puzzles.get(id) is some(same) and costs_no_more(same, puzzle)
    })
}

spec fn costs_no_more(cheap: Puzzle, dear: Puzzle) -> Bool {
  cheap.room == dear.room
    and identical(cheap.needs, dear.needs)
    and identical(cheap.after, dear.after)
    and identical(cheap.gives, dear.gives)
    and every item in cheap.uses_up { dear.uses_up.has(item) }
}

// `rich` is the same as `poor`, except that it may have spent less.
spec fn has_spent_no_more(rich: Position, poor: Position) -> Bool {
  rich.room == poor.room and every id: Id {
    rich.found.has(id) == poor.found.has(id)
      and rich.solved.has(id) == poor.solved.has(id)
      and (poor.spent.has(id) or not rich.spent.has(id))
  }
}

proof fn route_still_wins(easy: Game, hard: Game, rich: Position, poor: Position, route: [Action]) {
  require is_no_harder(easy, hard) and has_spent_no_more(rich, poor) and wins(hard, poor, route)
  claim wins(easy, rich, route)

  action = route.first() else return
  route_still_wins(easy, hard, after(easy, rich, action), after(hard, poor, action), route[1..])
}

pub proof fn can_still_be_won(easy: Game, hard: Game) {
  require is_no_harder(easy, hard)
  claim if can_be_won(hard) { can_be_won(easy) }

  prove every route: Route {
    if wins(hard, opening(hard), route.actions) { wins(easy, opening(easy), route.actions) }
  } by {
    if wins(hard, opening(hard), route.actions) {
      route_still_wins(easy, hard, opening(easy), opening(hard), route.actions)
    }
  }
}

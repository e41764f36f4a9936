// A full-size game with no way to lose, and versions of it that have one.
import ./flags { Id }
import ./game { Cell, Door, Game, Item, Puzzle, Room }
import ./parts

// Four acts each have a square with three streets of three rooms. A token lies at the end of each
// street, for a task at its start. The square's gate opens once every task has been done.
pub fn plain() -> Game {
  var game = Game { title: "The Pilgrimage", start: 0, goal: 39, rooms: Map(), puzzles: Map() }
  for act in 1..=4 {
    square = add_room(edit game, "Square {act}", act, 0, 1)
    if act > 1 {
      game.doors.push(Door { from: square - 10, to: square, opened_by: game.puzzles.size - 1 })
    }

    var last_tasks = List<Id>()
    for row, letter in ["A", "B", "C"] {
      token = Id(game.items.size)
      for place in 1..=3 {
        room = add_room(edit game, "{act}{letter}{place}", act, place, row)
        game.doors.push(Door { from: if place == 1 { square } else { room - 1 }, to: room })
        task = Id(game.puzzles.size)
        needs: List<Id> = if place == 1 { [token] } else { [] }
        game.puzzles[task] = Puzzle {
          name: "Task {act}{letter}{place}",
          room,
          clue: :obvious,
          uses_up: needs,
          needs,
          after: if place == 1 { [] } else { [task - 1] },
        }
      }

      game.items[token] = Item { name: "token {act}{letter}", room: game.rooms.size - 1 }
      last_tasks.push(game.puzzles.size - 1)
    }

    game.puzzles[game.puzzles.size] = Puzzle {
      name: "Gate {act}",
      room: square,
      clue: :obvious,
      after: last_tasks,
    }
  }

  game.items[parts.item(game, "token 2B")].visibility = :hidden
  game
}

fn add_room(edit game: Game, name: Str, act: Int, column: Int, row: Int) -> Id {
  id = Id(game.rooms.size)
  cell = Cell { column: (act - 1) % 2 * 4 + column, row: (act - 1) / 2 * 3 + row }
  game.rooms[id] = Room { name, cell }
  id
}

// The goal needs the cake, which can be eaten.
pub fn with_cake() -> Game {
  var game = plain()
  cake = add_to_the_goal(edit game, Item { name: "cake", room: game.start })
  game.puzzles[40] = Puzzle {
    name: "Eat the cake",
    room: parts.room(game, "1A2"),
    clue: :obscure,
    needs: [cake],
    uses_up: [cake],
  }

  game
}

// The goal needs the candle, which can be left behind in the second act.
pub fn with_candle() -> Game {
  var game = plain()
  _ = add_to_the_goal(edit game, Item {
    name: "candle",
    room: parts.room(game, "2A3"),
    visibility: :hidden,
  })

  third = parts.room(game, "Square 3")
  for edit door in game.doors {
    if door.to == third { door.is_one_way = true }
  }

  game
}

// The goal needs this many cakes, and each can be eaten from the start.
pub fn with_cakes(count: Int) -> Game {
  var game = plain()
  for i in 1..=count {
    cake = add_to_the_goal(edit game, Item { name: "cake {i}", room: game.start })
    game.puzzles[game.puzzles.size] = Puzzle {
      name: "Eat cake {i}",
      room: i % 10,
      clue: :obscure,
      needs: [cake],
      uses_up: [cake],
    }
  }

  game
}

// Each act has a cake to eat, and a candle to leave behind a one-way door. The goal needs them all.
pub fn with_eight_traps() -> Game {
  var game = plain()
  last = add_room(edit game, "Shrine", 4, 0, 2)
  game.doors.push(Door { from: parts.room(game, "Square 4"), to: last, opened_by: game.goal })
  game.goal = game.puzzles.size
  game.puzzles[game.goal] = Puzzle { name: "Kneel", room: last, clue: :obvious }
  for edit door in game.doors { door.is_one_way = door.opened_by is not none }

  for act in 1..=4 {
    _ = add_to_the_goal(edit game, Item {
      name: "candle {act}",
      room: parts.room(game, "{act}A3"),
      visibility: :tucked_away,
    })

    cake = add_to_the_goal(edit game, Item {
      name: "cake {act}",
      room: parts.room(game, "Square {act}"),
    })

    game.puzzles[game.puzzles.size] = Puzzle {
      name: "Eat cake {act}",
      room: parts.room(game, "{act}B3"),
      clue: :obscure,
      needs: [cake],
      uses_up: [cake],
    }
  }

  game
}

fn add_to_the_goal(edit game: Game, needed: Item) -> Id {
  id = Id(game.items.size)
  game.items[id] = needed
  game.puzzles[game.goal].needs.push(id)
  id
}

// Small games that each have a dead end, for the tests of what's blamed and what's offered.
import ./game { Cell, Door, Game, Item, Puzzle, Room }

// Things are numbered in the order given. Players start in the first room, and the last puzzle
// wins.
pub fn game_of(rooms: [Str], doors: [Door], items: [Item], puzzles: [Puzzle]) -> Game {
  var game = Game {
    title: "Trap",
    start: 0,
    goal: puzzles.size - 1,
    rooms: Map(),
    doors,
    puzzles: Map(),
  }

  for id, name in rooms {
    game.rooms[id] = Room { name, cell: Cell { column: id % 8, row: id / 8 } }
  }

  for id, item in items { game.items[id] = item }
  for id, puzzle in puzzles { game.puzzles[id] = puzzle }

  game
}

// The coin has to be spent before the crossing.
pub fn ferry() -> Game {
  (square, shop, island) = (0, 1, 2)
  (coin, lantern) = (0, 1)
  game_of(
    ["Square", "Shop", "Island"],
    [Door { from: square, to: shop }, Door { from: square, to: island, is_one_way: true }],
    [Item { name: "coin", room: square, visibility: :tucked_away }, Item { name: "lantern" }],
    [
      Puzzle {
        name: "Buy the lantern",
        room: shop,
        needs: [coin],
        uses_up: [coin],
        gives: [lantern],
      },
      Puzzle { name: "Explore the cave", room: island, needs: [lantern] },
    ],
  )
}

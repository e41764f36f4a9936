// Whether two versions of a game differ in anything that affects play.
import ./flags { Id }
import ./game { Cell, Game, Room }

pub fn plays_the_same(one: Game, other: Game) -> Bool {
  bare(one) == bare(other) and precedence(one) == precedence(other)
}

// The game without its words and its map, and with its doors and its puzzles' lists in one order.
// Whatever isn't named here counts as affecting play.
fn bare(take game: Game) -> Game {
  game.title = ""
  for _, edit room in game.rooms {
    room = Room { ..room, name: "", cell: Cell { column: 0, row: 0 }, scenery: :house }
  }

  for edit door in game.doors {
    if not door.is_one_way and door.to < door.from { (door.from, door.to) = (door.to, door.from) }
  }

  game.doors.sort_by(door => (door.from, door.to))
  for _, edit item in game.items { item.name = "" }
  for _, edit puzzle in game.puzzles {
    puzzle.name = ""
    puzzle.needs.sort()
    puzzle.uses_up.sort()
    puzzle.after.sort()
    puzzle.gives.sort()
  }

  game
}

// `==` ignores a Map's order. But that's the order in which a room's items are looked at, and in
// which its puzzles' hints are given.
fn precedence(game: Game) -> List<(List<Id>, List<Id>)> {
  game.rooms.keys()
    .sorted()
    .map(
      room => (
        game.items.filter((_, item) => item.room == room).keys(),
        game.puzzles.filter((_, puzzle) => puzzle.room == room and puzzle.has_hint).keys(),
      )
    )
}

// Finds a game's parts by name, and adds more, so that a test needn't know their ids.
import ./edits
import ./flags { Id }
import ./game { Cell, Game, Item, Puzzle, Room }

pub fn room(game: Game, name: Str) -> Id {
  game.rooms.filter((_, one) => one.name == name).keys()[0]
}

pub fn item(game: Game, name: Str) -> Id {
  game.items.filter((_, one) => one.name == name).keys()[0]
}

pub fn puzzle(game: Game, name: Str) -> Id {
  game.puzzles.filter((_, one) => one.name == name).keys()[0]
}

// Where the door between these rooms is in the game's list.
pub fn door(game: Game, one: Str, other: Str) -> Size {
  game.doors.find_where(found => found.joins(room(game, one), room(game, other)))
    else panic("no door joins them")
}

pub fn add_room(edit game: Game, name: Str) -> Id {
  id = edits.free_id(game.rooms) else panic("the game is full")
  game.rooms[id] = Room { name, cell: Cell { column: id % 8, row: id / 8 } }
  id
}

pub fn add_item(edit game: Game, added: Item) -> Id {
  id = edits.free_id(game.items) else panic("the game is full")
  game.items[id] = added
  id
}

pub fn add_puzzle(edit game: Game, added: Puzzle) -> Id {
  id = edits.free_id(game.puzzles) else panic("the game is full")
  game.puzzles[id] = added
  id
}

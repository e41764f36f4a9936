// The changes to a game that touch more than one of its parts.
import unicode
import ./flags { Id, id_count }
import ./game { Cell, Door, Game, Item, Puzzle, Room }

// Its one puzzle is there because every game needs a goal.
pub fn blank_game() -> Game {
  var game = Game { title: "Untitled game", start: 0, goal: 0, rooms: Map(), puzzles: Map() }
  game.rooms[0] = Room { name: "First room", cell: Cell { column: 1, row: 1 } }
  game.puzzles[0] = Puzzle { name: "Win the game", room: 0 }
  game
}

// It's none if the game has as many as it can hold.
pub fn free_id<T>(things: Map<Id, T>) -> Id? {
  for id in 0..id_count {
    if not things.has(id) { return id }
  }

  none
}

fn free_name(stem: Str, taken: [Text]) -> Text {
  var name: Text = stem, count = 1
  while taken.any(other => unicode.name_key(other) == unicode.name_key(name)) {
    count += 1
    name = "{stem} {count}"
  }

  name
}

pub fn room_at(game: Game, cell: Cell) -> Id? {
  game.rooms.keys().first_where(id => game.rooms[id].cell == cell)
}

// The new room gets a door to a neighbor, and to `beside` if that's one.
pub fn add_room(edit game: Game, id: Id, cell: Cell, beside: Id?) {
  neighbors = game.rooms.filter((_, room) => are_neighbors(room.cell, cell)).keys()
  name = free_name("New room", game.rooms.map((_, room) => room.name))
  game.rooms[id] = Room { name, cell }
  if (neighbors.first_where(other => other == beside) else neighbors.first()) is some(from) {
    game.doors.push(Door { from, to: id })
  }
}

fn are_neighbors(a: Cell, b: Cell) -> Bool {
  (Int(a.column) - b.column).abs() + (Int(a.row) - b.row).abs() == 1
}

pub fn add_item(edit game: Game, id: Id, room: Id?) {
  name = free_name("new item", game.items.map((_, item) => item.name))
  game.items[id] = Item { name, room }
}

pub fn add_puzzle(edit game: Game, id: Id, room: Id) {
  name = free_name("New puzzle", game.puzzles.map((_, puzzle) => puzzle.name))
  game.puzzles[id] = Puzzle { name, room }
}

// A room that's already in the cell changes places with this one.
pub fn move_room(edit game: Game, id: Id, cell: Cell) {
  if room_at(game, cell) is some(other) { game.rooms[other].cell = game.rooms[id].cell }
  game.rooms[id].cell = cell
}

// Whatever was in the room goes to the starting room, so that nothing else is lost with it.
pub fn remove_room(edit game: Game, id: Id) {
  start = game.start
  game.rooms.retain((other, _) => other != id)
  game.doors.retain(door => door.from != id and door.to != id)
  for _, edit item in game.items {
    if item.room == id { item.room = start }
  }

  for _, edit puzzle in game.puzzles {
    if puzzle.room == id { puzzle.room = start }
  }
}

pub fn remove_item(edit game: Game, id: Id) {
  game.items.retain((other, _) => other != id)
  for _, edit puzzle in game.puzzles {
    puzzle.needs.retain(item => item != id)
    puzzle.uses_up.retain(item => item != id)
    puzzle.gives.retain(item => item != id)
  }
}

// Any door that the puzzle opened is left open.
pub fn remove_puzzle(edit game: Game, id: Id) {
  game.puzzles.retain((other, _) => other != id)
  for _, edit puzzle in game.puzzles { puzzle.after.retain(other => other != id) }
  for edit door in game.doors {
    if door.opened_by == id { door.opened_by = none }
  }
}

pub fn set_needs(edit puzzle: Puzzle, items: [Id]) {
  puzzle.needs = items
  puzzle.uses_up.retain(item => items.has(item))
}

pub fn set_uses_up(edit puzzle: Puzzle, item: Id, is_used_up: Bool) {
  puzzle.uses_up =
    puzzle.needs.filter(other => if other == item { is_used_up } else { puzzle.uses_up.has(other) })
}

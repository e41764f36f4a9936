import ./flaws
import ./sample

type Pick = Int where 0 <= it < 14

type Change =
  | add_room(Cell)
  | add_item
  | add_puzzle
  | move_room(Cell)
  | remove_room
  | remove_item
  | remove_puzzle
  | needs_nothing

fn make(edit game: Game, change: Change, id: Id) {
  match change {
    :add_room(cell) if room_at(game, cell) is none =>
      add_room(edit game, free_id(game.rooms) else return, cell, id)
    :add_item => add_item(edit game, free_id(game.items) else return, none)
    :add_puzzle if game.rooms.has(id) =>
      add_puzzle(edit game, free_id(game.puzzles) else return, id)
    :move_room(cell) if game.rooms.has(id) => move_room(edit game, id, cell)
    :remove_room if id != game.start => remove_room(edit game, id)
    :remove_item => remove_item(edit game, id)
    :remove_puzzle if id != game.goal => remove_puzzle(edit game, id)
    :needs_nothing if game.puzzles.has(id) => set_needs(edit game.puzzles[id], [])
    else => {}
  }
}

expect flaws.first_flaw(blank_game()) is none

test "no run of edits leaves a flaw" (changes: List<(Change, Pick)>) {
  var game = sample.last_light()
  for (change, id) in changes {
    make(edit game, change, id)
    expect flaws.first_flaw(game) is none
  }
}

test "a deleted room's contents go to the start, and a deleted puzzle leaves its door open" {
  var game = sample.last_light()
  remove_room(edit game, sample.boathouse)
  expect game.items[sample.oars].room == sample.market
    and game.items[sample.oil].room == sample.cottage
  expect game.puzzles[sample.feed_cat].room == sample.market and game.doors.size == 10

  remove_puzzle(edit game, sample.lure_seal)
  expect game.doors.has(Door { from: sample.beach, to: sample.cave })
}

test "a room that's moved onto another changes places with it" {
  var game = sample.last_light()
  move_room(edit game, sample.market, Cell { column: 0, row: 0 })
  expect room_at(game, Cell { column: 0, row: 0 }) == sample.market
  expect room_at(game, Cell { column: 1, row: 1 }) == sample.chapel
}

test "a new room has a door to its neighbor, and a name of its own" {
  var game = blank_game()
  add_room(edit game, 1, Cell { column: 2, row: 1 }, none)
  add_room(edit game, 2, Cell { column: 5, row: 5 }, 0)
  expect game.doors == [Door { from: 0, to: 1 }]
  expect game.rooms.map((_, room) => room.name) == ["First room", "New room", "New room 2"]
}

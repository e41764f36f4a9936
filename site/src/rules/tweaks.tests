// Each way that two versions can differ in how they play.
import random
import ./edits
import ./flags { Id }
import ./game { Cell, Clue, Door, Game, Visibility }

pub type Tweak =
  | start
  | goal
  | new_room
  | no_door
  | way
  | direction
  | lock
  | no_item
  | item_room
  | visibility
  | item_hint
  | no_puzzle
  | puzzle_room
  | clue
  | needs
  | uses_up
  | after
  | gives
  | puzzle_hint

// The parts that a tweak changes, and the values that it gives them. `door` is a place in the list.
pub data Target { room: Id, item: Id, puzzle: Id, door: Size, visibility: Visibility, clue: Clue }

pub fn Target.drawn(game: Game, edit rng: random.Rng) -> Target {
  Target {
    room: game.rooms.key_at(rng.below(game.rooms.size)),
    item: game.items.key_at(rng.below(game.items.size)),
    puzzle: game.puzzles.key_at(rng.below(game.puzzles.size)),
    door: rng.below(max(game.doors.size, 1)),
    visibility: Visibility.all[rng.below(Visibility.all.size)],
    clue: Clue.all[rng.below(Clue.all.size)],
  }
}

// The game may happen to be like that already.
pub fn Tweak.apply(self, edit game: Game, target: Target) {
  Target { room, item, puzzle, door, visibility, clue } = target
  match self {
    :start => game.start = room
    :goal => game.goal = puzzle
    :new_room => if edits.free_id(game.rooms) is some(id) {
      edits.add_room(edit game, id, Cell { column: 7, row: 7 }, none)
    }
    :no_door => if door < game.doors.size { _ = game.doors.remove(door) }
    :way => if edit game.doors.get(door) is some(one) { one.is_one_way = not one.is_one_way }
    :direction => for edit one in game.doors {
      if one.is_one_way { one = turned(one) }
    }
    :lock => if edit game.doors.get(door) is some(one) { one.opened_by = puzzle }
    :no_item => edits.remove_item(edit game, item)
    :item_room => game.items[item].room = room
    :visibility => game.items[item].visibility = visibility
    :item_hint => game.items[item].has_hint = not game.items[item].has_hint
    :no_puzzle => if puzzle != game.goal { edits.remove_puzzle(edit game, puzzle) }
    :puzzle_room => game.puzzles[puzzle].room = room
    :clue => game.puzzles[puzzle].clue = clue
    :needs => if not game.puzzles[puzzle].needs.has(item) { game.puzzles[puzzle].needs.push(item) }
    :uses_up => _ = game.puzzles[puzzle].uses_up.pop()
    :after => _ = game.puzzles[puzzle].after.pop()
    :gives => if game.puzzles[puzzle].gives.has(item) {
      game.puzzles[puzzle].gives.retain(other => other != item)
    } else {
      game.puzzles[puzzle].gives.push(item)
    }
    :puzzle_hint => game.puzzles[puzzle].has_hint = not game.puzzles[puzzle].has_hint
  }
}

pub fn turned(door: Door) -> Door { Door { ..door, from: door.to, to: door.from } }

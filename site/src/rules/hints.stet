// The makers put a hint on an item or a puzzle, and the game words it for each player as the next
// thing that they can do about it.
import ./flags { Flags, Id }
import ./game { Game }
import ./play { Action, Position, can_return, is_possible }

pub fn has_hint(game: Game, action: Action) -> Bool {
  match action {
    :pick_up(id) => game.items.get(id) is some(item) and item.has_hint
    :solve(id) => game.puzzles.get(id) is some(puzzle) and puzzle.has_hint
    :go(_) => false
  }
}

// What to suggest to a player who's stuck here. That's something hinted in this room, or else the
// first step toward the nearest room that has something hinted for them to do.
pub fn hint_for(game: Game, position: Position) -> Action? {
  claim if result is some(action) { is_possible(game, position, action) }

  // A hint is either one that the makers asked for, or a walk that the player can take back.
  claim if result is some(action) {
    if action is :go(room) { can_return(game, position, room) } else { has_hint(game, action) }
  }

  // Nobody who could do a hinted thing right here is left without a hint, or is sent away.
  claim every action: Action {
    if has_hint(game, action) and is_possible(game, position, action) {
      result is some(given) and has_hint(game, given)
    }
  }

  if hinted_here(game, position) is some(action) { return action }
  nearest = safe_exits(game, position)
    .filter_map(room => distance_to_hint(game, position, room).map(distance => (distance, room)))
    .min()

  (_, room) = try nearest
  :go(room)
}

fn hinted_here(game: Game, position: Position) -> Action? {
  for id, item in game.items {
    if item.has_hint and is_possible(game, position, :pick_up(id)) { return :pick_up(id) }
  }

  for id, puzzle in game.puzzles {
    if puzzle.has_hint and is_possible(game, position, :solve(id)) { return :solve(id) }
  }

  none
}

fn safe_exits(game: Game, position: Position) -> List<Id> {
  play.exits(game, position).filter(room => can_return(game, position, room))
}

// How much further it is to something hinted, for a player who sets off by way of this room.
fn distance_to_hint(game: Game, position: Position, first_room: Id) -> Int? {
  var visited = Flags().plus(position.room).plus(first_room)
  var queue: List<(Id, Int)> = [(first_room, 0)], next = 0
  while next < queue.size {
    (room, distance) = queue[next]
    there = Position { ..position, room }
    if hinted_here(game, there) is not none { return distance }
    for further in safe_exits(game, there) {
      if visited.has(further) { continue }
      visited = visited.plus(further)
      queue.push((further, distance + 1))
    }

    next += 1
  }

  none
}

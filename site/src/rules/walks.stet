// Where a player can get to by walking alone, and what they could do there.
import ./flags { Id }
import ./game { Game }
import ./play { Action, Position, after, is_possible }

// An action, and the room to walk to for it.
pub data Stop { room: Id, action: Action }

pub fn from_to(from: Id, to: Id) -> Stop { Stop { room: from, action: :go(to) } }

pub fn Stop.is_possible(self, game: Game, from: Position) -> Bool {
  is_possible(game, Position { ..from, room: @room }, @action)
}

pub fn Stop.after(self, game: Game, from: Position) -> Position {
  after(game, Position { ..from, room: @room }, @action)
}

// The fewest walks to each room that walking leads to, through one-way doors too.
fn distances(game: Game, from: Position) -> Map<Id, Int> {
  var found = Map<Id, Int>(), queue: List<Id> = [from.room], next = 0
  found[from.room] = 0
  while next < queue.size {
    room = queue[next]
    for further in play.exits(game, Position { ..from, room }) {
      if found.has(further) { continue }
      found[further] = found[room] + 1
      queue.push(further)
    }

    next += 1
  }

  found
}

// On a tie, items come before puzzles, and then they go in the game's order.
pub fn errands_nearest_first(game: Game, from: Position) -> List<Stop> {
  walks = distances(game, from)
  var all = List<Stop>()
  for id, item in game.items {
    if item.room is some(room) { all.push(Stop { room, action: :pick_up(id) }) }
  }

  for id, puzzle in game.puzzles { all.push(Stop { room: puzzle.room, action: :solve(id) }) }

  all
    .filter(stop => walks.has(stop.room) and stop.is_possible(game, from))
    .sorted_by(stop => walks[stop.room])
}

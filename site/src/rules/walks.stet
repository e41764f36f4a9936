// Where a player can get to by walking alone, and what they could do there.
import ./flags { Id }
import ./game { Game }
import ./play { Action, Position, after, is_possible }

// An action, and the room to walk to for it.
pub data Stop { room: Id, action: Action }

pub fn from_to(from: Id, to: Id) -> Stop { Stop { room: from, action: :go(to) } }

pub fn Stop.is_possible(self, game: Game, from: Position) -> Bool {
  is_possible(game, Position { ..from, room: @room }, @action)
}

pub fn Stop.after(self, game: Game, from: Position) -> Position {
  after(game, Position { ..from, room: @room }, @action)
}

// Whether this many walks, and nothing else, lead to the room.
pub spec fn walks_lead_to(game: Game, from: Position, room: Id, walks: Int) -> Bool {
  decreases max(walks, 0)

  if walks <= 0 { return room == from.room }
  any last: Id {
    walks_lead_to(game, from, last, walks - 1)
      and is_possible(game, Position { ..from, room: last }, :go(room))
  }
}

// Whether it's an errand that the player could get to by walking alone, and do.
pub spec fn Stop.is_a_walk_away(self, game: Game, from: Position) -> Bool {
  @action is not :go(_)
    and @is_possible(game, from)
    and any walks: Size { walks_lead_to(game, from, @room, walks) }
}

// How walking first came to a room.
data Arrival { from: Id, walks: Size }

// It stops once it has come to `end`, if that's given.
fn explore(
  game: Game,
  from: Position,
  end: Id?,
  may_take: fn(Position, Action) -> Bool,
) -> Map<Id, Arrival> {
  claim every room, arrival in result { walks_lead_to(game, from, room, arrival.walks) }

  var found = Map<Id, Arrival>(), queue: List<Id> = [from.room], next = 0
  found[from.room] = Arrival { from: from.room, walks: 0 }
  while next < queue.size and queue[next] != end {
    there = Position { ..from, room: queue[next] }
    for room in play.exits(game, there) {
      if found.has(room) or not may_take(there, :go(room)) { continue }
      found[room] = Arrival { from: there.room, walks: found[there.room].walks + 1 }
      queue.push(room)
    }

    next += 1
  }

  found
}

// The fewest walks that lead to the room, through one-way doors too. It's none if none do.
pub fn to(game: Game, from: Position, end: Id) -> List<Action>? {
  arrivals = explore(game, from, end, (_, _) => true)
  var backward = List<Action>(), room = end
  while room != from.room {
    backward.push(:go(room))
    room = (try arrivals.get(room)).from
  }

  backward.reversed()
}

// The errands that the player could do after some walks. On a tie, items come before puzzles, and
// then they go in the game's order.
pub fn errands_nearest_first(
  game: Game,
  from: Position,
  may_take: fn(Position, Action) -> Bool,
) -> List<Stop> {
  claim every stop in result { stop.is_a_walk_away(game, from) }

  arrivals = explore(game, from, none, may_take)
  var all = List<Stop>()
  for id, item in game.items {
    if item.room is some(room) { all.push(Stop { room, action: :pick_up(id) }) }
  }

  for id, puzzle in game.puzzles { all.push(Stop { room: puzzle.room, action: :solve(id) }) }

  all
    .filter(stop => arrivals.has(stop.room) and stop.is_possible(game, from))
    .sorted_by(stop => arrivals[stop.room].walks)
}

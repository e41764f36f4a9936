// What a player may do, and what comes of it. Players, hints and the search all go by these rules.
import ./flags { Flags, Id }
import ./game { Door, Game, Puzzle }

pub type Action = go(room: Id) | pick_up(item: Id) | solve(puzzle: Id)

// Any action but a walk. It stands for its item or its puzzle on the map, too.
pub type Errand = pick_up(item: Id) | solve(puzzle: Id)

pub fn Errand.action(self) -> Action {
  match self {
    :pick_up(item) => :pick_up(item)
    :solve(puzzle) => :solve(puzzle)
  }
}

// The searches deal in actions, since routes have walks too. This is for one that they've named.
pub fn Action.as_errand(self) -> Errand {
  claim result.action() == self

  match self {
    :pick_up(item) => :pick_up(item)
    :solve(puzzle) => :solve(puzzle)
    :go(_) => panic("a walk is no errand")
  }
}

// All that decides what a player can do next. An item is found once, and is held until it's spent.
pub data Position { room: Id, found: Flags, spent: Flags, solved: Flags }

pub fn opening(game: Game) -> Position {
  Position { room: game.start, found: Flags(), spent: Flags(), solved: Flags() }
}

pub fn Position.holds(self, item: Id) -> Bool { @found.has(item) and not @spent.has(item) }

pub fn has_won(game: Game, position: Position) -> Bool { position.solved.has(game.goal) }

pub fn is_open(door: Door, position: Position) -> Bool {
  if door.opened_by is some(puzzle) { position.solved.has(puzzle) } else { true }
}

pub fn lies_in(game: Game, item: Id, room: Id) -> Bool {
  game.items.get(item) is some(found) and found.room == room
}

fn is_ready_for(puzzle: Puzzle, position: Position) -> Bool {
  puzzle.room == position.room
    and puzzle.needs.all(item => position.holds(item))
    and puzzle.after.all(earlier => position.solved.has(earlier))
}

pub fn is_possible(game: Game, position: Position, action: Action) -> Bool {
  match action {
    :go(room) => game.doors.any(door => door.leads(position.room, room) and is_open(door, position))
    :pick_up(item) => lies_in(game, item, position.room) and not position.found.has(item)
    :solve(id) => {
      puzzle = game.puzzles.get(id) else return false
      not position.solved.has(id) and is_ready_for(puzzle, position)
    }
  }
}

// Where an action leaves the player. It's only meaningful for one that's possible.
pub fn after(game: Game, position: Position, action: Action) -> Position {
  // Nothing that has been used up ever comes back, and no puzzle has to be solved twice.
  claim every id: Id {
    if position.spent.has(id) { not result.holds(id) }
  }

  claim every id: Id {
    if position.solved.has(id) { result.solved.has(id) }
  }

  match action {
    :go(room) => Position { ..position, room }
    :pick_up(item) => Position { ..position, found: position.found.plus(item) }
    :solve(id) => {
      puzzle = game.puzzles.get(id) else return position
      Position {
        room: position.room,
        found: position.found.plus_all(puzzle.gives),
        spent: position.spent.plus_all(puzzle.uses_up),
        solved: position.solved.plus(id),
      }
    }
  }
}

// The rooms that are one step away.
pub fn exits(game: Game, position: Position) -> List<Id> {
  claim every room: Id { result.has(room) == is_possible(game, position, :go(room)) }

  var rooms = List<Id>()
  for door in game.doors {
    if not is_open(door, position) { continue }
    if door.leads(position.room, door.to) { rooms.push(door.to) }
    if door.leads(position.room, door.from) { rooms.push(door.from) }
  }

  rooms
}

// Whether someone who walks to this room could walk straight back.
pub fn can_return(game: Game, position: Position, room: Id) -> Bool {
  is_possible(game, Position { ..position, room }, :go(position.room))
}

// How far a player gets without taking a risk. A safe action never costs them anything, so the
// search takes them all at once, and only branches on risks.
import ./flags { Flags, Id }
import ./game { Game }
import ./play { Action, Position }
import ./terms { Terms }
import ./walks { Stop }

// A position, but in any of several rooms that safe walks join. `is_through` says whether the
// player has taken the door that the terms insist on.
pub data Reach { rooms: Flags, found: Flags, spent: Flags, solved: Flags, is_through: Bool }

pub fn Reach.at(self, room: Id) -> Position {
  Position { room, found: @found, spent: @spent, solved: @solved }
}

fn just(position: Position, is_through: Bool) -> Reach {
  Reach {
    rooms: Flags().plus(position.room),
    found: position.found,
    spent: position.spent,
    solved: position.solved,
    is_through,
  }
}

// Where a player gets to from here, by doing all that's safe.
pub fn around(game: Game, terms: Terms, from: Position) -> Reach {
  settle(game, terms, just(from, false))
}

pub fn Reach.is_won(self, game: Game, terms: Terms) -> Bool {
  terms.is_won(game, @is_through, @at(game.start))
}

// The risks that could be taken next.
pub fn Reach.risks(self, game: Game, terms: Terms) -> List<Stop> {
  var found = List<Stop>()
  for id, puzzle in game.puzzles {
    stop = Stop { room: puzzle.room, action: :solve(id) }
    if @can_risk(game, terms, stop) { found.push(stop) }
  }

  for door in game.doors {
    if not door.is_one_way and not terms.is_door_between(door.from, door.to) { continue }
    for stop in [walks.from_to(door.from, door.to), walks.from_to(door.to, door.from)] {
      if @can_risk(game, terms, stop) { found.push(stop) }
    }
  }

  found
}

// Where a player gets to by taking the risk, and then doing all that's safe.
pub fn Reach.beyond(self, game: Game, terms: Terms, risk: Stop) -> Reach {
  if risk.action is :go(room) {
    is_through = @is_through or terms.is_crossing(risk.room, risk.action)
    return settle(game, terms, just(@at(room), is_through))
  }

  settle(game, terms, @after(game, risk))
}

fn Reach.can_do(self, game: Game, terms: Terms, stop: Stop) -> Bool {
  @rooms.has(stop.room)
    and play.is_possible(game, @at(stop.room), stop.action)
    and terms.allows(game, @is_through, stop.action)
}

fn Reach.can_risk(self, game: Game, terms: Terms, stop: Stop) -> Bool {
  @can_do(game, terms, stop) and terms.is_risk(game, @is_through, @at(stop.room), stop.action)
}

// Whether this is something safe that has yet to be done.
fn Reach.is_left(self, game: Game, terms: Terms, stop: Stop) -> Bool {
  not @has_done(stop.action)
    and @can_do(game, terms, stop)
    and not terms.is_risk(game, @is_through, @at(stop.room), stop.action)
}

fn Reach.has_done(self, action: Action) -> Bool {
  match action {
    :go(room) => @rooms.has(room)
    :pick_up(item) => @found.has(item)
    :solve(puzzle) => @solved.has(puzzle)
  }
}

// A walk has to be a safe one, since the rooms behind it stay in reach.
fn Reach.after(self, game: Game, stop: Stop) -> Reach {
  if stop.action is :go(room) { return Reach { ..self, rooms: @rooms.plus(room) } }
  next = play.after(game, @at(stop.room), stop.action)
  Reach { ..self, found: next.found, spent: next.spent, solved: next.solved }
}

fn settle(game: Game, terms: Terms, from: Reach) -> Reach {
  var reach = from
  loop {
    further = sweep(game, terms, reach)
    if further == reach { return reach }
    reach = further
  }
}

// Goes once over the whole game, doing whatever is safe by then.
fn sweep(game: Game, terms: Terms, from: Reach) -> Reach {
  var reach = from
  for door in game.doors {
    reach = reach.doing(game, terms, walks.from_to(door.from, door.to))
    reach = reach.doing(game, terms, walks.from_to(door.to, door.from))
  }

  for id, item in game.items {
    if item.room is some(room) {
      reach = reach.doing(game, terms, Stop { room, action: :pick_up(id) })
    }
  }

  for id, puzzle in game.puzzles {
    reach = reach.doing(game, terms, Stop { room: puzzle.room, action: :solve(id) })
  }

  reach
}

fn Reach.doing(self, game: Game, terms: Terms, stop: Stop) -> Reach {
  if @is_left(game, terms, stop) { @after(game, stop) } else { self }
}

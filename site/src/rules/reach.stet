// How far a player gets without taking a risk. A safe action never costs them anything, so the
// search takes them all at once, and only branches on risks. proofs/reach.stet shows that this
// loses no win, and makes none up.
import ./flags { Flags, Id }
import ./game { Game }
import ./play { Action, Position }
import ./risks
import ./terms { Terms, no_terms_ask_for_any_win, step_back }
import ./walks { Stop }
import ./winning { Route, can_win }

part proofs/reach

// A position, but in any of several rooms that safe walks join. `is_through` says whether the
// player has taken the door that the terms insist on.
pub data Reach { rooms: Flags, found: Flags, spent: Flags, solved: Flags, is_through: Bool }

pub fn Reach.at(self, room: Id) -> Position {
  Position { room, found: @found, spent: @spent, solved: @solved }
}

fn just(position: Position, is_through: Bool) -> Reach {
  Reach {
    rooms: Flags().plus(position.room),
    found: position.found,
    spent: position.spent,
    solved: position.solved,
    is_through,
  }
}

// Where a player gets to from here, by doing all that's safe.
pub fn around(game: Game, terms: Terms, from: Position) -> Reach {
  settle(game, terms, just(from, false))
}

pub fn Reach.is_won(self, game: Game, terms: Terms) -> Bool {
  terms.is_won(game, @is_through, @at(game.start))
}

// The risks that could be taken next.
pub fn Reach.risks(self, game: Game, terms: Terms) -> List<Stop> {
  claim every stop: Stop { result.has(stop) == @can_risk(game, terms, stop) }

  var found = List<Stop>()
  for id, puzzle in game.puzzles {
    invariant every stop: Stop {
      found.has(stop)
        == (@can_risk(game, terms, stop) and stop.action is :solve(other) and not _rest.has(other))
    }

    solving = Stop { room: puzzle.room, action: :solve(id) }
    if @can_risk(game, terms, solving) { found.push(solving) }
  }

  for at, door in game.doors {
    invariant every stop in found { @can_risk(game, terms, stop) }
    invariant every stop: Stop {
      if @can_risk(game, terms, stop) and not found.has(stop) {
        stop.action is :go(to) and every i in 0..at {
          not (game.doors[i].leads(stop.room, to) and play.is_open(game.doors[i], @at(to)))
        }
      }
    }

    if not door.is_one_way and not terms.is_door_between(door.from, door.to) { continue }
    (there, back) = (walks.from_to(door.from, door.to), walks.from_to(door.to, door.from))
    if @can_risk(game, terms, there) { found.push(there) }
    if @can_risk(game, terms, back) { found.push(back) }
  }

  found
}

// Where a player gets to by taking the risk, and then doing all that's safe.
pub fn Reach.beyond(self, game: Game, terms: Terms, risk: Stop) -> Reach {
  settle(game, terms, @taking(game, terms, risk))
}

// Any number of risks, since a route may have more than an Int can count.
pub spec data Count { risks: Int }

// Whether this many risks or fewer win, for a player who does all that's safe between them.
pub spec fn Reach.leads_to_a_win(self, game: Game, terms: Terms, most: Int) -> Bool {
  decreases max(most + 1, 0)

  if most < 0 { return false }
  @is_won(game, terms) or any risk: Stop {
    @can_risk(game, terms, risk)
      and @beyond(game, terms, risk).leads_to_a_win(game, terms, most - 1)
  }
}

// Doing all that's safe loses no win, finds none that wasn't there, and changes nobody's count of
// risks.
pub proof fn only_risks_matter(game: Game, terms: Terms, from: Position, most: Int) {
  claim around(game, terms, from).leads_to_a_win(game, terms, most)
    == terms.wins_within(game, false, from, most)

  no_win_is_lost(game, terms, around(game, terms, from), from, most)
  no_win_is_made_up(game, terms, from, most)
}

// Whatever is safe leaves a game that can be won one that still can.
pub proof fn a_safe_action_never_loses(game: Game, from: Position, action: Action) {
  require play.is_possible(game, from, action) and not risks.is_risk(game, from, action)
  claim if can_win(game, from) { can_win(game, play.after(game, from, action)) }

  spec next = play.after(game, from, action)
  no_terms_ask_for_any_win(game, from)
  prove every route: Route {
    if Terms {}.wins(game, false, from, route.actions) { Terms {}.can_win(game, next) }
  } by {
    a_safe_action_costs_nothing(
      game,
      from,
      action,
      Terms {}.risks_on(game, false, from, route.actions),
    )
  }
}

fn Reach.taking(self, game: Game, terms: Terms, risk: Stop) -> Reach {
  :go(room) = risk.action else return @after(game, risk)
  just(@at(room), @is_through or terms.is_crossing(risk.room, risk.action))
}

fn Reach.can_do(self, game: Game, terms: Terms, stop: Stop) -> Bool {
  @rooms.has(stop.room)
    and play.is_possible(game, @at(stop.room), stop.action)
    and terms.allows(game, @is_through, stop.action)
}

pub fn Reach.can_risk(self, game: Game, terms: Terms, stop: Stop) -> Bool {
  @can_do(game, terms, stop) and terms.is_risk(game, @is_through, @at(stop.room), stop.action)
}

// Whether this is something safe that has yet to be done.
fn Reach.is_left(self, game: Game, terms: Terms, stop: Stop) -> Bool {
  not @has_done(stop.action)
    and @can_do(game, terms, stop)
    and not terms.is_risk(game, @is_through, @at(stop.room), stop.action)
}

fn Reach.has_done(self, action: Action) -> Bool {
  match action {
    :go(room) => @rooms.has(room)
    :pick_up(item) => @found.has(item)
    :solve(puzzle) => @solved.has(puzzle)
  }
}

// A walk has to be a safe one, since the rooms behind it stay in reach.
fn Reach.after(self, game: Game, stop: Stop) -> Reach {
  if stop.action is :go(room) { return Reach { ..self, rooms: @rooms.plus(room) } }
  next = play.after(game, @at(stop.room), stop.action)
  Reach { ..self, found: next.found, spent: next.spent, solved: next.solved }
}

fn settle(game: Game, terms: Terms, from: Reach) -> Reach {
  claim never panics
  claim terminates
  claim is_settled(game, terms, result) and follows_safely(game, terms, result, from)

  var reach = from
  loop {
    // Each sweep but the last adds a room, an item or a puzzle, and does nothing that isn't safe.
    invariant follows_safely(game, terms, reach, from)
    decreases slack(reach)

    further = sweep(game, terms, reach)
    proof safety_carries_over(game, terms, further, reach, from)
    if further == reach { return reach }
    reach = further
  }
}

// Goes once over the whole game, doing whatever is safe by then.
fn sweep(game: Game, terms: Terms, from: Reach) -> Reach {
  claim follows_safely(game, terms, result, from)
  claim slack(result) < slack(from) or (result == from and is_settled(game, terms, from))

  var reach = from
  proof staying_is_safe(game, terms, from)
  for at, door in game.doors {
    invariant follows_safely(game, terms, reach, from)
    invariant slack(reach) < slack(from) or (reach == from and are_walked(game, terms, from, at))

    reach = reach.doing(game, terms, walks.from_to(door.from, door.to))
    reach = reach.doing(game, terms, walks.from_to(door.to, door.from))
  }

  for id, item in game.items {
    invariant follows_safely(game, terms, reach, from)
    invariant slack(reach) < slack(from)
      or (reach == from and are_walked(game, terms, from, game.doors.size) and every stop: Stop {
        if stop.action is :pick_up(other) and from.is_left(game, terms, stop) { _rest.has(other) }
      })

    if item.room is some(room) {
      reach = reach.doing(game, terms, Stop { room, action: :pick_up(id) })
    }
  }

  for id, puzzle in game.puzzles {
    invariant follows_safely(game, terms, reach, from)
    invariant slack(reach) < slack(from)
      or (reach == from and every stop: Stop {
        if from.is_left(game, terms, stop) { stop.action is :solve(other) and _rest.has(other) }
      })

    reach = reach.doing(game, terms, Stop { room: puzzle.room, action: :solve(id) })
  }

  reach
}

fn Reach.doing(self, game: Game, terms: Terms, stop: Stop) -> Reach {
  claim if @is_left(game, terms, stop) { slack(result) < slack(self) } else { result == self }
  claim every origin: Reach {
    if follows_safely(game, terms, self, origin) { follows_safely(game, terms, result, origin) }
  }

  if not @is_left(game, terms, stop) { return self }
  proof a_safe_stop_is_safe(game, terms, self, stop)
  prove every origin: Reach {
    if follows_safely(game, terms, self, origin) {
      follows_safely(game, terms, @after(game, stop), origin)
    }
  } by {
    safety_carries_over(game, terms, @after(game, stop), self, origin)
  }

  @after(game, stop)
}

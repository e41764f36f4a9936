// What "possible", "won" and "a risk" mean, as README.md has it under "The game". Every
// other proof goes by play.stet, and these hold play.stet to those words. They call none of its
// helpers.
import ./flags { Id }
import ./game { Door, Game }
import ./play { Action, Position, after, has_won, is_possible, opening }
import ./risks { is_risk }

spec fn is_carrying(position: Position, item: Id) -> Bool {
  position.found.has(item) and not position.spent.has(item)
}

spec fn is_shut(door: Door, position: Position) -> Bool {
  door.opened_by is some(puzzle) and not position.solved.has(puzzle)
}

pub proof fn players_start_with_nothing(game: Game, id: Id) {
  spec start = opening(game)
  claim start.room == game.start
  claim not start.found.has(id) and not start.spent.has(id) and not start.solved.has(id)
}

pub proof fn a_walk_takes_an_open_door(game: Game, position: Position, room: Id) {
  claim is_possible(game, position, :go(room)) == any door in game.doors {
    not is_shut(door, position)
      and ((door.from == position.room and door.to == room)
        or (door.to == position.room and door.from == room and not door.is_one_way))
  }
}

pub proof fn an_item_is_found_once_where_it_lies(game: Game, position: Position, item: Id) {
  claim is_possible(game, position, :pick_up(item))
    == (game.items.has(item)
      and game.items[item].room == position.room
      and not position.found.has(item))
}

pub proof fn a_puzzle_takes_all_that_it_needs(game: Game, position: Position, id: Id) {
  claim is_possible(game, position, :solve(id))
    == (game.puzzles.has(id)
      and game.puzzles[id].room == position.room
      and not position.solved.has(id)
      and (every item in game.puzzles[id].needs { is_carrying(position, item) })
      and (every earlier in game.puzzles[id].after { position.solved.has(earlier) }))
}

pub proof fn an_action_changes_just_this(game: Game, position: Position, action: Action, id: Id) {
  require is_possible(game, position, action)

  spec next = after(game, position, action)
  spec is_given = action is :solve(puzzle) and game.puzzles[puzzle].gives.has(id)
  spec is_used_up = action is :solve(puzzle) and game.puzzles[puzzle].uses_up.has(id)
  claim next.room == if action is :go(room) { room } else { position.room }
  claim next.found.has(id) == (position.found.has(id) or action == :pick_up(id) or is_given)
  claim next.spent.has(id) == (position.spent.has(id) or is_used_up)
  claim next.solved.has(id) == (position.solved.has(id) or action == :solve(id))
}

pub proof fn just_these_are_risks(game: Game, position: Position, action: Action) {
  require is_possible(game, position, action)
  claim is_risk(game, position, action) == match action {
    :go(_) => not is_possible(game, after(game, position, action), :go(position.room))
    :pick_up(_) => false
    :solve(id) => id != game.goal and any item in game.puzzles[id].uses_up {
      any other, puzzle in game.puzzles {
        other != id and not position.solved.has(other) and puzzle.needs.has(item)
      }
    }
  }
}

// The rest are about whole routes, and say what must never come of those rules.

spec fn is_legal(game: Game, from: Position, route: [Action]) -> Bool {
  action = route.first() else return true
  is_possible(game, from, action) and is_legal(game, after(game, from, action), route[1..])
}

spec fn end_of(game: Game, from: Position, route: [Action]) -> Position {
  action = route.first() else return from
  end_of(game, after(game, from, action), route[1..])
}

// Nobody wins without solving the goal, and nobody who has solved it is denied the win.
pub proof fn only_the_goal_wins(game: Game, from: Position, route: [Action]) {
  require is_legal(game, from, route)
  claim has_won(game, end_of(game, from, route))
    == (from.solved.has(game.goal) or route.has(:solve(game.goal)))
}

pub proof fn no_item_comes_from_nowhere(game: Game, from: Position, route: [Action], item: Id) {
  require is_legal(game, from, route) and end_of(game, from, route).holds(item)
  claim from.found.has(item)
    or route.has(:pick_up(item))
    or any id, puzzle in game.puzzles { route.has(:solve(id)) and puzzle.gives.has(item) }
}

pub proof fn no_item_is_dropped(game: Game, from: Position, route: [Action], item: Id) {
  require is_legal(game, from, route) and from.holds(item)
  claim end_of(game, from, route).holds(item)
    or any id, puzzle in game.puzzles { route.has(:solve(id)) and puzzle.uses_up.has(item) }
}

// That's so even if another puzzle gives the item again.
pub proof fn a_spent_item_solves_nothing(game: Game, from: Position, route: [Action], id: Id) {
  require is_legal(game, from, route) and game.puzzles.has(id)
  require any item in game.puzzles[id].needs { from.spent.has(item) }
  claim not route.has(:solve(id))
}

pub proof fn only_walks_are_repeated(game: Game, from: Position, route: [Action], id: Id) {
  require is_legal(game, from, route)
  claim route.count(action => action == :pick_up(id)) <= if from.found.has(id) { 0 } else { 1 }
  claim route.count(action => action == :solve(id)) <= if from.solved.has(id) { 0 } else { 1 }
}

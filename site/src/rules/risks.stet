// Which actions could lose the game. Every other action is safe.
import ./flags { Id }
import ./game { Game }
import ./play { Action, Position, after, can_return }

// It's only meaningful for an action that's possible.
pub fn is_risk(game: Game, position: Position, action: Action) -> Bool {
  match action {
    :go(room) => not can_return(game, position, room)
    :pick_up(_) => false
    :solve(id) => id != game.goal
      and game.puzzles.get(id) is some(puzzle)
      and puzzle.uses_up.any(item => is_wanted_elsewhere(game, position, item, id))
  }
}

pub fn is_wanted_elsewhere(game: Game, position: Position, item: Id, user: Id) -> Bool {
  game.puzzles.any(
    (id, puzzle) => id != user and puzzle.needs.has(item) and not position.solved.has(id)
  )
}

// Whether each of the route's actions is a risk, at the point where it's done.
pub fn marks_for(game: Game, from: Position, route: [Action]) -> List<Bool> {
  var marks = List<Bool>(), position = from
  for action in route {
    marks.push(is_risk(game, position, action))
    position = after(game, position, action)
  }

  marks
}

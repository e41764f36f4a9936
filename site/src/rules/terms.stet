// What a win has to keep to, in a search that tells what a win needs.
import ./flags { Id }
import ./game { Game }
import ./play { Action, Position }
import ./risks

// None of the errands that are barred may be done. With a `door`, the win has to take it from the
// one room to the other, and they're only barred until it's through.
pub data Terms { barred: List<Action> = [], door: (Id, Id)? = none }

pub fn Terms.allows(self, game: Game, is_through: Bool, action: Action) -> Bool {
  is_through
    or action is :go(_)
    or not (@barred.has(action) or (@door is not none and action == :solve(game.goal)))
}

pub fn Terms.is_crossing(self, room: Id, action: Action) -> Bool {
  @door is some((from, to)) and room == from and action == :go(to)
}

pub fn Terms.is_won(self, game: Game, is_through: Bool, position: Position) -> Bool {
  play.has_won(game, position) and (is_through or @door is none)
}

// The door that a win has to take counts as a risk both ways, until the player is through.
pub fn Terms.is_risk(
  self,
  game: Game,
  is_through: Bool,
  position: Position,
  action: Action,
) -> Bool {
  risks.is_risk(game, position, action)
    or (not is_through and action is :go(to) and @is_door_between(position.room, to))
}

pub fn Terms.is_door_between(self, a: Id, b: Id) -> Bool {
  @door is some(ends) and (ends == (a, b) or ends == (b, a))
}

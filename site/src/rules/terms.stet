// What a win has to keep to, in a search that tells what a win needs.
import ./flags { Id }
import ./game { Game }
import ./play { Action, Position, after, is_possible }
import ./risks
import ./winning { Route, wins, wins_through, wins_without }

part proofs/terms

// None of the errands that are barred may be done. With a `door`, the win has to take it from the
// one room to the other, and they're only barred until it's through.
pub data Terms { barred: List<Action> = [], door: (Id, Id)? = none }

pub fn Terms.allows(self, game: Game, is_through: Bool, action: Action) -> Bool {
  is_through
    or action is :go(_)
    or not (@barred.has(action) or (@door is not none and action == :solve(game.goal)))
}

pub fn Terms.is_crossing(self, room: Id, action: Action) -> Bool {
  @door is some((from, to)) and room == from and action == :go(to)
}

pub fn Terms.is_won(self, game: Game, is_through: Bool, position: Position) -> Bool {
  play.has_won(game, position) and (is_through or @door is none)
}

// The door that a win has to take counts as a risk both ways, until the player is through.
pub fn Terms.is_risk(
  self,
  game: Game,
  is_through: Bool,
  position: Position,
  action: Action,
) -> Bool {
  risks.is_risk(game, position, action)
    or (not is_through and action is :go(to) and @is_door_between(position.room, to))
}

pub fn Terms.is_door_between(self, a: Id, b: Id) -> Bool {
  @door is some(ends) and (ends == (a, b) or ends == (b, a))
}

// Whether a player could follow this route from here on these terms, and would have won by its end.
pub spec fn Terms.wins(
  self,
  game: Game,
  is_through: Bool,
  from: Position,
  route: [Action],
) -> Bool {
  action = route.first() else return @is_won(game, is_through, from)
  is_possible(game, from, action)
    and @allows(game, is_through, action)
    and @wins(
      game,
      is_through or @is_crossing(from.room, action),
      after(game, from, action),
      route[1..],
    )
}

pub spec fn Terms.risks_on(
  self,
  game: Game,
  is_through: Bool,
  from: Position,
  route: [Action],
) -> Int {
  claim result >= 0

  action = route.first() else return 0
  later = @risks_on(
    game,
    is_through or @is_crossing(from.room, action),
    after(game, from, action),
    route[1..],
  )
  if @is_risk(game, is_through, from, action) { later + 1 } else { later }
}

// Whether some win takes no more than this many risks.
pub spec fn Terms.wins_within(
  self,
  game: Game,
  is_through: Bool,
  from: Position,
  most: Int,
) -> Bool {
  any route: Route {
    @wins(game, is_through, from, route.actions)
      and @risks_on(game, is_through, from, route.actions) <= most
  }
}

pub spec fn Terms.can_win(self, game: Game, from: Position) -> Bool {
  any route: Route { @wins(game, false, from, route.actions) }
}

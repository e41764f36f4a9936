// Positions and routes in the sample game, for the tests of the rules.
import ./game { Game }
import ./play { Action, Position }
import ./sample

// From the opening to the jetty, with the boat rigged. The matches are left in the tavern.
pub const to_the_boat: List<Action> = [
  :pick_up(sample.herring), :go(sample.graveyard), :pick_up(sample.coin), :go(sample.chapel),
  :pick_up(sample.rope), :go(sample.graveyard), :go(sample.market), :go(sample.tavern),
  :solve(sample.buy_rum), :go(sample.market), :go(sample.jetty), :solve(sample.bribe_boatman),
  :go(sample.boathouse), :pick_up(sample.oars), :go(sample.jetty), :solve(sample.rig_boat),
]

pub const fetch_matches: List<Action> = [
  :go(sample.market),
  :go(sample.tavern),
  :pick_up(sample.matches),
  :go(sample.market),
  :go(sample.jetty),
]

pub const over_the_island: List<Action> = [
  :go(sample.beach), :solve(sample.lure_seal), :go(sample.cave), :pick_up(sample.iron_key),
  :go(sample.beach), :go(sample.cliff), :solve(sample.unlock_tower), :go(sample.tower),
  :solve(sample.read_logbook), :go(sample.cliff), :go(sample.cottage), :pick_up(sample.oil),
  :solve(sample.open_chest), :go(sample.cliff), :go(sample.tower), :go(sample.lamp_room),
]

pub const to_the_fed_cat: List<Action> = [
  :pick_up(sample.herring),
  :go(sample.graveyard),
  :go(sample.chapel),
  :solve(sample.feed_cat),
]

pub fn position_after(game: Game, route: [Action]) -> Position {
  var position = play.opening(game)
  for action in route {
    if not play.is_possible(game, position, action) { panic("the route isn't legal") }
    position = play.after(game, position, action)
  }

  position
}

import ./fixtures
import ./game { Puzzle }
import ./parts
import ./pilgrimage
import ./referee
import ./sample
import ./traps

fn way_through(game: Game) -> Way {
  :winnable(way) = audit(game) else panic("it can be won")
  expect_win(game, play.opening(game), way.route)
  way
}

fn expect_win(game: Game, from: Position, route: [Action]) {
  expect referee.follow(game, referee.state_of(from), route) is some(end)
    and referee.is_win(game, end)
}

test "the sample's way is its shortest" {
  way = way_through(sample.last_light())
  expect way.is_shortest and shortest.count_moves(way.route) == 27
}

test "the Pilgrimage can be won, by a way that isn't called the shortest" {
  way = way_through(each(pilgrimage.plain(), pilgrimage.with_cake(), pilgrimage.with_candle()))
  expect not way.is_shortest and shortest.count_moves(way.route) == 163
  expect way.route.count(action => action is :solve(_)) == 40
}

test "puzzles that do nothing are left off the way, and so are the cat and the chicken" {
  way = way_through(fixtures.sample_with_idle_puzzles())
  expect not way.is_shortest and not way.route.has(:pick_up(sample.chicken))
  expect way.route.filter_map(action => if action is :solve(id) { some(Int(id)) } else { none })
    == [1, 2, 3, 4, 5, 6, 7, 8]
}

test "the largest game's way has just one puzzle, and the riskiest game is beyond the search" {
  expect way_through(fixtures.largest_game()).route.filter(action => action is not :go(_))
    == [:pick_up(2), :solve(63)]
  expect audit(fixtures.riskiest_game()) == :unknown(:too_many_positions)
}

test "a short way is still found, however many risks are open" {
  var game = fixtures.riskiest_game()
  game.puzzles[game.goal] = Puzzle { name: "Win", room: 2, after: [3, 4, 5] }
  for id in 0..3 {
    game.puzzles[id + 3] = Puzzle { name: "Step {id}", room: id, needs: [id], uses_up: [id] }
  }

  game.puzzles = Map.of(game.puzzles.keys().reversed(), id => (id, game.puzzles[id]))
  expect search.verdict_from(game, play.opening(game), search.any_distance()) is :unknown(_)
  expect way_through(game).is_shortest
}

test "a full-size game that can't be won is said to be so" {
  var game = pilgrimage.with_cake()
  game.items[parts.item(game, "token 4C")].room = none
  expect audit(game) is :unwinnable
}

// Whether something later on the route needs what this errand gives, opens or solves.
fn is_depended_on(game: Game, from: Position, route: [Action], at: Int) -> Bool {
  without = route[..at] + route[at + 1..]
  end = referee.follow(game, referee.state_of(from), without) else return true
  not referee.is_win(game, end)
}

test "a route along the search's risks wins, and has no errand to spare" (seed: Int, pick: u8) {
  for game in [fixtures.random_game(seed), traps.random_trap(seed)] {
    from = fixtures.pick_reachable(game, pick)
    :winnable(risks) = search.verdict_from(game, from, search.any_distance()) else continue
    route = routes.winning_route(game, Terms {}, from, risks)
    expect_win(game, from, route)
    for at, action in route {
      expect action is :go(_) or is_depended_on(game, from, route, at)
    }
  }
}

test "the quick check for a way agrees with the audit, in drawn games" (seed: Int) {
  game = each(fixtures.random_game(seed), traps.random_trap(seed))
  expect has_a_way(game) == (audit(game) is :winnable(_))
}

test "the quick check for a way agrees with the audit where its small search runs out of room" {
  var game = pilgrimage.with_cakes(10)
  for edit door in game.doors { door.is_one_way = door.opened_by is not none }

  expect search.verdict_from(game, play.opening(game), a_quick_look) is :unknown(_)
  expect has_a_way(game) and audit(game) is :winnable(_)
  expect not has_a_way(fixtures.riskiest_game())
}

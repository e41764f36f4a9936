import ./fixtures { fetch_matches, over_the_island, position_after, to_the_boat, to_the_fed_cat }
import ./referee
import ./sample

fn verdict_after(route: [Action], moves: Size = 40) -> Verdict {
  game = sample.last_light()
  search(game, position_after(game, route), Limits { moves }).verdict
}

test "the sample can be won, by a route that leaves the chicken and the cat alone" {
  :winnable(route) = verdict_after([]) else panic("it should be winnable")
  expect count_moves(route) == 27
  expect not route.has(:pick_up(sample.chicken)) and not route.has(:solve(sample.feed_cat))
}

test "feeding the cat is a dead end, and so is sailing without the matches" {
  expect verdict_after(to_the_fed_cat) is :unwinnable(_)
  expect verdict_after(to_the_boat) is :winnable(_)
  expect verdict_after(to_the_boat + [:go(sample.beach)]) is :unwinnable(_)
  expect verdict_after(to_the_boat + fetch_matches + [:go(sample.beach)]) is :winnable(_)
}

test "a search that's cut short says unknown, whether or not there's a win further on" {
  expect verdict_after([], moves: 26) == :unknown(:too_far)
  expect verdict_after([], moves: 27) is :winnable(_)
  expect verdict_after(to_the_fed_cat, moves: 3) == :unknown(:too_far)

  game = sample.last_light()
  cramped = search(game, position_after(game, to_the_fed_cat), Limits { moves: 40, positions: 4 })
  expect cramped.verdict == :unknown(:too_many_positions)
}

test "a game that has been won is winnable with no moves at all" {
  route = to_the_boat + fetch_matches + over_the_island + [:solve(sample.light_lamp)]
  expect verdict_after(route, moves: 0) == :winnable([])
}

test "with room to finish, the search agrees with trying everything" (seed: Int, pick: u8) {
  game = fixtures.random_game(seed)
  positions = fixtures.reachable(game)
  from = positions[Int(pick) % positions.size]
  can_win = referee.can_win(game, referee.state_of(from))
  match search(game, from, Limits { moves: 99 }).verdict {
    :winnable(route) => {
      end = referee.follow(game, referee.state_of(from), route)
      expect can_win and end is some(state) and referee.is_win(game, state)
    }
    :unwinnable(_) => expect not can_win
    :unknown(_) => panic("a game this small can be searched to its end")
  }
}

test "the search finds the shortest win, just when that's within its reach" (seed: Int, reach: u8) {
  game = fixtures.random_game(seed)
  limits = Limits { moves: Int(reach) % 7 }
  fewest = referee.moves_to_win(game, referee.start(game))
  match search(game, play.opening(game), limits).verdict {
    :winnable(route) => expect fewest == count_moves(route) and count_moves(route) <= limits.moves
    :unwinnable(_) => expect fewest is none
    :unknown(_) => expect (fewest else Int.max_value()) > limits.moves
  }
}

test "the search finds the shortest win through 64 rooms, items and puzzles" {
  game = fixtures.random_quest(each(0..3))
  :winnable(route) = search(game, play.opening(game), Limits { moves: 4000 }).verdict
    else panic("a quest can be won")
  expect count_moves(route) == referee.moves_to_win(game, referee.start(game))
  expect referee.follow(game, referee.start(game), route) is some(end) and end.solved.size == 64
}

test "a search stops at about 4,000 positions" {
  game = fixtures.largest_game()
  report = search(game, play.opening(game), Limits { moves: 120 })
  expect report.verdict == :unknown(:too_many_positions) and 4000 < report.work < 4010
}

import ./fixtures { fetch_matches, over_the_island, position_after, to_the_boat, to_the_fed_cat }
import ./flaws
import ./parts
import ./pilgrimage
import ./play { Action }
import ./referee
import ./sample
import ./traps

fn verdict_after(route: [Action], risks: Size = 20) -> Verdict {
  game = sample.last_light()
  verdict_from(game, position_after(game, route), Limits { risks })
}

test "feeding the cat is a dead end, and so is sailing without the matches" {
  expect verdict_after(to_the_fed_cat) is :unwinnable(_)
  expect verdict_after(to_the_boat) is :winnable(_)
  expect verdict_after(to_the_boat + [:go(sample.beach)]) is :unwinnable(_)
  expect verdict_after(to_the_boat + fetch_matches + [:go(sample.beach)]) is :winnable(_)
}

test "a search that's cut short says unknown, whether or not there's a win further on" {
  expect verdict_after([], risks: 1) == :unknown(:too_far)
  expect verdict_after([], risks: 2) is :winnable([_, _])
  expect verdict_after(to_the_fed_cat, risks: 0) == :unknown(:too_far)

  game = sample.last_light()
  expect verdict_from(game, position_after(game, to_the_fed_cat), Limits {
    risks: 20,
    positions: 0,
  }) == :unknown(:too_many_positions)
}

test "a game that has been won is winnable with no risks at all" {
  route = to_the_boat + fetch_matches + over_the_island + [:solve(sample.light_lamp)]
  expect verdict_after(route, risks: 0) == :winnable([])
}

test "safe actions cost no distance and no room" {
  game = pilgrimage.plain()
  expect flaws.first_flaw(game) is none and game.rooms.size == 40
  expect verdict_from(game, play.opening(game), Limits { risks: 0, positions: 0 }) == :winnable([])
}

test "the search finds a win just when one takes no more risks than it looks ahead" (
  seed: Int,
  pick: u8,
) {
  for game in [fixtures.random_game(seed), traps.random_trap(seed)] {
    from = fixtures.pick_reachable(game, pick)
    fewest = referee.risks_to_win(game, referee.state_of(from))
    for risks in [0, 1, 2, 3, 99] {
      match verdict_from(game, from, Limits { risks }) {
        :winnable(taken) => expect fewest == taken.size and taken.size <= risks
        :unwinnable(_) => expect fewest is none
        :unknown(limit) =>
          expect limit is :too_far and risks < 99 and (fewest else Int.max_value()) > risks
      }
    }
  }
}

test "the search finds the fewest risks through 64 rooms, items and puzzles" {
  game = fixtures.random_quest(each(0..3))
  expect verdict_from(game, play.opening(game), any_distance()) is :winnable(taken)
    and taken.size == referee.risks_to_win(game, referee.start(game))
}

// README.md gives these numbers.
test "eleven risks that are open at once can be searched to the end, and twelve can't" {
  set_time_limit(120s)
  open = each(11, 12)
  game = pilgrimage.with_cakes(open + 1)
  cake = parts.item(game, "cake 1")
  lost = position_after(game, [:pick_up(cake), :go(1), :solve(40)])
  expect verdict_from(game, lost, Limits { risks: 20 })
    == if open == 11 { :unwinnable(2048) } else { :unknown(:too_many_positions) }
}

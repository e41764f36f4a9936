import ./fixtures { fetch_matches, over_the_island, position_after, to_the_boat, to_the_fed_cat }
import ./referee
import ./sample

test "the sample is won by lighting the lamp, which takes the matches" {
  game = sample.last_light()
  ready = position_after(game, to_the_boat + fetch_matches + over_the_island)
  expect not has_won(game, ready) and is_possible(game, ready, :solve(sample.light_lamp))
  expect has_won(game, after(game, ready, :solve(sample.light_lamp)))

  empty_handed = position_after(game, to_the_boat + over_the_island)
  expect not is_possible(game, empty_handed, :solve(sample.light_lamp))
}

test "a door is shut until its puzzle is solved, and a one-way door has no way back" {
  game = sample.last_light()
  expect exits(game, position_after(game, [:go(sample.jetty)])) == [sample.market]

  rigged = position_after(game, to_the_boat)
  expect exits(game, rigged) == [sample.market, sample.boathouse, sample.beach]
  expect can_return(game, rigged, sample.market) and not can_return(game, rigged, sample.beach)
  expect exits(game, after(game, rigged, :go(sample.beach))) == [sample.cliff]
}

test "an item is picked up once, in its own room, and is gone when it's used up" {
  game = sample.last_light()
  expect not is_possible(game, opening(game), :pick_up(sample.coin))
  expect not is_possible(game, opening(game), :pick_up(sample.rum))

  back = position_after(game, to_the_fed_cat + [:go(sample.jetty), :go(sample.market)])
  expect not back.holds(sample.herring)
  expect not is_possible(game, back, :pick_up(sample.herring))
}

test "a puzzle is solved once, in its own room, after those that come first" {
  game = sample.last_light()
  in_cottage = Position { ..opening(game), room: sample.cottage }
  expect not is_possible(game, in_cottage, :solve(sample.open_chest))
  expect not is_possible(game, in_cottage, :solve(sample.read_logbook))

  informed = Position { ..in_cottage, solved: Flags().plus(sample.read_logbook) }
  expect is_possible(game, informed, :solve(sample.open_chest))

  opened = after(game, informed, :solve(sample.open_chest))
  expect opened.holds(sample.lens) and not is_possible(game, opened, :solve(sample.open_chest))
}

test "every action from every position comes out as the referee says" (seed: Int) {
  game = fixtures.random_game(seed)
  expect referee.state_of(opening(game)) == referee.start(game)
  for position in fixtures.reachable(game) {
    state = referee.state_of(position)
    expect has_won(game, position) == referee.is_win(game, state)
    for action in referee.all_actions(game) {
      expected = referee.next(game, state, action)
      expect is_possible(game, position, action) == (expected is not none)
      if expected is some(end) {
        expect referee.state_of(after(game, position, action)) == end
      }
    }
  }
}

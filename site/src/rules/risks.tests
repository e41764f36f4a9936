import ./fixtures { position_after, to_the_boat, to_the_fed_cat }
import ./referee
import ./sample
import ./traps

test "luring the seal is only a risk while the cat is unfed, and the goal never is" {
  var game = sample.last_light()
  lure = Action.solve(sample.lure_seal)
  expect is_risk(game, position_after(game, to_the_boat + [:go(sample.beach)]), lure)

  game.puzzles[sample.feed_cat].uses_up = []
  expect is_risk(game, position_after(game, to_the_boat + [:go(sample.beach)]), lure)
  on_the_beach = position_after(game, to_the_fed_cat + [:go(sample.jetty), :go(sample.beach)])
  expect not is_risk(game, on_the_beach, lure)

  game.goal = sample.lure_seal
  expect not is_risk(game, position_after(game, to_the_boat + [:go(sample.beach)]), lure)
}

test "the risks are those that the referee counts, and nothing else loses the game" (
  seed: Int,
  pick: u8,
) {
  for game in [fixtures.random_game(seed), traps.random_trap(seed)] {
    from = fixtures.pick_reachable(game, pick)
    state = referee.state_of(from)
    for action in referee.all_actions(game) {
      reached = referee.next(game, state, action) else continue
      expect is_risk(game, from, action) == referee.is_risk(game, state, action)
      expect is_risk(game, from, action)
        or referee.can_win(game, reached) == referee.can_win(game, state)
    }
  }
}

import ./sample

test "a history knows where the player was after each step" {
  var history = History(Frozen.of(sample.last_light()))
  history.record(:did(:go(sample.tavern)), 1)
  history.record(:overlooked(sample.matches), 2)
  history.record(:did(:pick_up(sample.matches)), 3)
  expect history.position_at(0).room == sample.market
  expect history.position_at(2).room == sample.tavern
  expect not history.position_at(2).holds(sample.matches)
  expect history.position().holds(sample.matches)
}

test "a history has no place for an impossible action, or for a hint that names one" {
  game = sample.last_light()
  start = play.opening(game)
  expect can_happen(game, start, :did(:go(sample.jetty)))
  expect can_happen(game, start, :hinted(:go(sample.jetty)))
  expect not can_happen(game, start, :did(:go(sample.beach)))
  expect not can_happen(game, start, :hinted(:pick_up(sample.coin)))
}

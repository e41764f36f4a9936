import ./sample

test "a history knows where the player was after each step" {
  var history = History(Frozen.of(sample.last_light()))
  history.record(:did(:go(sample.graveyard)), 1)
  history.record(:overlooked(sample.coin), 2)
  history.record(:did(:pick_up(sample.coin)), 3)
  expect history.position_at(0).room == sample.market
  expect history.position_at(2).room == sample.graveyard
  expect not history.position_at(2).holds(sample.coin)
  expect history.position().holds(sample.coin)
}

test "a history has no place for an impossible action, or for a hint that names one" {
  game = sample.last_light()
  start = play.opening(game)
  expect can_happen(game, start, :did(:go(sample.jetty)))
  expect can_happen(game, start, :hinted(:go(sample.jetty)))
  expect not can_happen(game, start, :did(:go(sample.beach)))
  expect not can_happen(game, start, :hinted(:pick_up(sample.coin)))
}

test "a hint's turn only ends with the action that follows it" {
  var history = History(Frozen.of(sample.last_light()))
  history.record(:overlooked(sample.herring), 1)
  history.record(:hinted(:pick_up(sample.herring)), 2)
  history.record(:did(:pick_up(sample.herring)), 2)
  expect List.filled_by(4, count => history.ends_a_turn_at(count)) == [false, true, false, true]
  expect List.filled_by(4, count => history.turn_ended_by(count)) == [0, 1, 1, 2]
}

import ./fixtures
import ./play { Action }
import ./referee
import ./sample

fn played_out(game: Game, temperament: Temperament, seed: Int) -> Player {
  var player = Player(Frozen.of(game), temperament, random.new(seed))
  while player.is_playing() { player.take_turn() }
  player
}

fn actions_of(player: Player) -> List<Action> {
  player.history.steps.filter_map(step => if step.event is :did(action) {
    some(action)
  } else {
    none
  })
}

test "anyone's play comes to an end, and can be replayed" (seed: Int, temperament: Temperament) {
  game = fixtures.random_game(seed)
  player = played_out(game, temperament, seed)
  expect fixtures.position_after(game, actions_of(player)) == player.position()
  expect referee.follow(game, referee.start(game), actions_of(player))
    == referee.state_of(player.position())
  expect player.has_won() != player.has_given_up()
}

test "a player with nothing to do is stuck after 15 turns, and leaves when their patience is gone" {
  var game = sample.last_light()
  game.doors.clear()
  game.items.clear()
  var player = Player(Frozen.of(game), :skimmer, random.new(1))
  for _ in 0..14 { player.take_turn() }
  expect not player.is_stuck()
  player.take_turn()
  expect player.is_stuck()
  for _ in 0..100 { player.take_turn() }
  expect player.has_given_up() and player.turns_played() == player.mind.patience + 1
}

test "players overlook items, miss clues and try combinations" {
  events = thirty_players(sample.last_light(), :tinkerer)
    .flat_map(player => player.history.steps.map(step => step.event))
  expect events.has(:overlooked(sample.iron_key)) and events.has(:missed_clue(sample.feed_cat))
  expect events.has(:tried(sample.chicken, sample.bribe_boatman))
  expect not events.any(event => event is :hinted(_))
}

fn thirty_players(game: Game, temperament: Temperament) -> List<Player> {
  List.filled_by(30, seed => played_out(game, temperament, seed))
}

test "a hint is followed at once, and helps more players to the hidden key" {
  plain = sample.last_light()
  var hinted = sample.last_light()
  hinted.items[sample.iron_key].has_hint = true
  helped = thirty_players(hinted, :skimmer)
  for player in helped {
    for i, step in player.history.steps {
      if step.event is :hinted(action) { expect player.history.steps[i + 1].event == :did(action) }
    }
  }

  found_alone =
    thirty_players(plain, :skimmer).count(player => player.position().found.has(sample.iron_key))
  expect helped.count(player => player.position().found.has(sample.iron_key)) > found_alone
}

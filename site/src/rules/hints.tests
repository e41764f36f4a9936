import ./fixtures { position_after, to_the_boat }
import ./sample

test "a game with no hints gives none" {
  game = sample.last_light()
  expect hint_for(game, play.opening(game)) is none
}

test "a hint leads a player back to the matches a step at a time, and then stops" {
  var game = sample.last_light()
  game.items[sample.matches].has_hint = true
  var position = position_after(game, to_the_boat), given = List<Action>()
  while hint_for(game, position) is some(action) {
    given.push(action)
    position = play.after(game, position, action)
  }

  expect given
    == [:go(sample.market), :go(sample.graveyard), :go(sample.chapel), :pick_up(sample.matches)]
}

test "a hint on a puzzle waits until the player has what it takes" {
  var game = sample.last_light()
  game.puzzles[sample.buy_rum].has_hint = true
  expect hint_for(game, position_after(game, [:go(sample.tavern)])) is none

  with_coin = position_after(game, [:go(sample.graveyard), :pick_up(sample.coin)])
  expect hint_for(game, with_coin) == :go(sample.market)
}

test "of two hints, the nearer is given" {
  var game = sample.last_light()
  game.items[sample.matches].has_hint = true
  game.items[sample.matches].room = sample.tavern
  game.items[sample.rope].has_hint = true
  expect hint_for(game, play.opening(game)) == :go(sample.tavern)
  expect hint_for(game, position_after(game, [:go(sample.graveyard)])) == :go(sample.chapel)
}

test "a hint never sends anyone through a one-way door" {
  var game = sample.last_light()
  game.items[sample.oil].has_hint = true
  expect hint_for(game, position_after(game, to_the_boat)) is none
  expect hint_for(game, position_after(game, to_the_boat + [:go(sample.beach)]))
    == :go(sample.cliff)
}

test "following hints never goes round in a circle" (seed: Int) {
  game = fixtures.random_game(seed)
  var visited: List<Position> = [play.opening(game)], position = play.opening(game)
  while hint_for(game, position) is some(action) {
    position = play.after(game, position, action)
    expect not visited.has(position)
    visited.push(position)
  }
}

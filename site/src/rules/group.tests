import ./fixtures { finished_group }
import ./flaws
import ./recount
import ./referee
import ./remedies { Remedy }
import ./safe_games
import ./sample

test "each standing agrees with trying everything from the player's position" (seed: Int) {
  expect_true_standings(finished_group(fixtures.random_game(seed), 2, seed, risks: 99))
}

test "each standing agrees with trying everything, in a game with 64 of everything" {
  set_time_limit(120s)
  seed = each(0..3)
  game = fixtures.random_quest(seed)
  expect flaws.first_flaw(game) is none
  expect_true_standings(finished_group(game, 4, seed, risks: 200))
}

fn expect_true_standings(group: Group) {
  game = group.game()
  for i, player in group.players {
    end = referee.state_of(player.position())
    (has_won, can_win) = (referee.is_win(game, end), referee.can_win(game, end))
    expected: Standing = if has_won { :won } else if can_win { :stuck } else { :doomed }
    expect group.standing(i) == expected
  }
}

test "at every step, a player is stuck or not by just what they had done by then" (seed: Int) {
  game = if each(true, false) { safe_games.study() } else { fixtures.random_game(seed) }
  group = finished_group(fixtures.made_harder(game, seed), 4, seed)
  for index, player in group.players {
    turns = recount.turns_of(group, player)
    for count in 0..=player.history.steps.size {
      standing = group.standing_at(index, count)
      if standing is not :moving | :stuck { continue }
      played = player.history.steps[..count].count(step => step.event is not :hinted(_))
      expect (standing == :stuck) == (turns[..played].last()?.is_stuck else false)
    }
  }
}

test "a player is unknown until their position has been searched" {
  var group = Group(sample.last_light(), 2, 1, Limits { risks: 20 })
  expect group.standings() == [:unknown, :unknown]
  _ = group.review(1000)
  expect group.is_reviewed() and group.standings() == [:moving, :moving]
}

test "a review in small pieces comes to the same answers as one in a single go" {
  whole = finished_group(sample.last_light(), 6)
  var pieces = Group(sample.last_light(), 6, 1, Limits { risks: 20 })
  while pieces.is_playing() or not pieces.is_reviewed() {
    pieces.play_turn()
    _ = pieces.review(12)
  }

  expect pieces.standings() == whole.standings() and pieces.reviews == whole.reviews
}

test "with no room to look ahead, everyone who has a risk left to take is unknown" {
  var group = finished_group(safe_games.vault(), 12)
  before = group.standings()
  expect before.has(:won) and before.has(:stuck)

  group.set_limits(Limits { risks: 0 })
  _ = group.review(Int.max_value())
  expect group.standings() == before.map(was => if was == :won { was } else { :unknown })
  expect group.reviews.all(review => review.lost_after is none and review.waits.is_empty())
}

test "a review counts each stuck turn once, against what held the player up" {
  var game = sample.last_light()
  game.items[sample.iron_key].has_hint = true
  group = finished_group(game, 12)
  for i, player in group.players {
    if group.standing(i) == :doomed { continue }
    var stuck_turns = 0
    for turn in 1..=player.turns_played() {
      if player.was_stuck_after_turn(turn) { stuck_turns += 1 }
    }

    expect group.reviews[i].waits.values().sum() == stuck_turns
  }

  expect group.reviews.any(review => review.waits.has(:solve(sample.open_chest)))
}

test "two risks ahead, nobody in the sample's first group is ever unknown" {
  group = finished_group(sample.last_light(), 40, seed: 2, risks: 2)
  for index, player in group.players {
    for count in 0..=player.history.steps.size {
      expect group.standing_at(index, count) != :unknown
    }
  }
}

test "each of the sample's remedies takes a risk out of the way" {
  var game = sample.last_light()
  expect look_ahead_needed(game) == 2
  Remedy.keep_item(sample.feed_cat, sample.herring).apply(edit game)
  expect look_ahead_needed(game) == 1
  Remedy.open_both_ways(sample.jetty, sample.beach).apply(edit game)
  expect look_ahead_needed(game) == 0
}

// With any less, a player at the start is unknown.
fn look_ahead_needed(game: Game) -> Int {
  at_the_start = List.filled_by(4, risks => finished_group(game, 1, risks: risks).standing_at(0, 0))
  needed = at_the_start.count(standing => standing == :unknown)
  expect at_the_start[needed..].all(standing => standing == :moving)
  needed
}

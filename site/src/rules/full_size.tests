// What groups find in a full-size game.
import ./findings
import ./fixtures { finished_group }
import ./group { Group, Standing }
import ./parts
import ./pilgrimage
import ./play { Position }
import ./remedies
import ./words

// Every standing that anyone had, at any step.
fn standings_ever(group: Group) -> Set<Standing> {
  var found = Set<Standing>()
  for index, player in group.players {
    for count in 0..=player.history.steps.size { found.add(group.standing_at(index, count)) }
  }

  found
}

// The group has one card. It has just the players who came to such a position, and they're lost
// from that very step.
fn expect_one_card(
  group: Group,
  title: Str,
  detail: Str,
  offers: List<Text>,
  is_lost: fn(Position) -> Bool,
) {
  game = group.game()
  [card] = findings.dead_ends(group) else panic("there should be one card")
  expect words.cause_title(game, card.cause) == title
    and words.cause_detail(game, card.cause) == detail
  expect remedies.for_dead_end(card.cause)
      .filter(one => one.is_offered(game, game))
      .map(one => one.label(game))
    == offers
  expect not standings_ever(group).has(:unknown)
  for index, player in group.players {
    expect card.players.has(index) == is_lost(player.position())
    for count in 0..=player.history.steps.size {
      expect (group.standing_at(index, count) == :doomed)
        == is_lost(player.history.position_at(count))
    }
  }
}

test "nobody is ever unknown or lost in the Pilgrimage, and the hidden token holds them up most" {
  set_time_limit(120s)
  group = finished_group(pilgrimage.plain(), 40, seed: 2, risks: each(0, 20))
  expect standings_ever(group) == Set.of([Standing.won, :moving, :stuck])
  found = findings.bottlenecks(group)
  expect words.errand_title(group.game(), found[0].errand) == "Find the token 2B"
  expect found.sum(one => one.players.size) == group.standings().count(one => one == :stuck)
}

test "just those who eat the cake can no longer win" {
  set_time_limit(120s)
  expect_one_card(
    finished_group(pilgrimage.with_cake(), 40, seed: 2),
    "Eat the cake",
    "It uses up the cake, which “Gate 4” still needs.",
    ["Let them keep the cake"],
    position => position.solved.has(40),
  )
}

test "just those who go through without the candle can no longer win" {
  set_time_limit(120s)
  game = pilgrimage.with_candle()
  (beyond, candle) = (parts.room(game, "Square 3"), parts.item(game, "candle"))
  expect_one_card(
    finished_group(game, 40, seed: 2),
    "Square 2 → Square 3",
    "It’s one way, and they had yet to pick up the candle.",
    ["Move the candle across", "Make it two-way"],
    position => position.room >= beyond and not position.found.has(candle),
  )
}

test "with the door ahead, a player at the start takes a look-ahead of one" {
  for (risks, standing) in [(0, Standing.unknown), (1, Standing.moving)] {
    expect finished_group(pilgrimage.with_candle(), 1, risks: risks).standing_at(0, 0) == standing
  }
}

test "a dead end's cause is told among several other traps" {
  set_time_limit(120s)
  group = finished_group(pilgrimage.with_cakes(6), 12)
  expect not standings_ever(group).has(:unknown) and not findings.dead_ends(group).is_empty()
  for card in findings.dead_ends(group) {
    expect card.cause is :spent(puzzle, item, user) and (puzzle - item, user) == (28, 39)
  }
}

import random
import ./changes
import ./edits
import ./findings
import ./fixtures { finished_group, has_a_win }
import ./parts
import ./pilgrimage
import ./sample

test "with a way back and a herring to keep, nobody can lose the sample" {
  var game = sample.last_light()
  for dead_end in findings.dead_ends(finished_group(game, 40, seed: 2)) {
    remedy = for_dead_end(dead_end.cause).last() else panic("each has a remedy")
    expect not remedy.is_in(game)
    remedy.apply(edit game)
    expect remedy.is_in(game)
  }

  expect not finished_group(game, 40, seed: 2).standings().has(:doomed)
}

test "a remedy doesn't fit something else that has taken its item's id" {
  played = sample.last_light()
  remedy = Remedy.hint_at_item(sample.iron_key)
  var draft = sample.last_light()
  expect remedy.fits(played, draft)
  edits.remove_item(edit draft, sample.iron_key)
  expect not remedy.fits(played, draft)
  edits.add_item(edit draft, sample.iron_key, none)
  expect not remedy.fits(played, draft)
}

fn effects_of(offered: [Remedy]) -> List<Text> {
  offered.flat_map(remedy => {
    var game = sample.last_light()
    remedy.apply(edit game)
    changes.between(sample.last_light(), game)
  })
}

test "each remedy makes just the change that it promises" {
  expect effects_of(for_bottleneck(:pick_up(sample.iron_key)))
    == ["Added a hint for the iron key", "Left the iron key in plain sight"]
  expect effects_of(for_bottleneck(:solve(sample.open_chest)))
    == ["Added a hint for “Open the sea chest”", "Made the clue to “Open the sea chest” obvious"]
  expect effects_of(
    for_dead_end(:no_way_back(sample.jetty, sample.beach, :pick_up(sample.matches)))
  ) == ["Moved the matches to Island Beach", "Made Jetty – Island Beach two-way"]
}

// Every remedy that a finding in this game could come with.
fn all_remedies(game: Game) -> List<Remedy> {
  var found = fixtures.all_errands(game).flat_map(errand => for_bottleneck(errand))
  for item, _ in game.items {
    for puzzle, _ in game.puzzles { found.extend(for_dead_end(:spent(puzzle, item, game.goal))) }
    for door in game.doors {
      found.extend(for_dead_end(:no_way_back(door.from, door.to, :pick_up(item))))
    }
  }

  Set.of(found).keys()
}

test "a move is offered just when it leaves a win, and no other remedy takes one away" (seed: Int) {
  played = fixtures.random_game(seed)
  candidates = all_remedies(played).filter(remedy => not remedy.is_in(played))
  made = random.new(seed).choice(candidates) else return
  draft = made.applied_to(played)
  had_a_win = has_a_win(draft)
  for remedy in candidates {
    leaves_a_win = has_a_win(remedy.applied_to(draft))
    if remedy is :move_item(_, _) and remedy != made {
      expect remedy.is_offered(played, draft) == leaves_a_win
    } else {
      expect remedy.is_offered(played, draft) and (leaves_a_win or not had_a_win)
    }
  }
}

test "a move isn't offered if it's unknown whether the draft could then be won" {
  game = fixtures.riskiest_game()
  expect ways.audit(game) is :unknown(_)
  expect not Remedy.move_item(0, 1).is_offered(game, game)
  expect Remedy.keep_item(0, 3).is_offered(game, game)
}

test "a move is checked in a full-size game" {
  game = pilgrimage.with_candle()
  beyond = parts.room(game, "Square 3")
  expect Remedy.move_item(parts.item(game, "candle"), beyond).is_offered(game, game)
  expect not Remedy.move_item(parts.item(game, "token 2B"), beyond).is_offered(game, game)
}

test "a move that mends an unwinnable draft is offered" {
  played = sample.last_light()
  var draft = sample.last_light()
  draft.items[sample.matches].room = none
  expect ways.audit(draft) is :unwinnable
  expect Remedy.move_item(sample.matches, sample.beach).is_offered(played, draft)
}

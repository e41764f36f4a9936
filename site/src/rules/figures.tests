// Checks the bottlenecks and the figures under Compare on drawn games, against a recount.
import random
import ./findings
import ./fixtures { made_harder }
import ./game { Game }
import ./group { Group }
import ./progress
import ./recount { Recount }
import ./referee
import ./search { Limits }
import ./traps

fn drawn_games(seed: Int) -> List<Game> {
  [made_harder(fixtures.random_game(seed), seed), made_harder(traps.random_trap(seed), seed)]
}

// It may still be playing.
fn group_after(turns: Int, game: Game, seed: Int, risks: Size = 99) -> Group {
  var group = Group(game, 1 + random.new(seed).below(8), seed, Limits { risks })
  for _ in 0..turns { group.play_turn() }
  _ = group.review(Int.max_value())
  group
}

fn expect_true_bottlenecks(group: Group) {
  recount = Recount(group)
  found = findings.bottlenecks(group)
  expect found.map(one => one.turns_lost) == recount.turns_lost().values().sorted().reversed()
  expect Map.of(found, one => (one.errand, one.turns_lost)) == recount.turns_lost()
  for one in found { expect one.players == recount.stuck_on(one.errand) }
}

fn expect_true_progress(group: Group) {
  recount = Recount(group)
  expect group.standings() == recount.standings()
  expect progress.typical_turns_to_win(group) == recount.typical_win()
  for id, puzzle in group.game().puzzles {
    expect progress.count_solved(group, puzzle.name) == recount.solved(id)
  }
}

test "each bottleneck has the turns and the players that a recount gives" (seed: Int) {
  (turns, risks) = (each(25, 300), each(0, 1, 99))
  for game in drawn_games(seed) {
    expect_true_bottlenecks(group_after(turns, game, seed, risks: risks))
  }
}

test "the standings, the puzzles solved and the typical win are as a recount gives" (seed: Int) {
  turns = each(0, 25, 300)
  for game in drawn_games(seed) { expect_true_progress(group_after(turns, game, seed)) }
}

test "the figures of a game with 64 of everything are as a recount gives" {
  set_time_limit(120s)
  seed = each(0..2)
  group =
    fixtures.finished_group(made_harder(fixtures.random_quest(seed), seed), 2, seed, risks: 200)
  expect not findings.bottlenecks(group).is_empty()
  expect_true_bottlenecks(group)
  expect_true_progress(group)
}

test "the drawn games do hold players up, at items and at puzzles" {
  held_up_by = List
    .filled_by(40, seed => drawn_games(seed))
    .flat_map(games => games.flat_map(game => findings.bottlenecks(group_after(300, game, 0))))
    .map(found => found.errand)
  expect held_up_by.count(errand => errand is :pick_up(_)) >= 5
  expect held_up_by.count(errand => errand is :solve(_)) >= 5
}

test "each puzzle is one milestone, and those on the way are a shortest win's" (seed: Int) {
  for game in drawn_games(seed) {
    milestones = progress.course(game).milestones
    expect milestones.map(one => one.name).sorted()
      == game.puzzles.map((_, one) => one.name).sorted()

    way = milestones.filter(one => one.is_on_the_way).map(one => one.name)
    expect way.last() == game.puzzles[game.goal].name

    // The puzzles on the way are enough for a shortest win, when each has to follow the one before.
    var in_order = copy game
    ids = way.flat_map(name => game.puzzles.filter((_, one) => one.name == name).keys())
    for at in 1..ids.size { in_order.puzzles[ids[at]].after.push(ids[at - 1]) }
    in_order.puzzles.retain((id, _) => ids.has(id))
    expect referee.moves_to_win(in_order, referee.start(game))
      == referee.moves_to_win(game, referee.start(game))
  }
}

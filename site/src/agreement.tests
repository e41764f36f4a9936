// A test runs as native code, and the page that it opens runs as JavaScript. These play the same
// drawn games in both, and compare what the page shows with what the test has worked out.
import test_tabs { BrowserTab, css, wait }
import ./pages { audit, expect_crowd, open_saved }
import ./rules/findings
import ./rules/fixtures { made_harder }
import ./rules/flags { id_count }
import ./rules/game { Game, Puzzle }
import ./rules/group { Group, Standing }
import ./rules/names
import ./rules/plans { GroupSize }
import ./rules/progress
import ./rules/recount { Recount }
import ./rules/referee
import ./rules/remedies
import ./rules/traps
import ./rules/words
import ./rules/search { Limits }

with test_tabs

// The page has a second group too, which never moves, so that the first is hurried to its end.
fn play_in_both(game: Game, size: GroupSize, risks: Size = 20) -> (BrowserTab, Group) {
  both = fixtures.plans_for([(game, size), (game, 1)])
  var group = both[0].start(Limits { risks })
  while group.is_playing() { group.play_turn() }
  _ = group.review(Int.max_value())

  tab = open_saved(both)
  tab.set_frame_rate(1)
  tab.type("Look ahead", "{risks}")
  wait(1m)
  tab.click("Watch group 1")
  (tab, group)
}

fn expect_agreement(game: Game, size: GroupSize, risks: Size = 20) {
  (tab, group) = play_in_both(game, size, risks: risks)
  expect_crowd(tab, group)
  expect_dead_ends(tab, group)
  expect_bottlenecks(tab, group)
  expect_badges(tab, group)
  expect_diary(tab, group)
  expect_audit(tab, game)
}

fn expect_dead_ends(tab: BrowserTab, group: Group) {
  game = group.game()
  ends = findings.dead_ends(group)
  expect tab.texts(css(".dead-ends article :is(h3, strong, p, footer button)")) == ends.flat_map(
    end => [
      words.cause_title(game, end.cause),
      end.players.size.with_noun("player", "players"),
      words.cause_detail(game, end.cause),
    ].list()
      + remedies.for_dead_end(end.cause)
        .filter(remedy => remedy.is_offered(game, game))
        .map(remedy => remedy.label(game))
  )
}

fn expect_bottlenecks(tab: BrowserTab, group: Group) {
  (game, recount) = (group.game(), Recount(group))
  all = findings.bottlenecks(group).map(found => found.errand)
  worst = all[..min(all.size, 3)]
  expect tab.texts(css(".bottlenecks h3")) == worst.map(errand => words.errand_title(game, errand))
  expect tab.texts(css(".bottlenecks strong"))
    == worst.map(errand => recount.turns_lost()[errand].with_noun("turn", "turns") + " lost")
  expect tab.texts(css(".bottlenecks article p")) == worst.map(errand => {
    stuck = recount.stuck_on(errand).size
    words.difficulty(game, errand) + if stuck > 0 { " {stuck} stuck on it." } else { "" }
  })
}

fn total_of(tab: BrowserTab, badges: Str) -> Int {
  tab.texts(css(badges)).sum(text => text.to_int() else panic("a badge is a number"))
}

// However the map lists a room's things, it counts each player who lost at a puzzle or a door, or
// is stuck, just once.
fn expect_badges(tab: BrowserTab, group: Group) {
  blamed = findings.dead_ends(group).filter(end => end.cause is not :from_the_start | :untraced(_))
  expect total_of(tab, ".map .trouble.is-doomed") == blamed.sum(end => end.players.size)
  expect total_of(tab, ".map .trouble.is-stuck") == group.standings().count(one => one == :stuck)
}

// It's that of the player who did the most.
fn expect_diary(tab: BrowserTab, group: Group) {
  index = group.players.find_where(player => player.turns_played() == group.turn())
    else panic("someone has")
  tab.press_in(css(`.walker[aria-label^="` + names.of_player(index) + `,"]`), "enter")
  expect tab.texts(css(".diary span")).reversed()
    == group.players[index].history.steps.map(step => words.event(group.game(), step.event))
}

fn percent(count: Int, size: Int) -> Text { "{(100.0 * F64(count) / F64(size)).round()}%" }

fn expect_comparison(tab: BrowserTab, group: Group) {
  (game, recount, size) = (group.game(), Recount(group), group.players.size)
  tab.click("Compare")
  expect tab.texts(css(".figures tr:has(.of) > :nth-child(-n + 2)"))
    == progress.course(game).milestones.flat_map(milestone => {
      solved = recount.solved(game.puzzles.filter((_, one) => one.name == milestone.name).keys()[0])
      aside = if milestone.is_on_the_way { "" } else { " (off the shortest way)" }
      ["{milestone.name}{aside}", "{percent(solved, size)}{solved} of {size}"].list()
    })

  shown: List<Standing> = [:won, :stuck, :doomed, :unknown]
  expect tab.texts(css("article.series-0 dd"))
    == shown.map(standing => percent(group.standings().count(one => one == standing), size))
  typical: List<Text> = if recount.typical_win() is some(turns) {
    ["A typical win took {turns.with_noun("turn", "turns")}."]
  } else {
    []
  }

  expect tab.texts(css("article.series-0 p")) == typical
}

fn expect_audit(tab: BrowserTab, game: Game) {
  tab.click("Design")
  expect audit(tab) == match referee.moves_to_win(game, referee.start(game)) {
    some(moves) => "It can be won, in {moves.with_noun("move", "moves")} at best."
    none => "It can’t be won: no sequence of actions reaches the goal."
  }
}

fn trap(seed: Int) -> Game { made_harder(traps.random_trap(seed), seed) }

// Between them, these spend an item, leave one behind, leave a puzzle undone and can't be won.
test "the page agrees with native code on drawn traps" {
  set_time_limit(180s)
  expect_agreement(trap(each(0, 1, 2, 3, 4, 8, 9, 17, 21, 23, 28, 33)), 7)
}

// Idle puzzles come first in every room, and push the others down its list, or off it.
fn cluttered(game: Game, count: Int) -> Game {
  var busy = Game { ..game, puzzles: Map() }
  spare = List.filled_by(id_count, id => id).filter(id => not game.puzzles.has(id))
  for i, room in game.rooms.keys().flat_map(room => List.filled(count, room)) {
    busy.puzzles[spare[i]] = Puzzle { name: "Idle {i}", room, after: [game.goal] }
  }

  for id, puzzle in game.puzzles { busy.puzzles[id] = puzzle }
  busy
}

test "the map's badges add up, however busy its rooms are" {
  set_time_limit(180s)
  game = cluttered(trap(each(3, 8, 14, 17)), each(1, 3))
  (tab, group) = play_in_both(game, 12)
  expect total_of(tab, ".map .trouble") > 0
  expect_badges(tab, group)
}

test "the page agrees with native code on a tangled game, however far it looks" {
  set_time_limit(120s)
  expect_agreement(made_harder(fixtures.random_game(15), 15), 7, risks: each(0, 20))
}

test "the page agrees with native code on a game with 64 of everything" {
  set_time_limit(180s)
  expect_agreement(fixtures.random_quest(0), 3, risks: 40)
}

test "Compare has the figures that a recount gives" {
  set_time_limit(120s)
  (seed, size, risks) = each((1, 7, 20), (9, 11, 20), (3, 8, 0))
  (tab, group) = play_in_both(trap(seed), size, risks: risks)
  expect_comparison(tab, group)
}

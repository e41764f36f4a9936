import ./chart { Chart }
import ./fixtures { fetch_matches, position_after, to_the_boat }
import ./game { Game, Item, Puzzle }
import ./parts
import ./pilgrimage
import ./play { Action }
import ./recount
import ./referee
import ./sample
import ./search { Limits }
import ./traps
import ./words

fn holdup_at(game: Game, from: Position, positions: Size = search.most_positions) -> Holdup {
  var chart = Chart(Frozen.of(game), Limits { risks: 0, positions })
  while chart.holdup(from) is none { _ = chart.look_for_holdup(from) }

  chart.holdup(from) else panic("it has been found")
}

fn title_after(game: Game, route: [Action]) -> Text {
  :errand(errand) = holdup_at(game, position_after(game, route)) else return "Untold"
  words.errand_title(game, errand)
}

test "on the jetty, a player is held up by the matches, and then by the seal beyond the door" {
  game = sample.last_light()
  expect title_after(game, to_the_boat) == "Find the matches"
  expect title_after(game, to_the_boat + fetch_matches) == "Lure the seal"
}

test "in the Pilgrimage, a player is held up by the nearest errand that's needed" {
  game = pilgrimage.plain()
  street = ["1C1", "1C2", "1C3"].map(name => Action.go(parts.room(game, name)))
  fetch = street + [:pick_up(parts.item(game, "token 1C")), street[1], street[0], :go(game.start)]
  expect title_after(game, []) == "Find the token 1A"
  expect title_after(game, [:go(parts.room(game, "1B1"))]) == "Find the token 1B"
  expect title_after(game, fetch) == "Task 1C1"
}

// README.md gives these numbers.
test "a holdup can be told with eleven risks open at once, but not with twelve" {
  set_time_limit(120s)
  (count, title) = each((11, "Find the token 1A"), (12, "Untold"))
  game = pilgrimage.with_cakes(count)
  expect title_after(game, game.puzzles[game.goal].needs.map(cake => Action.pick_up(cake))) == title
}

test "the lever only shortens the way, so it holds nobody up" {
  expect title_after(traps.lever(), []) == "Find the key"
  expect title_after(traps.lever(), [:pick_up(0)]) == "Open the shrine"
}

test "where a crank or a bucket would do, one of them is named" {
  (camp, ford, lever, shrine, bail) = (0, 3, 0, 1, 2)
  var game = traps.lever()
  game.items[0] = Item { name: "crank", room: camp }
  game.items[1] = Item { name: "bucket", room: camp }
  game.puzzles[lever].needs = [0]
  game.puzzles[shrine].needs = []
  game.puzzles[bail] = Puzzle { name: "Bail the ford", room: ford, needs: [1] }
  game.doors[3].opened_by = bail
  expect title_after(game, []) is "Find the crank" | "Find the bucket"
}

test "of holdups that are equally near, items come first, and then Design's order" {
  var game = fixtures.game_of(["Hall"], [], [], [Puzzle { name: "Win", room: 0 }])
  game.puzzles[9] = Puzzle { name: "Listed first", room: 0 }
  game.puzzles[2] = Puzzle { name: "Listed second", room: 0 }
  game.items[7] = Item { name: "first", room: 0 }
  game.items[3] = Item { name: "second", room: 0 }
  game.puzzles[0].needs = [3, 7]
  game.puzzles[0].after = [2, 9]
  expect title_after(game, []) == "Find the first"
  expect title_after(game, [:pick_up(7)]) == "Find the second"
  expect title_after(game, [:pick_up(7), :pick_up(3)]) == "Listed first"
}

test "each holdup is one that trying everything allows, and with less room it may be untold" (
  seed: Int,
  pick: u8,
  room: u8,
) {
  for game in [traps.random_trap(seed), fixtures.random_game(seed)] {
    from = fixtures.pick_reachable(game, pick)
    state = referee.state_of(from)
    if referee.is_win(game, state) or not referee.can_win(game, state) { continue }
    expect holdup_at(game, from) is :errand(errand)
      and recount.may_hold_up(game, state, errand.action())
    if holdup_at(game, from, positions: Int(room) % 4) is :errand(errand) {
      expect recount.may_hold_up(game, state, errand.action())
    }
  }
}

import random
import test_tabs { BrowserTab, css, wait }
import ../pages { is_inside, open_group, play_through, tally }
import ../rules/fixtures
import ../rules/game { Cell, Door, Game, Puzzle }
import ../rules/traps

with test_tabs

test "those who lose at a puzzle that a busy room doesn't list are counted on its last line" {
  set_time_limit(120s)
  tab = play_through(traps.kitchen())
  expect tab.texts(css(".dead-ends :is(h3, strong)")) == ["Eat the bread", "33 players"]
  expect tab.texts(css(".more .is-doomed")) == ["33"] and tab.count(css(".is-stuck.trouble")) == 0
  expect tab.texts(css(".room li"))
    == ["Stir the pot", "Wind the clock", "and 4 more 33", "Feed the swan"]
}

test "a busy room's last line gives each errand's own counts, to the pointer and to the keyboard" {
  set_time_limit(120s)
  tab = play_through(traps.kitchen())
  expect tab.count(css(".unlisted")) == 0
  if each(true, false) {
    tab.hover(css(".more .trouble"))
  } else {
    for _ in 0..40 {
      if not tab.is_focused(css(".summary")) { tab.press("tab") }
    }
  }

  wait(1s)
  expect tab.texts(css(".unlisted li")) == ["Eat the bread 33", "spoon", "bread", "key"]
  expect tab.attribute(css(".unlisted .trouble"), "aria-label") == "33 lost the game here"
  expect tab.count(css("[role=tooltip]")) == 0
}

test "a busy room's last line counts those who are stuck on an unlisted item, turn by turn" {
  set_time_limit(120s)
  var game = traps.kitchen()
  game.puzzles.retain((_, puzzle) => puzzle.name != "Eat the bread")
  tab = open_group(game, 40)
  var turns_with_some_stuck = 0
  for _ in 0..30 {
    tab.click("Play one turn")
    stuck = tab.texts(css(".bottlenecks article p"))
      .filter_map(
        text => text.strip_prefix("Well hidden, in Kitchen. ")?.strip_suffix(" stuck on it.")
      )
      .map(count => Text(count))
    expect tab.texts(css(".more .is-stuck")) == stuck and tab.count(css(".trouble.is-doomed")) == 0
    expect tab.texts(css(".more"))[0].starts_with("and 3 more")
    if not stuck.is_empty() { turns_with_some_stuck += 1 }
  }

  expect turns_with_some_stuck > 0
}

test "a busy room's last line adds up the trouble of several errands" {
  set_time_limit(120s)
  var game = traps.kitchen()
  game.puzzles[4] = Puzzle { ..game.puzzles[2], name: "Toast the bread" }
  tab = play_through(game)
  expect tab.texts(css(".dead-ends :is(h3, strong)"))
    == ["Toast the bread", "27 players", "Eat the bread", "12 players"]
  tab.hover(css(".summary"))
  wait(1s)
  expect tab.texts(css(".summary, .unlisted li"))
    == ["and 5 more 39", "Eat the bread 12", "Toast the bread 27", "spoon", "bread", "key"]
}

// Players start in the first of these cells, and win in the second. A one-way door leads from one
// of those two into each of the rest, which are pits.
fn pits(cells: [(Int, Int)]) -> Game {
  names = List.filled_by(cells.size, id => "Room {id}")
  doors = List.filled_by(cells.size - 2, i => Door { from: i % 2, to: i + 2, is_one_way: true })
  var game = fixtures.game_of(
    names.map(name => name[..]),
    doors + [Door { from: 0, to: 1 }],
    [],
    [Puzzle { name: "Win", room: 1, clue: :obscure }],
  )

  for id, (column, row) in cells { game.rooms[id].cell = Cell { column, row } }
  game
}

// The sum of the doors' skulls that are wholly on the map, and that no other is drawn over.
fn skulls_in_sight(tab: BrowserTab) -> Int {
  ground = tab.bounding_box(css(".map"))
  counts = tab.texts(css(".at-door"))
  boxes = List.filled_by(counts.size, i => tab.bounding_box(css(":nth-child({i + 1} of .at-door)")))
  var total = 0
  for i, a in boxes {
    is_on_the_map = ground.x <= a.x
      and a.x + a.width <= ground.x + ground.width
      and ground.y <= a.y
      and a.y + a.height <= ground.y + ground.height
    is_covered = boxes[i + 1..].any(
      b => a.x < b.x + b.width
        and b.x < a.x + a.width
        and a.y < b.y + b.height
        and b.y < a.y + a.height
    )
    if is_on_the_map and not is_covered { total += counts[i].to_int() else panic("it's a number") }
  }

  total
}

fn expect_skulls_in_sight(game: Game) {
  tab = play_through(game)
  expect tab.count(css(".dead-ends article")) > 0
  expect "{skulls_in_sight(tab)}" == tally(tab)[3]
}

test "the skulls of doors that cross, or that run along the map's edge, can all be seen" {
  set_time_limit(120s)
  expect_skulls_in_sight(pits([(0, 0), (1, 0), (1, 1), (0, 1), (3, 0), (3, 2), (0, 2)]))
}

test "every door's skull can be seen, wherever the rooms are" {
  set_time_limit(120s)
  var cells = List.filled_by(16, i => (i % 4, i / 4))
  random.new(each(0..4)).shuffle(edit cells)
  expect_skulls_in_sight(pits(cells[..12]))
}

test "a door's sign on the map's edge shows whole, here and under Design" {
  set_time_limit(120s)
  far = each(3, 7)
  var game = pits([(0, 0), (far, far), (far, 0), (0, far), (0, 2), (far, 1)])
  for edit door in game.doors { door.opened_by = game.goal }

  tab = open_group(game, 1)
  tab.resize(1440, 900)
  for screen in ["Map", "Design"] {
    tab.click(screen)
    for i in 1..=game.doors.size {
      expect is_inside(tab, ":nth-child({i} of .door-sign)", ".map")
    }
  }
}

import random
import ./edits
import ./fixtures
import ./flags { Id }
import ./game { Cell, Clue, Door, Game, Scenery, Visibility }
import ./sample
import ./search { Limits }

fn judge(a: Size, m: GroupSize, b: Size, n: GroupSize) -> Difference {
  between_versions(Share { won: a, size: m }, Share { won: b, size: n })
}

expect judge(5, 40, 12, 40) == :could_be_luck and judge(5, 40, 13, 40) == :more_won
expect judge(72, 100, 10, 20) == :could_be_luck and judge(74, 100, 10, 20) == :fewer_won
expect judge(0, 40, 0, 40) == :could_be_luck and judge(100, 100, 20, 20) == :could_be_luck
expect judge(0, 100, 100, 100) == :more_won

// It's the shares that count, and not the numbers who won.
expect judge(30, 100, 15, 20) == :more_won

// These differ by 0.24, and twice the root of 0.4 × 0.6 × 0.06 is just that.
expect judge(4, 20, 44, 100) == :could_be_luck and judge(4, 20, 45, 100) == :more_won

// The rule as it's worded. A gap that's within rounding of the limit is equal to it.
fn by_the_words(a: F64, m: F64, b: F64, n: F64) -> Difference {
  p = (a + b) / (m + n)
  limit = 2.0 * (p * (1.0 - p) * (1.0 / m + 1.0 / n)).sqrt()
  if (a / m - b / n).abs() <= limit + 1e-12 { return :could_be_luck }
  if b / n > a / m { :more_won } else { :fewer_won }
}

fn expect_the_worded_rule(m: GroupSize, n: GroupSize) {
  for a in 0..=m {
    for b in 0..=n {
      expect judge(a, m, b, n) == by_the_words(F64(a), F64(m), F64(b), F64(n))
    }
  }
}

test "every pair of results in the sizes on offer is judged as the rule is worded" {
  expect_the_worded_rule(each(20, 40, 100), each(20, 40, 100))
}

test "so is every pair in any other sizes" (m: GroupSize, n: GroupSize) {
  expect_the_worded_rule(m, n)
}

// What's said of a finished group on each of these games.
fn difference_between(earlier: Game, later: Game) -> Difference {
  first = plans.next([], earlier, 2)
  var both = runs.start_all([first, plans.next([first], later, 2)], Limits { risks: 0 })
  for edit run in both {
    while run.group.is_playing() { run.play_turn() }
  }

  compare(both[0], both[1])?.difference else panic("both have finished")
}

// Each way that README.md lets two versions differ without affecting play.
type Look = title | names | scenery | cells | door_order | door_ends | lists

fn restyled(game: Game, looks: Set<Look>, edit rng: random.Rng) -> Game {
  var other = copy game
  for look in looks {
    match look {
      :title => other.title = "Another title"
      :names => {
        for id, edit room in other.rooms { room.name = "Place {id}" }
        for id, edit item in other.items { item.name = "thing {id}" }
        for id, edit puzzle in other.puzzles { puzzle.name = "Task {id}" }
      }
      :scenery => for _, edit room in other.rooms { room.scenery = Scenery.all[rng.below(12)] }
      :cells => for id in game.rooms.keys() {
        edits.move_room(edit other, id, Cell { column: rng.below(8), row: rng.below(8) })
      }
      :door_order => rng.shuffle(edit other.doors)
      :door_ends => for edit door in other.doors {
        if not door.is_one_way and rng.chance(0.5) { door = turned(door) }
      }
      :lists => for _, edit puzzle in other.puzzles {
        rng.shuffle(edit puzzle.needs)
        rng.shuffle(edit puzzle.uses_up)
        rng.shuffle(edit puzzle.after)
        rng.shuffle(edit puzzle.gives)
      }
    }
  }

  other
}

fn turned(door: Door) -> Door { Door { ..door, from: door.to, to: door.from } }

test "versions that differ only in looks never go by the counts" (seed: Int, looks: Set<Look>) {
  var rng = random.new(seed)
  game = fixtures.random_game(seed)
  other = restyled(game, looks, edit rng)
  expect difference_between(game, other) == if other == game { :same_version } else { :same_play }
}

// Each other way that they can differ.
type Tweak =
  | start
  | goal
  | new_room
  | no_door
  | way
  | direction
  | lock
  | no_item
  | item_room
  | visibility
  | item_hint
  | no_puzzle
  | puzzle_room
  | clue
  | needs
  | uses_up
  | after
  | gives
  | puzzle_hint

// The game may happen to be like that already.
fn tweak(edit game: Game, what: Tweak, edit rng: random.Rng) {
  room = game.rooms.key_at(rng.below(4))
  item = game.items.key_at(rng.below(4))
  puzzle = game.puzzles.key_at(rng.below(4))
  match what {
    :start => game.start = room
    :goal => game.goal = puzzle
    :new_room => if edits.free_id(game.rooms) is some(id) {
      edits.add_room(edit game, id, Cell { column: 7, row: 7 }, none)
    }
    :no_door => _ = game.doors.pop()
    :way => if edit game.doors.last() is some(door) { door.is_one_way = not door.is_one_way }
    :direction => for edit door in game.doors {
      if door.is_one_way { door = turned(door) }
    }
    :lock => if edit game.doors.last() is some(door) { door.opened_by = puzzle }
    :no_item => edits.remove_item(edit game, item)
    :item_room => game.items[item].room = room
    :visibility => game.items[item].visibility = Visibility.all[rng.below(3)]
    :item_hint => game.items[item].has_hint = not game.items[item].has_hint
    :no_puzzle => if puzzle != game.goal { edits.remove_puzzle(edit game, puzzle) }
    :puzzle_room => game.puzzles[puzzle].room = room
    :clue => game.puzzles[puzzle].clue = Clue.all[rng.below(3)]
    :needs => if not game.puzzles[puzzle].needs.has(item) { game.puzzles[puzzle].needs.push(item) }
    :uses_up => _ = game.puzzles[puzzle].uses_up.pop()
    :after => _ = game.puzzles[puzzle].after.pop()
    :gives => _ = game.puzzles[puzzle].gives.pop()
    :puzzle_hint => game.puzzles[puzzle].has_hint = not game.puzzles[puzzle].has_hint
  }
}

test "any other difference does, whatever looks come with it" (seed: Int, looks: Set<Look>) {
  var rng = random.new(seed)
  game = fixtures.random_game(seed)
  for what in Tweak.all {
    var tweaked = copy game
    tweak(edit tweaked, what, edit rng)
    if tweaked == game { continue }
    other = restyled(tweaked, looks, edit rng)
    difference = if rng.chance(0.5) {
      difference_between(game, other)
    } else {
      difference_between(other, game)
    }

    expect difference is :could_be_luck | :more_won | :fewer_won
  }
}

// As when it's deleted and entered again.
fn listed_last<T: Copy>(edit things: Map<Id, T>, id: Id) {
  thing = copy things[id]
  things.retain((other, _) => other != id)
  things[id] = thing
}

test "the order of Design's lists only counts among a room's items, or its hinted puzzles" {
  var game = sample.last_light()
  game.puzzles[sample.bribe_boatman].has_hint = true
  var other = Game { ..game, title: "Another title" }
  listed_last(edit other.rooms, sample.market)
  listed_last(edit other.items, sample.coin)
  listed_last(edit other.items, sample.rum)
  listed_last(edit other.puzzles, sample.bribe_boatman)
  expect difference_between(game, other) == :same_play

  if each(true, false) {
    listed_last(edit other.items, sample.herring)
  } else {
    game.puzzles[sample.rig_boat].has_hint = true
    other.puzzles[sample.rig_boat].has_hint = true
  }

  expect difference_between(game, other) == :could_be_luck
}

import ./edits
import ./fixtures
import ./sample

fn changes_from(change: fn(edit Game)) -> List<Text> {
  var game = sample.last_light()
  change(edit game)
  between(sample.last_light(), game)
}

test "each small change is told in a line" {
  expect changes_from(_ => {}).is_empty()
  expect changes_from(game => game.items[sample.matches].room = sample.beach)
    == ["Moved the matches to Island Beach"]
  expect changes_from(game => game.items[sample.iron_key].visibility = :plain)
    == ["Left the iron key in plain sight"]
  expect changes_from(game => game.puzzles[sample.open_chest].has_hint = true)
    == ["Added a hint for “Open the sea chest”"]
  expect changes_from(game => game.puzzles[sample.feed_cat].uses_up.clear())
    == ["“Feed the cat” uses up nothing"]
  expect changes_from(game => game.doors[5].is_one_way = false)
    == ["Made Jetty – Island Beach two-way"]
  expect changes_from(game => game.doors[5] = Door {
    ..game.doors[5],
    from: sample.beach,
    to: sample.jetty,
  }) == ["Made Island Beach → Jetty one-way"]

  expect changes_from(game => game.doors[0].opened_by = sample.feed_cat)
    == ["“Feed the cat” opens the door between Market and Tavern"]
  expect changes_from(game => game.rooms[sample.cave].cell.row = 5) == ["Rearranged the map"]
}

test "a deleted room is told with all that went with it" {
  expect changes_from(game => edits.remove_room(edit game, sample.cave)) == [
    "Removed Sea Cave",
    "Removed the door Island Beach – Sea Cave",
    "Moved the iron key to Market",
  ]
}

test "any two games can be compared" (one: u8, other: u8) {
  (a, b) = (fixtures.random_game(one), fixtures.random_game(other))
  expect between(a, b).is_empty() == (a == b)
}

test "a door that's made two-way and unlocked has both told" {
  expect changes_from(game => game.doors[5] = Door { from: sample.jetty, to: sample.beach })
    == ["Made Jetty – Island Beach two-way", "Unlocked the door between Jetty and Island Beach"]
}

// Each changes another thing about how the sample plays.
type Tweak =
  | start
  | goal
  | way
  | lock
  | item_room
  | visibility
  | item_hint
  | puzzle_room
  | clue
  | needs
  | uses_up
  | gives
  | puzzle_hint

fn tweak(edit game: Game, what: Tweak, door: Size) {
  match what {
    :start => game.start = sample.tavern
    :goal => game.goal = sample.buy_rum
    :way => game.doors[door].is_one_way = not game.doors[door].is_one_way
    :lock => game.doors[door].opened_by = sample.feed_cat
    :item_room => game.items[sample.oil].room = sample.tower
    :visibility => game.items[sample.oil].visibility = :hidden
    :item_hint => game.items[sample.oil].has_hint = true
    :puzzle_room => game.puzzles[sample.rig_boat].room = sample.boathouse
    :clue => game.puzzles[sample.rig_boat].clue = :obscure
    :needs => game.puzzles[sample.rig_boat].needs.push(sample.chicken)
    :uses_up => game.puzzles[sample.rig_boat].uses_up.clear()
    :gives => game.puzzles[sample.rig_boat].gives = [sample.lens]
    :puzzle_hint => game.puzzles[sample.rig_boat].has_hint = true
  }
}

test "no change hides another" (tweaks: Set<Tweak>) {
  door = each(0..sample.last_light().doors.size)
  together = changes_from(game => for one in tweaks { tweak(edit game, one, door) })
  apart = tweaks.keys().flat_map(one => changes_from(game => tweak(edit game, one, door)))
  expect together.size == tweaks.size and together.sorted() == apart.sorted()
}

import ./edits
import ./fixtures
import ./parts
import ./sample
import ./tweaks { Target, Tweak }

const crossing = parts.door(sample.last_light(), "Jetty", "Island Beach")

fn changes_from(change: fn(edit Game)) -> List<Text> {
  var game = sample.last_light()
  change(edit game)
  between(sample.last_light(), game)
}

test "each small change is told in a line" {
  expect changes_from(_ => {}).is_empty()
  expect changes_from(game => game.items[sample.matches].room = sample.beach)
    == ["Moved the matches to Island Beach"]
  expect changes_from(game => game.items[sample.iron_key].visibility = :plain)
    == ["Left the iron key in plain sight"]
  expect changes_from(game => game.puzzles[sample.open_chest].has_hint = true)
    == ["Added a hint for “Open the sea chest”"]
  expect changes_from(game => game.puzzles[sample.feed_cat].uses_up.clear())
    == ["“Feed the cat” uses up nothing"]
  expect changes_from(game => game.doors[crossing].is_one_way = false)
    == ["Made Jetty – Island Beach two-way"]
  expect changes_from(game => game.doors[crossing] = Door {
    ..game.doors[crossing],
    from: sample.beach,
    to: sample.jetty,
  }) == ["Made Island Beach → Jetty one-way"]

  expect changes_from(
    game => game.doors[parts.door(game, "Market", "Tavern")].opened_by = sample.feed_cat
  ) == ["“Feed the cat” opens the door between Market and Tavern"]
  expect changes_from(game => game.rooms[sample.cave].cell.row = 5) == ["Rearranged the map"]
}

test "a deleted room is told with all that went with it" {
  expect changes_from(game => edits.remove_room(edit game, sample.cave)) == [
    "Removed Sea Cave",
    "Removed the door Island Beach – Sea Cave",
    "Moved the iron key to Market",
  ]
}

test "any two games can be compared" (one: u8, other: u8) {
  (a, b) = (fixtures.random_game(one), fixtures.random_game(other))
  expect between(a, b).is_empty() == (a == b)
}

test "a door that's made two-way and unlocked has both told" {
  expect changes_from(game => game.doors[crossing] = Door { from: sample.jetty, to: sample.beach })
    == ["Made Jetty – Island Beach two-way", "Unlocked the door between Jetty and Island Beach"]
}

test "no change hides another" (drawn: Set<Tweak>) {
  target = Target {
    room: sample.tower,
    item: sample.oil,
    puzzle: sample.feed_cat,
    door: each(0..sample.last_light().doors.size),
    visibility: :hidden,
    clue: :fair,
  }

  // But for these, each tweak changes one thing about this target, and removes nothing.
  left_out: List<Tweak> = [:new_room, :no_door, :direction, :no_item, :no_puzzle, :after]
  made = drawn.keys().filter(one => not left_out.has(one))
  together = changes_from(game => for one in made { one.apply(edit game, target) })
  apart = made.flat_map(one => changes_from(game => one.apply(edit game, target)))
  expect together.size == made.size and together.sorted() == apart.sorted()
}

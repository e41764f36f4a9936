import random
import test_tabs { BrowserTab, css }
import ../pages { audit, open_design, open_group, pick, saved_draft }
import ../rules/fixtures
import ../rules/flags { Id }
import ../rules/game { Game }
import ../rules/pilgrimage
import ../rules/sample
import ../rules/traps

with test_tabs

test "the audit follows the doors" {
  tab = open_design()
  expect audit(tab) == "It can be won, in 27 moves at best."

  tab.press_in("Edit Tower", "enter")
  tab.type("Way to Lamp Room", "Only in")
  expect audit(tab) == "It can’t be won: no sequence of actions reaches the goal."

  // This is the way of 27 moves, less one step through the tower at the end.
  tab.press_in("Edit Cliff Path", "enter")
  pick(tab, "Add a door", "Lamp Room")
  expect audit(tab) == "It can be won, in 26 moves at best." and tab.value("Add a door") == ""
  tab.click("Remove the door to Lamp Room")
  expect audit(tab).starts_with("It can’t be won")
}

test "a new room opens in the editor, and its name is one step to undo" {
  tab = open_design()
  tab.click("Add a room in column 5, row 1")
  expect tab.value("Name") == "New room" and tab.texts(css(".door b")) == ["Lamp Room"]
  for name in ["B", "Bal", " Balcony "] { tab.type("Name", name) }
  expect tab.is_visible("Edit Balcony")

  tab.click("Undo")
  expect tab.value("Name") == "New room"
  tab.click("Undo")
  expect tab.count(css(".room")) == 12 and tab.value("Title") == "The Last Light"
}

test "a name that's blank or taken is refused, and the room keeps its old one" {
  tab = open_design()
  tab.press_in("Edit Tower", "enter")
  tab.type("Name", "jett")
  tab.type("Name", "jetty")
  expect tab.is_visible("Another room is called “jetty”.") and tab.is_visible("Edit Tower")
  tab.type("Name", "")
  expect tab.is_visible("Every room needs a name.")

  tab.click("fire")
  expect tab.value("Name") == "Tower" and not tab.is_visible("Every room needs a name.")
}

test "any room but the start can be deleted" {
  tab = open_design()
  tab.press_in("Edit Market", "enter")
  expect tab.is_disabled("Delete")
  tab.press_in("Edit Sea Cave", "enter")
  tab.click("Delete")
  expect tab.count(css(".room")) == 11 and tab.is_visible("3 changes for the next group")
}

test "a room is dragged to an empty place, but not by a drag that's broken off" {
  tab = open_design()
  tab.drag("Edit Tower", "Add a room in column 5, row 2")
  expect tab.is_visible("Add a room in column 3, row 1")
  tab.click("Undo")

  tab.point_at("Edit Tower", 20, 80)
  tab.pointer_down()
  tab.point_at("Add a room in column 5, row 2", 20, 20)
  tab.press("escape")
  tab.pointer_up()
  expect tab.is_disabled("Undo") and tab.count(css(".held")) == 0
}

test "a room is moved by its buttons, up to the edge of the map" {
  tab = open_design()
  tab.press_in("Edit Sea Cave", "enter")
  for _ in 0..4 { tab.click("Move east") }
  expect tab.is_disabled("Move east") and tab.is_visible("Add a room in column 4, row 3")
}

test "naming one room and then another keeps both names" {
  tab = open_design()
  for (was, name) in [("Tower", "Stairs"), ("Cottage", "Hut")] {
    tab.press_in("Edit {was}", "enter")
    tab.type("Name", name)
  }

  expect tab.is_visible("Edit Stairs") and tab.is_visible("Edit Hut")
}

test "the next group starts in the room that was chosen" {
  tab = open_design()
  tab.type("Players start in", "Chapel")
  tab.click("Send in a new group")
  expect tab.count(css(`.walker[aria-label$="Chapel: On their way"]`)) == 40
}

// What the makers add to a game one at a time, as against a field that holds one value.
fn additions(game: Game) -> List<List<Id>> {
  game.doors.map(door => [door.from, door.to].sorted())
    + [game.rooms.keys(), game.items.keys(), game.puzzles.keys()]
    + game.puzzles.values().flat_map(one => [one.needs, one.uses_up, one.after, one.gives].list())
}

const passing_keys: List<Text> = ["down", "up", "home", "end", "pagedown", "b", "c", "o", "r", "t"]

test "in no field of any editor does typing or arrowing past a choice add anything" {
  set_time_limit(120s)
  var rng = random.new(each(0..2)), fields = 0
  tab = open_design()
  tab.type("Title", "Saved")
  opener = each("Title", "Edit Lamp Room", "Edit the herring", "Edit “Lure the seal”")
  tab.press_in(opener, "enter")
  tab.focus(css("#name-field"))
  while tab.count(css(".editor :focus")) > 0 {
    if tab.count(css(":is(select, input):focus")) > 0 {
      fields += 1
      for _ in 0..4 { tab.press(passing_keys[rng.below(passing_keys.size)]) }
    }

    tab.press("tab")
    expect additions(saved_draft(tab)) == additions(sample.last_light())
  }

  expect fields == tab.count(css(".editor :is(select, input)"))
}

fn design_of(game: Game) -> BrowserTab {
  tab = open_group(game, 1)
  tab.click("Design")
  tab
}

test "a way that may not be the shortest isn't called the best" {
  set_time_limit(120s)
  (game, moves) = each((pilgrimage.plain(), 163), (fixtures.sample_with_idle_puzzles(), 31))
  expect audit(design_of(game)) == "It can be won, in {moves} moves or fewer."
}

const advice = "An item doesn’t come back once it’s used up, so one that’s needed again must be entered as a second item."

test "the water's editor says that it doesn't come back, and so does the verdict until it's a win" {
  note = "{advice} That goes for the water."
  tab = design_of(traps.well())
  expect audit(tab) == "It can’t be won: no sequence of actions reaches the goal."
  expect tab.texts(css(".stage .used-up")) == [note]
  tab.click("water")
  expect tab.texts(css(".editor .used-up")) == [note]

  tab.click("Edit “Water the rose”")
  tab.click("Uses up the water")
  tab.click("Back to the whole game")
  tab.click("water")
  expect audit(tab) == "It can be won, in 4 moves at best."
  expect tab.texts(css(".editor .used-up")) == [note] and tab.count(css(".used-up")) == 1
  tab.click("Delete")
  expect tab.count(css(".used-up")) == 0
}

test "the note beside an unknown verdict names every such item, and no other" {
  set_time_limit(120s)
  var game = fixtures.riskiest_game()
  game.puzzles[0].gives = [5, 9]
  game.puzzles[1].gives = [20, 30]
  game.items[30].room = none
  tab = design_of(game)
  expect audit(tab).starts_with("Whether it can be won is unknown")
  expect tab.texts(css(".used-up"))
    == ["{advice} That goes for the item 5, the item 9 and the item 20."]
}

test "a game that can't be won for another reason has no note, and nor has its item" {
  tab = open_design()
  tab.click("Edit the herring")
  tab.type("Lies in", "Lamp Room")
  expect audit(tab).starts_with("It can’t be won") and tab.count(css(".used-up")) == 0
}

import test_tabs { css }
import ../pages { audit, open_design }

with test_tabs

test "the audit follows the doors" {
  tab = open_design()
  expect audit(tab) == "It can be won, in 27 moves at best."

  tab.press_in("Edit Tower", "enter")
  tab.type("Way to Lamp Room", "Only in")
  expect audit(tab) == "It can’t be won: no sequence of actions reaches the goal."

  // This is the way of 27 moves, less one step through the tower at the end.
  tab.press_in("Edit Cliff Path", "enter")
  tab.type("Add a door", "Lamp Room")
  expect audit(tab) == "It can be won, in 26 moves at best." and tab.value("Add a door") == ""
  tab.click("Remove the door to Lamp Room")
  expect audit(tab).starts_with("It can’t be won")
}

test "a new room opens in the editor, and its name is one step to undo" {
  tab = open_design()
  tab.click("Add a room in column 5, row 1")
  expect tab.value("Name") == "New room" and tab.texts(css(".door b")) == ["Lamp Room"]
  for name in ["B", "Bal", " Balcony "] { tab.type("Name", name) }
  expect tab.is_visible("Edit Balcony")

  tab.click("Undo")
  expect tab.value("Name") == "New room"
  tab.click("Undo")
  expect tab.count(css(".room")) == 12 and tab.value("Title") == "The Last Light"
}

test "a name that's blank or taken is refused, and the room keeps its old one" {
  tab = open_design()
  tab.press_in("Edit Tower", "enter")
  tab.type("Name", "jett")
  tab.type("Name", "jetty")
  expect tab.is_visible("Another room is called “jetty”.") and tab.is_visible("Edit Tower")
  tab.type("Name", "")
  expect tab.is_visible("Every room needs a name.")

  tab.click("fire")
  expect tab.value("Name") == "Tower" and not tab.is_visible("Every room needs a name.")
}

test "any room but the start can be deleted" {
  tab = open_design()
  tab.press_in("Edit Market", "enter")
  expect tab.is_disabled("Delete")
  tab.press_in("Edit Sea Cave", "enter")
  tab.click("Delete")
  expect tab.count(css(".room")) == 11 and tab.is_visible("3 changes for the next group")
}

test "a room is dragged to an empty place, but not by a drag that's broken off" {
  tab = open_design()
  tab.drag("Edit Tower", "Add a room in column 5, row 2")
  expect tab.is_visible("Add a room in column 3, row 1")
  tab.click("Undo")

  tab.point_at("Edit Tower", 20, 80)
  tab.pointer_down()
  tab.point_at("Add a room in column 5, row 2", 20, 20)
  tab.press("escape")
  tab.pointer_up()
  expect tab.is_disabled("Undo") and tab.count(css(".held")) == 0
}

test "a room is moved by its buttons, up to the edge of the map" {
  tab = open_design()
  tab.press_in("Edit Sea Cave", "enter")
  for _ in 0..4 { tab.click("Move east") }
  expect tab.is_disabled("Move east") and tab.is_visible("Add a room in column 4, row 3")
}

test "naming one room and then another keeps both names" {
  tab = open_design()
  for (was, name) in [("Tower", "Stairs"), ("Cottage", "Hut")] {
    tab.press_in("Edit {was}", "enter")
    tab.type("Name", name)
  }

  expect tab.is_visible("Edit Stairs") and tab.is_visible("Edit Hut")
}

test "the next group starts in the room that was chosen" {
  tab = open_design()
  tab.type("Players start in", "Chapel")
  tab.click("Send in a new group")
  expect tab.count(css(`.walker[aria-label$="Chapel: On their way"]`)) == 40
}

import test_tabs { css, wait }
import ../pages { audit, open_design, tally }

with test_tabs

test "an item is moved while play goes on, and only the next group finds it there" {
  tab = open_design()
  tab.click("Play")
  tab.click("Edit the iron key")
  tab.type("Lies in", "Lamp Room")
  expect audit(tab).starts_with("It can’t be won")

  wait(1s)
  tab.click("Send in a new group")
  expect tab.texts(css(".room:last-of-type li")) == ["Light the lamp", "iron key"]
  expect tally(tab) == ["0", "0", "0", "40", "0"] and tab.is_visible("Lost from the start")

  tab.click("Watch group 1")
  expect tab.texts(css(".room:last-of-type li")) == ["Light the lamp"]
  expect tally(tab) == ["0", "40", "0", "0", "0"]
}

test "an item's page says where it comes from and what it's for" {
  tab = open_design()
  tab.click("rum")
  expect tab.texts(css(".relations"))
    == ["It’s given by “Buy the rum”. It’s needed for “Bribe the boatman”."]
  expect tab.count(css(".alert")) == 0

  tab.click("Edit the rubber chicken")
  tab.type("Lies in", "No room: a puzzle gives it")
  expect tab.count(css(".alert")) == 1 and tab.texts(css(".relations")) == ["No puzzle needs it."]
}

test "a new item is put in the room that's open, ready to be named" {
  tab = open_design()
  tab.press_in("Edit Lamp Room", "enter")
  tab.click("Add an item")
  wait(1s)
  expect tab.is_focused("Name")
  tab.type("Name", "spyglass")
  tab.click("Give a hint")
  expect tab.texts(css(".room:last-of-type li")) == ["Light the lamp", "spyglass"]
  expect tab.count(css(".room .hinted")) == 1
}

test "deleting an item frees the puzzles that needed it" {
  tab = open_design()
  tab.click("Edit the bell rope")
  tab.click("Delete")
  tab.click("Edit the matches")
  tab.click("Delete")

  // There's no need to go from the graveyard to the chapel and back any more.
  expect audit(tab) == "It can be won, in 25 moves at best."
}

import test_tabs { css, role }
import ../pages { audit, open_design, pick }

with test_tabs

test "what a puzzle needs, uses up and gives decides whether the game can be won" {
  set_time_limit(120s)
  tab = open_design()
  tab.click("Edit “Buy the rum”")
  pick(tab, "Needs these items", "herring")
  tab.press("escape")
  expect audit(tab).starts_with("It can be won")

  tab.click("Uses up the herring")
  expect audit(tab).starts_with("It can’t be won")

  // The seal's herring is only needed for the key.
  pick(tab, "Gives these items", "iron key")
  expect audit(tab) == "It can be won, in 24 moves at best."
}

test "two puzzles that wait for each other make the game unwinnable" {
  set_time_limit(120s)
  tab = open_design()
  tab.click("Edit “Read the logbook”")
  pick(tab, "Comes after these puzzles", "Open the sea chest")
  expect audit(tab).starts_with("It can’t be won")
}

test "the winning puzzle can't be deleted until another takes its place" {
  tab = open_design()
  tab.click("Edit “Light the lamp”")
  expect tab.is_disabled("Delete")
  tab.click("Back to the whole game")
  tab.type("And win by", "Buy the rum")
  expect audit(tab) == "It can be won, in 4 moves at best."

  tab.click("Edit “Light the lamp”")
  tab.click("Delete")
  expect not tab.is_visible("Edit “Light the lamp”") and tab.value("Title") == "The Last Light"
}

test "a puzzle's room, clue and hint are each changed" {
  set_time_limit(120s)
  tab = open_design()
  tab.click("Edit “Lure the seal”")
  expect tab.texts(css(".relations")) == ["It opens the way from Island Beach to Sea Cave."]
  tab.type("Solved in", "Jetty")
  tab.type("Clue", "Obscure")
  tab.click("Give a hint")
  tab.click("3 changes for the next group")
  expect tab.texts(css(".pending li")) == [
    "Moved “Lure the seal” to Jetty",
    "Made the clue to “Lure the seal” obscure",
    "Added a hint for “Lure the seal”",
  ]
}

test "the items whose names contain what's typed are listed in the game's order" {
  tab = open_design()
  tab.click("Edit “Light the lamp”")
  tab.type(role(:field, "Needs these items"), "r")
  expect tab.texts(css("[role=option]"))
    == ["herring", "silver coin", "bell rope", "rum", "oars", "iron key", "rubber chicken"]
}

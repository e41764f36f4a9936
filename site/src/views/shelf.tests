import json
import test_tabs { css, wait }
import ../pages {
  audit, finished_sample, open_design, open_text, play_to_the_end, saved_draft, tally,
}
import ../rules/fixtures
import ../rules/traps

with test_tabs

test "a game is made from nothing, and its dead end is found" {
  tab = open_design()
  tab.click("New game")
  tab.click("Switch")
  tab.click("Map")
  expect tab.is_visible("Nobody is playing")

  tab.click("Design")
  expect audit(tab) == "It can be won, in 1 move at best."
  tab.click("Edit “Win the game”")
  tab.type("Clue", "Obscure")
  tab.click("Add a room in column 3, row 2")
  tab.type("Name", "Pit")
  tab.type("Way to First room", "Only in")
  tab.click("Send in a new group")
  play_to_the_end(tab)

  // Everyone either sees the clue on their first turn, or walks into the pit.
  won = tab.count(css(`.walker[aria-label$="First room: Won"]`))
  lost = tab.count(css(`.walker[aria-label$="Pit: Can no longer win"]`))
  expect won > 0 and lost > 0 and won + lost == 40
  expect tally(tab) == ["{won}", "0", "0", "{lost}", "0"]
  expect tab.texts(css(".dead-ends :is(h3, p)"))
    == ["First room → Pit", "It’s one way, and no win lies beyond it."]
}

test "declining to switch games loses nothing" {
  tab = open_design()
  tab.click("New game")
  tab.press("escape")
  expect tab.value("Title") == "The Last Light" and tab.count(css(".group")) == 1
}

test "switching to the sample starts its first group afresh" {
  tab = open_design()
  for _ in 0..3 { tab.click("Play one turn") }
  tab.click("Sample")
  tab.click("Switch")
  expect tab.texts(css(".group small")) == ["version 1", "0 of 40 won", "turn 0"]
}

test "a downloaded game opens as it was" {
  tab = open_design()
  tab.type("Title", "Last Orders")
  tab.type("And win by", "Buy the rum")
  tab.click("Download")
  file = tab.downloads()[0]
  expect file.name == "Last Orders.json"

  tab.click("New game")
  tab.click("Switch")
  open_text(tab, file.text())
  tab.click("Switch")
  expect tab.value("Title") == "Last Orders" and audit(tab) == "It can be won, in 4 moves at best."
  expect tab.count(css(".room")) == 12 and tab.count(css(".group")) == 1
}

test "a file that isn't a playable game is refused, with the reason" {
  tab = open_design()
  open_text(tab, "[1, 2]")
  expect tab.is_visible("That file can’t be opened. It isn’t a game that was downloaded from here.")

  open_text(tab, json.encode(Game { ..sample.last_light(), goal: 50 }))
  expect tab.is_visible("That file can’t be opened. The puzzle that wins the game is missing.")
  expect tab.value("Title") == "The Last Light" and tab.count(css("dialog")) == 0
}

test "a file that's too large is refused, and the draft and its group stay" {
  set_time_limit(120s)
  tab = finished_sample()
  tab.click("Design")
  open_text(tab, " ".repeat(2_000_001))
  expect tab.is_visible("That file can’t be opened. It’s too large to be a game.")
  expect tab.value("Title") == "The Last Light"
    and tab.is_visible("No changes since the last group")
  expect tab.texts(css("#group-1 small")) == ["version 1", "5 of 40 won", "finished"]
}

test "the largest game opens and plays, with its players unknown and none written off" {
  set_time_limit(120s)
  tab = open_design()
  open_text(tab, json.encode(fixtures.riskiest_game()))
  tab.click("Switch")
  expect audit(tab).starts_with("Whether it can be won is unknown")
  tab.click("Add an item")
  expect tab.is_visible("A game can have 64 items at most.")

  tab.click("Map")
  wait(2s)
  expect tally(tab) == ["0", "0", "0", "0", "40"]
}

test "a field in a file that the page doesn't know is ignored" {
  tab = open_design()
  open_text(tab, json.encode(traps.ferry()).replace("uses_up", "usesUp"))
  tab.click("Switch")
  var expected = traps.ferry()
  expected.puzzles[0].uses_up = []
  expect saved_draft(tab) == expected
}

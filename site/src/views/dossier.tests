import test_tabs { css, open_tab, wait }
import ../pages { finished_sample, play_through }
import ../rules/safe_games

with test_tabs

test "a doomed player can be rewound to the step that lost the game" {
  tab = finished_sample()
  tab.click("Follow Bram")
  expect tab.texts(css(".verdict h3")) == ["Can no longer win"]
  expect tab.texts(css(".diary span")).first() == "Gave up"

  tab.click("Rewind to the loss")
  expect tab.texts(css(".diary .fatal")) == ["39 Solved “Feed the cat”"]
  expect tab.texts(css(".diary li")).size == 39 and tab.is_visible("Turn 39")
  expect tab.is_visible("In Boathouse, carrying matches, bell rope, oars, rubber chicken.")
  expect tab.attribute(css(".followed"), "aria-label") == "Bram, Boathouse: Can no longer win"

  tab.type("Rewind", "38")
  expect tab.texts(css(".verdict :is(h3, p)")) == ["On their way"]
  tab.click(css(".verdict summary"))
  expect tab.texts(css(".verdict li"))[..3]
    == ["go to Jetty", "solve “Rig the rowboat”", "go to Island Beach (a risk)"]
  expect tab.texts(css(".verdict summary")) == ["The search found a win 17 moves away."]
}

test "a player who gave up is only drawn as gone at their last step, on the map and in their story" {
  set_time_limit(120s)
  tab = finished_sample()
  tab.click("Follow Bram")
  gone = ".followed .pawn.left, .side header .pawn.left"
  expect tab.value("Rewind") == "112" and tab.texts(css(".diary span"))[0] == "Gave up"
  expect tab.count(css(gone)) == 2

  tab.type("Rewind", "111")
  expect tab.texts(css(".diary span"))[0] == "Went to Cliff Path" and tab.count(css(gone)) == 0

  // The other 34 who gave up aren't rewound with him.
  expect tab.count(css(".walker .pawn.left")) == 34
  tab.click("Latest")
  expect tab.count(css(gone)) == 2
}

test "the way from the sample's start has two risks marked" {
  tab = open_tab("/")
  tab.click("Pause")
  tab.click("Ada, Market: On their way")
  tab.click(css(".verdict summary"))
  expect tab.texts(css(".verdict li:has(.risk)"))
    == ["go to Island Beach (a risk)", "solve “Lure the seal” (a risk)"]
}

test "the ribbon turns from winnable to lost at the fatal step" {
  set_time_limit(120s)
  tab = finished_sample()
  tab.click("Follow Bram")
  expect tab.count(css(".ribbon span")) == 2
    and tab.count(css(".ribbon .is-moving + .is-doomed")) == 1
  expect tab.attribute(css(".ribbon .is-moving"), "style") is some(style) and style.contains("39")
}

test "a rewound history stays put while play goes on, until it's told to catch up" {
  tab = open_tab("/")
  tab.click("Bram, Market: On their way")
  for _ in 0..4 { tab.click("Play one turn") }
  expect tab.texts(css(".diary span")) == [
    "Tried the herring on “Bribe the boatman”",
    "Went to Jetty",
    "Picked up the herring",
    "Picked up the rubber chicken",
  ]

  tab.type("Rewind", "1")
  tab.click("Play one turn")
  expect tab.is_visible("Turn 1") and tab.is_visible("In Market, carrying rubber chicken.")
  tab.click("Latest")
  expect tab.is_visible("Turn 5")
  tab.click("Back to the findings")
  expect tab.is_visible("Dead ends") and tab.count(css(".followed")) == 0
}

test "an unknown player's page says why the search couldn't tell" {
  tab = open_tab("/")
  tab.click("Pause")
  tab.click("Ada, Market: On their way")
  tab.type("Look ahead", "1")
  wait(1s)
  expect tab.texts(css(".verdict > *"))
    == ["Unknown", "The search found no win within 1 risk, but there’s more beyond."]
}

test "no step is marked as the loss when the search only saw it later" {
  set_time_limit(120s)
  tab = finished_sample()
  tab.type("Look ahead", "0")
  wait(2s)

  // Bram lost the game by feeding the cat on turn 39, with the crossing still ahead of him.
  tab.press_in(css(`.walker[aria-label^="Bram,"]`), "enter")
  expect tab.texts(css(".verdict h3")) == ["Can no longer win"]
  expect tab.texts(css(".diary .fatal")) == [] and not tab.is_visible("Rewind to the loss")
  tab.click("Rewind to the first sign")
  expect tab.texts(css(".verdict h3")) == ["Can no longer win"] and not tab.is_visible("Turn 39")
}

test "at a hint's line, a player is still stuck" {
  set_time_limit(120s)
  tab = play_through(safe_games.study())
  expect tab.texts(css(".bottlenecks article header"))
    == ["Find the key 9 turns lost", "Open the desk 5 turns lost"]

  tab.press_in(css(`.walker[aria-label^="Hana,"]`), "enter")
  for (step, line, standing) in [
    (15, "Overlooked the key", "Stuck, can still win"),
    (16, "Hint: pick up the key", "Stuck, can still win"),
    (17, "Picked up the key", "On their way"),
    (33, "Hint: solve “Open the desk”", "Stuck, can still win"),
    (34, "Solved “Open the desk”", "Won"),
  ] {
    tab.type("Rewind", "{step}")
    expect tab.texts(css(".diary span"))[0] == line and tab.texts(css(".verdict h3")) == [standing]
    expect tab.attribute(css(".followed"), "aria-label") == "Hana, Study: {standing}"
  }

  // Each stretch that she's stuck for has the step that made it so, and then the hint.
  expect tab.count(css(".ribbon .is-stuck")) == 2
  expect tab.count(css(`.ribbon .is-stuck[style*="flex-grow: 2"]`)) == 2
}

import test_tabs { css, open_tab, wait }
import ../pages { finished_sample, is_inside, play_to_the_end, tally }

with test_tabs

test "a remedy reaches the next group, and not the one that's playing" {
  tab = open_tab("/")
  wait(12s)
  tab.click("Let them keep the herring")
  expect tab.is_visible("1 change for the next group")
    and tab.is_disabled("Let them keep the herring")

  tab.click("Send in a new group")
  expect tally(tab) == ["0", "40", "0", "0", "0"]
    and tab.is_visible("No changes since the last group")
  play_to_the_end(tab)
  expect tab.texts(css(".dead-ends h3")) == ["Jetty → Island Beach"]

  // These are just the figures that the first group ends on when nothing is edited.
  tab.click("Watch group 1")
  expect tally(tab) == ["5", "0", "23", "12", "0"]
  expect tab.texts(css(".dead-ends strong")) == ["8 players", "4 players"]
}

test "each card gives its group's version, turn and wins" {
  tab = finished_sample()
  tab.type("Group size", "20")
  tab.click("Send in a new group")
  tab.click("Play one turn")
  tab.click("Watch group 1")
  tab.click("Move the matches across")
  tab.click("Send in a new group")
  expect tab.texts(css(".group small")) == [
    "version 1", "5 of 40 won", "finished", "version 1", "0 of 20 won", "turn 1",
    "version 2", "0 of 20 won", "turn 0",
  ]
}

test "a remedy can be undone and redone" {
  set_time_limit(120s)
  tab = finished_sample()
  tab.click("Move the matches across")
  tab.click("Add a hint: Find the iron key")
  tab.click("2 changes for the next group")
  expect tab.texts(css(".pending li"))
    == ["Moved the matches to Island Beach", "Added a hint for the iron key"]

  tab.press("escape")
  tab.click("Undo")
  expect not tab.is_disabled("Add a hint: Find the iron key")
    and tab.is_disabled("Move the matches across")
  tab.click("Redo")
  expect tab.is_disabled("Add a hint: Find the iron key") and tab.is_disabled("Redo")
}

test "hints show on the map of the group that has them, and in its players' histories" {
  set_time_limit(300s)
  tab = finished_sample()
  tab.click("Add a hint: Find the iron key")
  expect tab.count(css(".room .hinted")) == 0
  tab.click("Send in a new group")
  play_to_the_end(tab)
  expect tab.count(css(".room .hinted")) == 1

  var hints = Set<Text>()
  for name in ["Ada", "Dev", "Hana", "Lena", "Pia"] {
    tab.click(css(`.walker[aria-label^="` + name + `,"]`))
    hints.extend(tab.texts(css(".diary .hinted span")))
  }

  expect hints.has("Hint: pick up the iron key") and hints.has("Hint: go to Sea Cave")
}

test "a followed player is let go when a smaller group is watched" {
  tab = open_tab("/")
  tab.click("Noor, Market: On their way")
  tab.type("Group size", "20")
  tab.click("Send in a new group")
  expect tab.count(css(".walker")) == 20 and tab.is_visible("Dead ends")
}

test "a group's bar is divided as its tally is" {
  set_time_limit(120s)
  tab = open_tab("/")
  wait(15s)
  expect tally(tab) == ["0", "24", "7", "9", "0"]
  width = tab.bounding_box(css(".bar")).width
  for (part, count) in [(".is-moving", 24.0), (".is-stuck", 7.0), (".is-doomed", 9.0)] {
    expect (tab.bounding_box(css(".bar {part}")).width - width * count / 40.0).abs() < 1.0
  }
}

test "a newly sent group is brought into sight in the strip" {
  set_time_limit(120s)
  tab = open_tab("/")
  tab.resize(1440, 900)
  tab.type("Group size", "20")
  for number in 2..=8 {
    tab.click("Send in a new group")
    tab.click("Pause")
    expect test_tabs.becomes_true(2s, () => is_inside(tab, "#group-{number}", ".cards"))
  }

  expect not is_inside(tab, "#group-1", ".cards")
}

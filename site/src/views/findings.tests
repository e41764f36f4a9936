import test_tabs { css, open_tab, wait }
import ../pages { play_to_the_end, tally }

with test_tabs

test "at first there's nothing to report" {
  tab = open_tab("/")
  expect tab.count(css(".nothing")) == 2 and tab.count(css(".trouble")) == 0
}

test "the first group shows both dead ends, and the worst bottlenecks" {
  tab = open_tab("/")
  play_to_the_end(tab)
  expect tab.texts(css(".dead-ends h3")) == ["Feed the cat", "Jetty → Island Beach"]
  expect tab.texts(css(".dead-ends strong")) == ["8 players", "4 players"]
  expect tab.texts(css(".dead-ends p")) == [
    "It uses up the herring, which “Lure the seal” still needs.",
    "It’s one way, and they had yet to pick up the matches.",
  ]

  expect tab.texts(css(".bottlenecks h3"))
    == ["Open the sea chest", "Find the iron key", "Lure the seal"]
  expect tab.texts(css(".bottlenecks strong"))
    == ["826 turns lost", "406 turns lost", "97 turns lost"]
  expect tab.texts(css(".bottlenecks p")) == [
    "Obscure clue, in Cottage. 14 stuck on it.",
    "Well hidden, in Sea Cave. 9 stuck on it.",
    "Fair clue, in Island Beach.",
  ]
}

test "the map marks where players were lost and where they're stuck" {
  tab = open_tab("/")
  play_to_the_end(tab)
  expect tab.texts(css(".room li:has(.is-doomed) > *")).filter(text => not text.is_empty())
    == ["Feed the cat", "8"]
  expect tab.texts(css(".room li:has(.is-stuck) > *")).filter(text => not text.is_empty())
    == ["iron key", "9", "Open the sea chest", "14"]
  expect tab.texts(css(".at-door")) == ["4"]
}

test "a search that can't see far enough writes nobody off, and a longer one does again" {
  tab = open_tab("/")
  play_to_the_end(tab)
  tab.type("Look ahead", "0")
  wait(2s)
  expect tally(tab) == ["5", "0", "0", "0", "35"]
  expect tab.is_visible("None found, but 35 players are beyond what the search can see.")

  tab.type("Look ahead", "40")
  wait(2s)
  expect tally(tab) == ["5", "0", "23", "12", "0"]
}

import test_tabs { css, open_tab, wait }
import ./pages { finished_sample, open_design, play_to_the_end, tally }

with test_tabs

test "everyone starts in the market, on their way" {
  tab = open_tab("/")
  expect tally(tab) == ["0", "40", "0", "0", "0"]
  expect tab.count(css(`.walker[aria-label$="Market: On their way"]`)) == 40
  expect tab.count(css(".room")) == 12 and tab.count(css(".passage")) == 11
}

test "nobody moves while play is paused" {
  tab = open_tab("/")
  tab.click("Pause")
  wait(10s)
  expect tab.count(css(`.walker[aria-label*="Market"]`)) == 40
  tab.click("Play")
  wait(2s)
  expect tab.count(css(`.walker[aria-label*="Market"]`)) < 40
}

test "play runs to its end" {
  tab = finished_sample()
  expect tally(tab) == ["5", "0", "23", "12", "0"]
  expect tab.texts(css(".tally .gave-up")) == ["23 gave up", "12 gave up"]
  expect tab.is_disabled("Pause")
}

test "README.md's example runs as shown" {
  set_time_limit(120s)
  tab = finished_sample()
  expect tally(tab) == ["5", "0", "23", "12", "0"]
  expect tab.texts(css(".dead-ends :is(h3, strong)"))
    == ["Feed the cat", "8 players", "Jetty → Island Beach", "4 players"]

  tab.click("Make 5 remedies")
  expect tab.value("Group size") == "40"
  tab.click("Send in a new group")
  play_to_the_end(tab)
  tab.click("Compare")
  expect tab.texts(css("article.series-1 p"))[..2] == [
    "100% won, against 13% of group 1. More won, and this is unlikely to be luck.",
    "A typical win took 122 turns.",
  ]
}

test "no run of clicks, typing and reloads makes the page panic" {
  set_time_limit(300s)
  tab = open_tab("/")
  wait(12s)
  tab.run_random_steps(60)
}

test "no run of clicks, typing and reloads that starts in the editor makes the page panic" {
  set_time_limit(300s)
  open_design().run_random_steps(80)
}

test "every screen fits a phone" {
  set_time_limit(120s)
  tab = open_tab("/")
  tab.resize(390, 800)
  tab.click("Send in a new group")
  tab.click("Pause")
  for name in ["Map", "Players", "Compare", "Design"] {
    tab.click(name)
    expect not tab.overflows_horizontally(css("html"))
  }
}

// A badge on the map only repeats a card, or the Trouble column under Players.
test "the keyboard can reach every other tooltip, on every screen" {
  set_time_limit(120s)
  tab = open_tab("/")
  wait(12s)
  tab.click("Pause")
  for name in ["Map", "Players", "Compare", "Design"] {
    tab.click(name)
    expect tab.count(css("[data-tip]")) > 0
    expect tab.count(css(`[data-tip]:not(.trouble, button:not([tabindex="-1"]), [tabindex="0"])`))
      == 0
  }
}

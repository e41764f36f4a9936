import test_tabs { css, open_tab, wait }
import ./pages { play_to_the_end, tally }

with test_tabs

test "everyone starts in the market, on their way" {
  tab = open_tab("/")
  expect tally(tab) == ["0", "40", "0", "0", "0"]
  expect tab.count(css(`.walker[aria-label$="Market: On their way"]`)) == 40
  expect tab.count(css(".room")) == 12 and tab.count(css("polyline")) == 11
}

test "nobody moves while play is paused" {
  tab = open_tab("/")
  tab.click("Pause")
  wait(10s)
  expect tab.count(css(`.walker[aria-label*="Market"]`)) == 40
  tab.click("Play")
  wait(2s)
  expect tab.count(css(`.walker[aria-label*="Market"]`)) < 40
}

test "play runs to its end" {
  tab = open_tab("/")
  play_to_the_end(tab)
  expect tally(tab) == ["5", "0", "23", "12", "0"]
  expect tab.texts(css(".tally .gave-up")) == ["23 gave up", "12 gave up"]
  expect tab.is_disabled("Pause")
}

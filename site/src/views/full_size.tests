// The page, with a full-size game.
import test_tabs { becomes_true, css, wait }
import ../pages { open_group, play_to_the_end, tally }
import ../rules/fixtures
import ../rules/pilgrimage
import ../rules/plans

with test_tabs

test "at 20×, the Pilgrimage's group never waits for its searches" {
  set_time_limit(300s)
  game = pilgrimage.plain()
  group = fixtures.finished_group(game, 40, seed: 2)
  tab = open_group(game, 40)
  tab.set_frame_rate(1)
  tab.click("Players")
  tab.click("20×")
  tab.click("Play")
  wait(40ms * group.turn() + 500ms)
  expect tab.is_visible("finished") and tab.texts(css(".bottlenecks h3"))[0] == "Find the token 2B"
  stuck = group.standings().count(standing => standing == :stuck)
  expect tally(tab) == ["{40 - stuck}", "0", "{stuck}", "0", "0"]
}

test "a story gives a way that isn't called the shortest, with its risk marked" {
  set_time_limit(120s)
  tab = open_group(pilgrimage.with_candle(), 1)
  tab.press_in(css(".walker"), "enter")
  tab.click(css(".verdict summary"))
  expect tab.texts(css(".verdict summary")) == ["The search found a win, in 163 moves or fewer."]
  expect tab.texts(css(".verdict li:has(.risk)")) == ["go to Square 3 (a risk)"]
}

test "one press makes the remedies for eight dead ends and two bottlenecks" {
  set_time_limit(300s)
  tab = open_group(pilgrimage.with_cakes(8), 40)
  play_to_the_end(tab)
  expect becomes_true(5m, () => tab.is_visible("finished"))
  tab.click("Make 10 remedies")
  expect tab.count(css(".dead-ends .made")) == 8 and tab.count(css(".bottlenecks .made")) == 2
  expect tab.is_visible("10 changes for the next group") and tab.count(css(".make-all")) == 0
}

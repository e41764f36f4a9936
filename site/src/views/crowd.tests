import test_tabs { css }
import ../pages { play_through }
import ../rules/traps

with test_tabs

test "those who lose at a puzzle that a busy room doesn't list are counted on its last line" {
  set_time_limit(120s)
  tab = play_through(traps.kitchen())
  expect tab.texts(css(".dead-ends :is(h3, strong)")) == ["Eat the bread", "33 players"]
  expect tab.texts(css(".more .is-doomed")) == ["33"] and tab.count(css(".is-stuck.trouble")) == 0
}

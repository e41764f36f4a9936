import test_tabs { css }
import ../pages { finished_sample }

with test_tabs

test "the table says how each player fared, and opens their story" {
  set_time_limit(120s)
  tab = finished_sample()
  tab.click("Players")
  tab.type(css("input[type=search]"), "Bram")
  expect tab.texts(css(".players tbody :is(td, th)")).filter(text => not text.is_empty())
    == ["Bram", "Thinker", "Can no longer win (gave up)", "Feed the cat", "Cliff Path", "4", "112"]

  tab.click("Bram")
  expect tab.is_visible("Turn 112")
}

test "a search for a trouble lists as many players as the findings do" {
  set_time_limit(120s)
  tab = finished_sample()
  tab.click("Players")
  tab.type(css("input[type=search]"), "iron key")
  expect tab.count(css(".players .standing")) == 9
}

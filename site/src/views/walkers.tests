import test_tabs { BrowserTab, css, open_tab }

with test_tabs

fn play_turns(tab: BrowserTab, count: Int) {
  for _ in 0..count { tab.click("Play one turn") }
}

fn expect_one_bubble(tab: BrowserTab, speaker: Str, words: Str) {
  expect tab.texts(css(".bubble")) == [words]
  expect tab.count(css(`.walker[aria-label^="` + speaker + `,"] .bubble`)) == 1
}

test "one player thinks aloud for eight turns, unless play is too fast or someone is followed" {
  set_time_limit(120s)
  tab = open_tab("/")
  tab.click("Pause")
  play_turns(tab, 7)
  expect tab.count(css(".bubble")) == 0
  play_turns(tab, 1)
  expect_one_bubble(tab, "Kit", "Maybe the herring?")
  play_turns(tab, 7)
  expect_one_bubble(tab, "Kit", "Maybe the herring?")

  tab.click("20×")
  expect tab.count(css(".bubble")) == 0
  tab.press_in(css(`.walker[aria-label^="Ada,"]`), "enter")
  expect_one_bubble(tab, "Ada", "Ada")
  tab.click("3×")
  expect_one_bubble(tab, "Ada", "Ada")

  tab.click("Back to the findings")
  play_turns(tab, 1)
  expect_one_bubble(tab, "Wren", "Maybe the bell rope?")
}

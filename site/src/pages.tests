// Steps and questions that the page's tests share.
import test_tabs { BrowserTab, css, open_tab, wait }

pub fn play_to_the_end(tab: BrowserTab) {
  tab.set_frame_rate(1)
  tab.click("20×")
  if tab.count(css(`button[aria-label="Play"]`)) > 0 { tab.click("Play") }
  wait(20s)
}

// The counts of those who have won, are on their way, are stuck, can't win and are unknown.
pub fn tally(tab: BrowserTab) -> List<Text> { tab.texts(css(".tally .count")) }

pub fn open_design() -> BrowserTab {
  tab = open_tab("/")
  tab.click("Pause")
  tab.click("Design")
  tab
}

pub fn audit(tab: BrowserTab) -> Text { tab.texts(css(".audit")).join("") }

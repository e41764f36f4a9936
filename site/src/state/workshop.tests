import json
import test_tabs { BrowserTab, css, wait }
import ../pages { open_design }

with test_tabs

fn saved_title(tab: BrowserTab) -> Text {
  json.decode<Draft>(tab.stored(:local, "draft") else panic("the draft is saved")).game.title
}

// A tab that's frozen, or in the back/forward cache, misses what another saves.
fn miss_another_tabs_work(tab: BrowserTab) {
  theirs = Draft { game: Game { ..sample.last_light(), title: "An hour’s work" } }
  tab.store(:local, "draft", json.encode(theirs), is_heard: false)
}

test "an edit in a tab that was asleep doesn't erase what another tab has made" {
  tab = open_design()
  miss_another_tabs_work(tab)
  tab.type("And win by", "Buy the rum")
  expect saved_title(tab) == "An hour’s work" and tab.value("Title") == "An hour’s work"
  expect tab.is_visible(
    "Another tab had changed the draft, so that wasn’t done. This is the latest."
  )

  tab.type("And win by", "Buy the rum")
  expect saved_title(tab) == "An hour’s work" and tab.is_visible("2 changes for the next group")
}

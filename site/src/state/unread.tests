import test_tabs { BrowserTab, css }
import ../pages { open_design }

with test_tabs

const message =
  "A saved draft couldn’t be read. The sample stands in for it, unless you’ve saved another since."

fn reopen(tab: BrowserTab) {
  tab.reload()
  tab.click("Pause")
  tab.click("Design")
}

fn saved_text(tab: BrowserTab) -> Text { tab.stored(:local, "draft") else panic("it's saved") }

// What each message's button downloads.
fn texts_on_offer(tab: BrowserTab) -> List<Text> {
  List.filled_by(tab.count(css(".unread")), i => {
    tab.click(css(".unread:nth-child({i + 1}) button", text: "Download the saved text"))
    test_tabs.wait(1s)
    tab.downloads().last()?.text() else panic("it's downloaded")
  })
}

fn ask_to_discard(tab: BrowserTab, index: Int) {
  tab.click(css(".unread:nth-child({index + 1}) button", text: "Discard it"))
}

test "a damaged draft is owned up to, and outlasts edits and reloads until it's discarded" {
  tab = open_design()
  tab.type("Title", "Lights Out")
  damaged = saved_text(tab).replace(`"name":"Chapel"`, `"name":"Tavern"`)
  tab.store(:local, "draft", damaged)
  tab.reload()
  expect tab.texts(css(".unread p")) == [message]
  tab.click("Design")
  expect tab.value("Title") == "The Last Light"

  tab.type("Title", "Second Try")
  expect texts_on_offer(tab) == [damaged]
  reopen(tab)
  expect tab.value("Title") == "Second Try" and texts_on_offer(tab) == [damaged]

  ask_to_discard(tab, 0)
  tab.click("Discard")
  expect tab.count(css(".unread")) == 0
  reopen(tab)
  expect tab.value("Title") == "Second Try" and tab.count(css(".unread")) == 0
}

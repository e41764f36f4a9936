import random
import test_tabs { BrowserTab, css, wait }
import ../pages { draft_text, open_design, saved_draft }

with test_tabs

// A tab that's frozen, or in the back/forward cache, misses what another saves.
fn miss_another_tabs_work(tab: BrowserTab) {
  theirs = Game { ..sample.last_light(), title: "An hour’s work" }
  tab.store(:local, "draft", draft_text(theirs), is_heard: false)
}

test "an edit in a tab that was asleep doesn't erase what another tab has made" {
  tab = open_design()
  miss_another_tabs_work(tab)
  tab.type("And win by", "Buy the rum")
  expect saved_draft(tab).title == "An hour’s work" and tab.value("Title") == "An hour’s work"
  expect tab.is_visible(
    "Another tab had changed the draft, so that wasn’t done. This is the latest."
  )

  tab.type("And win by", "Buy the rum")
  expect saved_draft(tab).title == "An hour’s work"
    and tab.is_visible("2 changes for the next group")
}

// Each way that the page has of saving the draft.
type Saving = revise | name | go_on_naming | refused_name | undo | redo | switch_games

fn save_by(tab: BrowserTab, saving: Saving) {
  match saving {
    :revise => tab.type("Players start in", "Jetty")
    :name | :go_on_naming => tab.press_in("Title", "x")
    :refused_name => tab.type("Title", "")
    :undo => tab.click("Undo")
    :redo => tab.click("Redo")
    :switch_games => {
      tab.click("New game")
      tab.click("Switch")
    }
  }
}

test "nothing that a tab does replaces a draft that it hasn't shown" {
  saving = each(Saving.all)
  tab = open_design()
  for room in ["Tavern", "Chapel"] { tab.type("Players start in", room) }
  tab.click("Undo")
  if saving is :go_on_naming | :refused_name { tab.type("Title", "St") }

  miss_another_tabs_work(tab)
  theirs = tab.stored(:local, "draft")
  save_by(tab, saving)
  wait(1s)
  expect tab.stored(:local, "draft") == theirs and tab.count(css(".group")) == 1
  expect tab.texts(css(".stage h2")) == ["An hour’s work"]
  expect tab.is_disabled("Undo") and tab.is_disabled("Redo")
}

test "an edit that couldn't be saved isn't taken for another tab's" {
  tab = open_design()
  tab.type("Players start in", "Tavern")
  tab.set_storage_full(true)
  tab.type("Players start in", "Chapel")
  tab.type("Title", "Lights Out")
  expect tab.is_visible("2 changes for the next group")
  tab.click("Undo")
  tab.click("Undo")
  expect tab.value("Title") == "The Last Light" and tab.is_visible("1 change for the next group")
}

test "a name that's refused leaves nothing to redo" {
  tab = open_design()
  tab.press_in("Edit Tower", "enter")
  tab.type("Name", "jetty")
  expect tab.is_visible("Another room is called “jetty”.")
  expect tab.is_disabled("Redo") and tab.is_disabled("Undo")
}

type Naming = rename | same_name | too_long | undo | redo

test "undo and redo go through just the names that were finished" {
  set_time_limit(120s)
  var steps = Naming.all.list() + Naming.all + [:rename, :undo]
  random.new(each(0..3)).shuffle(edit steps)
  tab = open_design()
  var titles: List<Text> = ["The Last Light"], at = 0
  for i, step in steps {
    match step {
      :rename => {
        titles = titles[..=at] + ["No. {i}"]
        at += 1
        tab.type("Title", titles[at])
      }
      :same_name => tab.type("Title", titles[at])
      :too_long => {
        tab.type("Title", "A")
        tab.paste("Title", "a".repeat(flaws.longest_name))
      }
      :undo => if at > 0 {
        at -= 1
        tab.click("Undo")
      }
      :redo => if at + 1 < titles.size {
        at += 1
        tab.click("Redo")
      }
    }

    expect tab.texts(css(".stage h2")) == [titles[at]]
    expect tab.is_disabled("Undo") == (at == 0)
      and tab.is_disabled("Redo") == (at + 1 == titles.size)
    tab.focus("Players start in")
  }
}

test "a saved draft that has been wiped or damaged isn't taken for another tab's" {
  tab = open_design()
  tab.type("Title", "Lights Out")
  tab.store(:local, "draft", if each(true, false) { none } else { "[1, 2]" }, is_heard: false)
  tab.type("And win by", "Buy the rum")
  expect saved_draft(tab).title == "Lights Out" and tab.is_visible("2 changes for the next group")
}

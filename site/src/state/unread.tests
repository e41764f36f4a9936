import random
import test_tabs { BrowserTab, css, wait }
import ../pages { open_design, saved_text }

with test_tabs

const message =
  "A saved draft couldn’t be read. The sample stands in for it, unless you’ve saved another since."

fn reopen(tab: BrowserTab) {
  tab.reload()
  tab.click("Pause")
  tab.click("Design")
}

// What each message's button downloads.
fn texts_on_offer(tab: BrowserTab) -> List<Text> {
  List.filled_by(tab.count(css(".unread")), i => {
    tab.click(css(".unread:nth-child({i + 1}) button", text: "Download the saved text"))
    wait(1s)
    tab.downloads().last()?.text() else panic("it's downloaded")
  })
}

fn ask_to_discard(tab: BrowserTab, index: Int) {
  tab.click(css(".unread:nth-child({index + 1}) button", text: "Discard it"))
}

test "a damaged draft is owned up to, and outlasts edits and reloads until it's discarded" {
  tab = open_design()
  tab.type("Title", "Lights Out")
  damaged = saved_text(tab).replace(`"name":"Chapel"`, `"name":"Tavern"`)
  tab.store(:local, "draft", damaged)
  tab.reload()
  expect tab.texts(css(".unread p")) == [message]
  tab.click("Design")
  expect tab.value("Title") == "The Last Light"

  tab.type("Title", "Second Try")
  expect texts_on_offer(tab) == [damaged]
  reopen(tab)
  expect tab.value("Title") == "Second Try" and texts_on_offer(tab) == [damaged]

  ask_to_discard(tab, 0)
  tab.click("Discard")
  expect tab.count(css(".unread")) == 0
  reopen(tab)
  expect tab.value("Title") == "Second Try" and tab.count(css(".unread")) == 0
}

fn open_on(text: Str) -> BrowserTab {
  tab = open_design()
  tab.store(:local, "draft", text)
  reopen(tab)
  tab
}

test "there's no message with nothing saved, or with a draft that can be read" {
  tab = open_design()
  expect tab.count(css(".unread")) == 0
  tab.type("Title", "Lights Out")
  reopen(tab)
  expect tab.count(css(".unread")) == 0
}

test "no number of later texts pushes out an earlier one" {
  set_time_limit(120s)
  tab = open_design()
  damaged = List.filled_by(40, i => "Damaged {i}")
  for i, text in damaged {
    tab.store(:local, "draft", text, is_heard: false)
    tab.type("Title", "{i}")
  }

  reopen(tab)
  expect texts_on_offer(tab).sorted() == damaged.sorted()
}

test "a text that leaves the browser no room for a copy is kept, and its discard saves the edit" {
  set_time_limit(120s)
  huge = "x".repeat(3_000_000)
  tab = open_on(huge)

  // Measuring moves the test to Chromium, whose storage has a real limit.
  expect not tab.overflows_horizontally(css("html"))
  tab.type("Title", "Second Try")
  expect tab.is_visible("Your changes couldn't be saved on this device.")
  expect saved_text(tab) == huge and texts_on_offer(tab) == [huge]

  ask_to_discard(tab, 0)
  tab.click("Discard")
  reopen(tab)
  expect tab.value("Title") == "Second Try" and tab.count(css(".unread")) == 0
}

test "one tab discards a text while another edits, and both keep the edit and lose the message" {
  one = open_on("Damaged")
  other = open_design()
  ask_to_discard(one, 0)
  other.type("Title", "Second Try")
  wait(1s)
  expect texts_on_offer(other) == ["Damaged"]

  one.click("Discard")
  wait(1s)
  for tab in [one, other] {
    expect tab.value("Title") == "Second Try" and tab.count(css(".unread")) == 0
  }
}

test "a discard doesn't take another text that has come meanwhile" {
  tab = open_on("Damaged")
  ask_to_discard(tab, 0)
  tab.store(:local, "draft", "From a newer page", is_heard: false)
  tab.click("Discard")
  reopen(tab)
  expect texts_on_offer(tab) == ["From a newer page"]
}

type Damage = cut_short | flawed | emptied | prose | another_shape

fn damaged_by(damage: Damage, text: Str) -> Text {
  match damage {
    :cut_short => text.first_bytes(200)
    :flawed => text.replace(`"start":0`, `"start":60`)
    :emptied => ""
    :prose => " “Café” 🐟\r\n\t{text}\n"
    :another_shape => "[{text}]"
  }
}

type Step =
  | damage_and_reload
  | damage_behind_its_back
  | edit_draft
  | edit_when_full
  | switch_games
  | reload
  | decline
  | discard

test "every text that can't be read is on offer, to the letter, until its discard is confirmed" {
  set_time_limit(120s)
  var rng = random.new(each(0..4))
  var steps = Step.all.list() + Step.all + [:damage_and_reload]
  rng.shuffle(edit steps)
  tab = open_design()
  var kept = List<Text>()
  for i, step in [Step.damage_and_reload] + steps {
    match step {
      :damage_and_reload | :damage_behind_its_back => {
        tab.type("Title", "Good {i}")
        damaged = damaged_by(Damage.all[rng.below(Damage.all.size)], saved_text(tab))
        tab.store(:local, "draft", damaged, is_heard: rng.chance(0.5))
        if not kept.has(damaged) { kept.push(damaged) }
        if step == :damage_behind_its_back { tab.type("Title", "Unaware {i}") }
        reopen(tab)
      }
      :edit_draft => tab.type("Title", "Edit {i}")
      :edit_when_full => {
        tab.set_storage_full(true)
        tab.type("Title", "Full {i}")
        expect tab.texts(css(".stage h2")) == ["Full {i}"]
        reopen(tab)
        tab.set_storage_full(false)
      }
      :switch_games => {
        tab.click("Sample")
        tab.click("Switch")
      }
      :reload => reopen(tab)
      :decline => if not kept.is_empty() {
        ask_to_discard(tab, 0)
        tab.press("escape")
        reopen(tab)
      }
      :discard => if not kept.is_empty() {
        (index, title) = (rng.below(kept.size), tab.value("Title"))
        doomed = texts_on_offer(tab)[index]
        kept.retain(text => text != doomed)
        ask_to_discard(tab, index)
        tab.click("Discard")
        if rng.chance(0.5) { reopen(tab) }
        expect tab.value("Title") == title
      }
    }

    expect texts_on_offer(tab).sorted() == kept.sorted()
  }
}

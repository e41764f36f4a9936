import json
import random
import test_tabs { css, open_tab, wait }
import ../pages {
  audit, finished_sample, open_design, open_group, open_saved, play_to_the_end, register_of,
  saved_text, tally,
}
import ../rules/fixtures { plans_for }
import ../rules/plans
import ../rules/traps

with test_tabs

test "after a reload, earlier groups have their results and the latest plays again" {
  tab = open_tab("/")
  wait(12s)
  tab.click("Let them keep the herring")
  tab.click("Send in a new group")
  tab.click("Watch group 1")
  tab.click("Move the matches across")

  tab.reload()
  tab.click("Pause")
  wait(5s)
  expect tab.texts(css(".group small"))
    == ["version 1", "5 of 40 won", "finished", "version 2", "0 of 40 won", "turn 0"]
  expect tab.is_visible("1 change for the next group")
  tab.click("Watch group 1")
  expect tally(tab) == ["5", "0", "23", "12", "0"]
}

test "two tabs share the draft and the groups, and neither can undo the other's edit" {
  one = open_design()
  other = open_design()
  one.type("Title", "Lights Out")
  wait(1s)
  other.type("And win by", "Buy the rum")
  wait(1s)
  expect audit(one) == "It can be won, in 4 moves at best." and one.is_disabled("Undo")

  one.click("Send in a new group")
  other.click("Send in a new group")
  wait(1s)
  for tab in [one, other] {
    expect tab.texts(css(".group b")) == ["Group 1", "Group 2", "Group 3"]
  }
}

test "saved text that isn't a playable game is set aside for the sample" {
  tab = open_design()
  tab.type("Title", "Lights Out")
  tab.store(:local, "draft", saved_text(tab).replace(`"start":0`, `"start":60`))
  tab.reload()
  tab.click("Design")
  expect tab.value("Title") == "The Last Light"
}

test "editing and new groups still work when the browser's storage is full" {
  tab = open_design()
  tab.set_storage_full(true)
  tab.type("And win by", "Buy the rum")
  tab.click("Send in a new group")
  expect tab.texts(css(".group small"))[3] == "version 2"
}

test "a dismissal doesn't take a newer group that has been given the same number" {
  tab = open_group(traps.ferry(), 4)
  tab.click("Compare")
  tab.click("Dismiss group 1")
  theirs = register_of(plans_for([(traps.goat(), 4)]))
  tab.store(:local, "groups", theirs, is_heard: false)
  tab.click("Dismiss")
  expect tab.stored(:local, "groups") == theirs
}

test "a dismissed group's number and luck aren't used again, until the game is switched" {
  set_time_limit(180s)
  tab = open_tab("/")
  tab.click("Send in a new group")
  play_to_the_end(tab)
  tab.click("Compare")
  expect tab.texts(css("article h3"))[0] == "Group 2" and tab.texts(css("article dd"))[0] == "15%"

  pages.dismiss(tab, 2)
  tab.reload()
  tab.click("Send in a new group")
  expect tab.texts(css(".group b")) == ["Group 1", "Group 3"]
  play_to_the_end(tab)
  tab.click("Compare")
  expect tab.texts(css("article dd"))[..3] == ["23%", "50%", "28%"]
  expect tab.is_visible("A typical win took 104 turns.")

  for number in [1, 3] { pages.dismiss(tab, number) }
  sender = if each(true, false) { tab } else { open_tab("/") }
  sender.click("Send in a new group")
  expect sender.texts(css(".group b")) == ["Group 4"]

  sender.click("Design")
  sender.click("Sample")
  sender.click("Switch")
  sender.click("Map")
  play_to_the_end(sender)
  expect sender.texts(css(".group b")) == ["Group 1"]
  expect tally(sender) == ["5", "0", "23", "12", "0"]
}

test "a dismissal frees its group's version number, but not the group's own" {
  set_time_limit(180s)
  tab = finished_sample()
  tab.click("Let them keep the herring")
  tab.click("Send in a new group")
  expect tab.texts(css("#group-2 small"))[0] == "version 2"

  pages.dismiss(tab, 2)
  for label in ["Undo", "Map", "Make it two-way", "Send in a new group"] { tab.click(label) }
  play_to_the_end(tab)
  tab.click("Compare")
  expect tab.texts(css("article.series-2 :is(h3, header small, dd)"))[..3]
    == ["Group 3", "version 2", "18%"]

  for label in ["Undo", "Send in a new group", "Pause", "Compare"] { tab.click(label) }
  expect tab.texts(css("article.series-3 :is(h3, header small, li)"))
    == ["Group 4", "version 1, still playing", "Made Jetty → Island Beach one-way"]
}

type Step = send | dismiss_latest | dismiss_any | reload | new_game

test "whatever two tabs do, the groups that they send in are numbered 1, 2, 3 and so on" {
  set_time_limit(180s)
  var rng = random.new(each(0..3)), listed: List<Int> = [1], sent = 1
  tabs = [open_group(traps.ferry(), 4), open_tab("/")]
  for tab in tabs { tab.set_frame_rate(1) }
  var steps = Step.all.list() + Step.all[..3] + [:send, :send, :dismiss_latest]
  rng.shuffle(edit steps)
  for step in steps + [Step.send] {
    tab = tabs[rng.below(2)]
    match step {
      :send => {
        sent += 1
        listed.push(sent)
        tab.click("Send in a new group")
      }
      :dismiss_latest => if listed.pop() is some(number) { pages.dismiss(tab, number) }
      :dismiss_any => if not listed.is_empty() {
        pages.dismiss(tab, listed.remove(rng.below(listed.size)))
      }
      :reload => tab.reload()
      :new_game => {
        listed.clear()
        sent = 0
        for label in ["Design", "New game", "Switch"] { tab.click(label) }
      }
    }

    wait(100ms)
    for one in tabs {
      expect one.texts(css(".group b")) == listed.map(number => "Group {number}")
    }
  }
}

test "a dismissed group's number isn't used again when the browser's storage is full" {
  tab = open_group(traps.ferry(), 4)
  tab.set_storage_full(true)
  tab.click("Send in a new group")
  pages.dismiss(tab, 2)
  tab.click("Send in a new group")
  expect tab.texts(css(".group b")) == ["Group 1", "Group 3"]
}

test "a tab that has missed another's group and its dismissal doesn't use that number again" {
  one_group = plans_for([(traps.ferry(), 4)])
  tab = open_saved(one_group)
  tab.store(:local, "groups", register_of(one_group, highest_dismissed: 2), is_heard: false)
  tab.click("Send in a new group")
  expect tab.texts(css(".group b")) == ["Group 1", "Group 3"]
}

test "groups that were saved with no record of dismissals keep their numbers and their luck" {
  set_time_limit(120s)
  third = plans.Plan { number: 3, version: 1, size: 40, game: sample.last_light() }
  tab = open_tab("/")
  tab.store(:local, "groups", `{"plans":` + json.encode([third]) + "}", is_heard: false)
  tab.reload()
  play_to_the_end(tab)
  expect tally(tab) == ["9", "0", "20", "11", "0"]

  pages.dismiss(tab, 3)
  tab.click("Send in a new group")
  expect tab.texts(css(".group b")) == ["Group 4"]
}

import json
import test_tabs { BrowserTab, css, open_tab, wait }
import ../pages {
  audit, draft_text, finished_sample, open_group, play_through, play_to_the_end, saved_draft, tally,
  ticks,
}
import ../rules/edits
import ../rules/game { Game }
import ../rules/sample
import ../rules/traps

with test_tabs

// It's empty if there's no button.
fn label(tab: BrowserTab) -> Text { tab.texts(css(".make-all")).join("") }

fn with_three_hints() -> Game {
  var game = sample.last_light()
  game.puzzles[sample.open_chest].has_hint = true
  game.items[sample.iron_key].has_hint = true
  game.puzzles[sample.lure_seal].has_hint = true
  game
}

fn with_five_remedies() -> Game {
  var game = with_three_hints()
  game.puzzles[sample.feed_cat].uses_up = []
  game.items[sample.matches].room = sample.beach
  game
}

test "one press makes the sample's five remedies, and leaves the groups alone" {
  set_time_limit(120s)
  tab = finished_sample()
  groups = tab.stored(:local, "groups")
  tab.click(each("Map", "Players"))
  expect tab.texts(css(".make-all:has(+ .dead-ends)")) == ["Make 5 remedies"]
  tab.click("Make 5 remedies")
  expect saved_draft(tab) == with_five_remedies()
  expect label(tab) == "" and tab.is_visible("Made 5 remedies.")
  expect ticks(tab) == [
    "Let them keep the herring",
    "Move the matches across",
    "Add a hint",
    "Add a hint",
    "Add a hint",
  ]
  expect tally(tab) == ["5", "0", "23", "12", "0"] and tab.count(css(".group")) == 1
  expect tab.stored(:local, "groups") == groups

  tab.click("5 changes for the next group")
  expect tab.texts(css(".pending li")) == [
    "Moved the matches to Island Beach",
    "Added a hint for the iron key",
    "“Feed the cat” uses up nothing",
    "Added a hint for “Lure the seal”",
    "Added a hint for “Open the sea chest”",
  ]

  tab.press("escape")
  tab.click("Design")
  expect audit(tab) == "It can be won, in 27 moves at best."
}

test "a press is one edit to undo and redo, and outlasts a reload" {
  set_time_limit(120s)
  tab = finished_sample()
  tab.click("Make 5 remedies")
  tab.click("Undo")
  expect tab.is_visible("No changes since the last group") and label(tab) == "Make 5 remedies"
  expect tab.is_disabled("Undo")
  expect json.encode(saved_draft(tab)) == json.encode(sample.last_light())

  tab.click("Redo")
  expect ticks(tab).size == 5 and tab.is_disabled("Redo")
  tab.reload()
  play_to_the_end(tab)
  expect saved_draft(tab) == with_five_remedies() and ticks(tab).size == 5 and label(tab) == ""
}

test "a bottleneck whose group already had its hint gets a clearer clue" {
  set_time_limit(120s)
  tab = finished_sample()
  tab.click("Make 5 remedies")
  tab.click("Send in a new group")
  play_to_the_end(tab)
  expect tally(tab)[0] == "40" and tab.count(css(".dead-ends article")) == 0
  expect tab.texts(css(".bottlenecks h3"))
    == ["Bribe the boatman", "Find the matches", "Open the sea chest"]

  tab.click("Make 3 remedies")
  var expected = with_five_remedies()
  expected.puzzles[sample.bribe_boatman].has_hint = true
  expected.items[sample.matches].has_hint = true
  expected.puzzles[sample.open_chest].clue = :obvious
  expect saved_draft(tab) == expected
}

test "a press goes by the bottlenecks that are shown" {
  set_time_limit(120s)
  tab = finished_sample()
  tab.click("Show 5 more")
  expect label(tab) == "Make 10 remedies"
  tab.click("Show just the three worst")
  expect label(tab) == "Make 5 remedies"

  tab.click("Show 5 more")
  tab.click("Make 10 remedies")
  var expected = with_five_remedies()
  for id in [sample.bribe_boatman, sample.rig_boat, sample.buy_rum] {
    expected.puzzles[id].has_hint = true
  }

  for id in [sample.coin, sample.matches] { expected.items[id].has_hint = true }

  expect saved_draft(tab) == expected and ticks(tab).size == 10
}

test "a card that has a tick is passed over, and an undo leaves that tick" {
  set_time_limit(120s)
  tab = finished_sample()
  tab.click("Make it two-way")
  tab.click("Unhide it: Find the iron key")
  mine = saved_draft(tab)

  tab.click("Make 3 remedies")
  var expected = copy mine
  expected.puzzles[sample.feed_cat].uses_up = []
  for id in [sample.open_chest, sample.lure_seal] { expected.puzzles[id].has_hint = true }

  expect saved_draft(tab) == expected
  tab.click("Undo")
  expect saved_draft(tab) == mine and ticks(tab) == ["Make it two-way", "Unhide it"]
}

test "a press passes over a cause that wasn't found" {
  set_time_limit(120s)
  tab = finished_sample()
  tab.type("Look ahead", "1")
  wait(2s)
  expect tab.texts(css(".dead-ends h3")) == ["Cause not found"]
  tab.click("Make 3 remedies")
  expect saved_draft(tab) == with_three_hints()
}

test "a press passes over the card of a puzzle that has been renamed" {
  set_time_limit(120s)
  tab = finished_sample()
  tab.click("Design")
  tab.click("Edit “Feed the cat”")
  tab.type("Name", "Feed the tabby")
  tab.click("Map")

  tab.click("Make 4 remedies")
  var expected = with_five_remedies()
  expected.puzzles[sample.feed_cat].name = "Feed the tabby"
  expected.puzzles[sample.feed_cat].uses_up = [sample.herring]
  expect saved_draft(tab) == expected
  tab.click("Undo")
  expect tab.is_visible("1 change for the next group")
}

test "the ferry's two dead ends share one remedy" {
  set_time_limit(120s)
  tab = open_group(traps.ferry(), 40)
  expect label(tab) == ""
  play_to_the_end(tab)
  expect tab.texts(css(".dead-ends footer")) == ["Make it two-way", "Make it two-way"]
  expect tab.texts(css(".bottlenecks h3")) == ["Explore the cave"]
  expect label(tab) == "Make 2 remedies"

  if each(true, false) {
    tab.click("Add a hint: Explore the cave")
    tab.click("Make 1 remedy")
    expect tab.is_visible("Made 1 remedy.")
  } else {
    tab.click("Make 2 remedies")
  }

  // The door puts the coin's move on offer, but its card has a tick by then.
  var expected = traps.ferry()
  expected.doors[1].is_one_way = false
  expected.puzzles[expected.goal].has_hint = true
  expect saved_draft(tab) == expected and label(tab) == ""
}

test "while the group plays, the number follows the cards, and is what a press makes" {
  set_time_limit(120s)
  tab = open_tab("/")
  tab.set_frame_rate(1)
  tab.click("20×")
  var presses = 0
  while not tab.is_visible("finished") {
    wait(200ms)
    untouched = tab.count(css("article:has(footer button):not(:has(.made))"))
    if untouched == 0 {
      expect label(tab) == ""
      continue
    }

    before = ticks(tab).size
    tab.click("Make {untouched.with_noun("remedy", "remedies")}")
    expect ticks(tab).size == before + untouched and label(tab) == ""
    presses += 1
  }

  expect presses >= 3 and tally(tab) == ["5", "0", "23", "12", "0"]
  for _ in 0..presses { tab.click("Undo") }

  expect saved_draft(tab) == sample.last_light() and tab.is_disabled("Undo")
}

test "a tab that has missed another's change makes nothing, and doesn't say that it has" {
  set_time_limit(120s)
  tab = finished_sample()
  var theirs = sample.last_light()
  edits.remove_item(edit theirs, sample.iron_key)
  tab.store(:local, "draft", draft_text(theirs), is_heard: false)

  tab.click("Make 5 remedies")
  expect saved_draft(tab) == theirs and ticks(tab).is_empty() and tab.is_disabled("Undo")
  expect tab.is_visible(
    "Another tab had changed the draft, so that wasn’t done. This is the latest."
  )
  expect not tab.screen().contains("Made ")

  tab.click("Make 4 remedies")
  expect ticks(tab).size == 4 and tab.screen().contains("Made 4 remedies.")
}

test "the button follows a press in another tab, and its undo" {
  set_time_limit(120s)
  first = finished_sample()
  second = finished_sample()
  expect label(first) == "Make 5 remedies"
  second.click("Make 5 remedies")
  wait(1s)
  expect label(first) == "" and ticks(first).size == 5

  second.click("Undo")
  wait(1s)
  first.click("Make 5 remedies")
  wait(1s)
  expect saved_draft(second) == with_five_remedies() and label(second) == ""
}

test "where two moves don't go together, the second card's door is made two-way" {
  set_time_limit(120s)
  tab = play_through([traps.orchard(), traps.separate_roads()][each(0, 1)])
  firsts = tab.texts(css(".dead-ends footer button:first-child"))
  expect firsts.size == 2 and firsts.all(first => first.starts_with("Move "))
  count = tab.count(css(".side article"))

  tab.click("Make {count} remedies")
  expect tab.texts(css(".dead-ends article:first-of-type .made"))[0] == firsts[0]
  expect tab.texts(css(".dead-ends article:last-of-type .made")) == ["Make it two-way"]
  expect tab.is_visible("{count} changes for the next group") and label(tab) == ""
  tab.click("Design")
  expect audit(tab).starts_with("It can be won")
}

fn put(tab: BrowserTab, item: Str, room: Str) {
  tab.click("Design")
  tab.click("Edit the {item}")
  tab.type("Lies in", room)
  tab.click("Map")
}

test "a dead end whose missing item has been moved is passed over, cured or not" {
  set_time_limit(120s)
  tab = finished_sample()
  (name, room) = each(("Cottage", sample.cottage), ("Graveyard", sample.graveyard))
  put(tab, "matches", name)
  mine = saved_draft(tab)
  expect label(tab) == "Make 4 remedies"

  tab.click("Make 4 remedies")
  var expected = with_five_remedies()
  expected.items[sample.matches].room = room
  expect saved_draft(tab) == expected and label(tab) == ""
  expect tab.is_enabled("Move the matches across") and tab.is_enabled("Make it two-way")
  tab.click("Undo")
  expect saved_draft(tab) == mine

  put(tab, "matches", "Chapel")
  expect label(tab) == "Make 5 remedies"
}

test "where a missing item's move is another card's tick, a press makes the door two-way" {
  set_time_limit(120s)
  tab = play_through(traps.joined_banks())
  left = tab.texts(css(".dead-ends h3")).find("Camp → Left bank") else panic("it has a card")
  tab.click(css(".dead-ends article:nth-of-type({left + 1}) button", text: "Move the key across"))
  tab.click("Make 1 remedy")
  var expected = traps.joined_banks()
  expected.items[0].room = 1
  expected.doors[1].is_one_way = false
  expect saved_draft(tab) == expected
}

test "a press leaves three moved items where they are, and still makes their other remedies" {
  set_time_limit(120s)
  tab = finished_sample()
  put(tab, "iron key", "Cottage")
  put(tab, "herring", "Tavern")
  put(tab, "matches", "Jetty")
  expect label(tab) == "Make 4 remedies"
  tab.click("Show 5 more")
  tab.click("Make 9 remedies")
  expect tab.is_visible("12 changes for the next group")

  var expected = with_three_hints()
  expected.items[sample.iron_key].room = sample.cottage
  expected.items[sample.herring].room = sample.tavern
  expected.items[sample.matches].room = sample.jetty
  expected.puzzles[sample.feed_cat].uses_up = []
  for id in [sample.coin, sample.matches] { expected.items[id].has_hint = true }
  for id in [sample.bribe_boatman, sample.rig_boat, sample.buy_rum] {
    expected.puzzles[id].has_hint = true
  }

  expect saved_draft(tab) == expected
}

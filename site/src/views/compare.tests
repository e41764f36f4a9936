import test_tabs { BrowserTab, css, open_tab, wait }
import ../pages {
  dismiss, finished_sample, is_inside, open_design, open_group, open_saved, pick, play_to_the_end,
}
import ../rules/fixtures
import ../rules/pilgrimage
import ../rules/plans { Register }
import ../rules/sample

with test_tabs

// The first group plays the sample, and a second plays it with the herring kept.
fn two_groups(size: Int = 20) -> BrowserTab {
  tab = finished_sample()
  tab.click("Let them keep the herring")
  tab.type("Group size", "{size}")
  tab.click("Send in a new group")
  tab.click("Pause")
  tab.click("Compare")
  tab
}

test "the table, the chart and the summaries give each group's progress" {
  set_time_limit(120s)
  tab = two_groups()

  // Of the first 40, 8 fed the cat, 9 gave up on the key and 14 on the chest. Of the 4 who left the
  // matches, only one opened the chest.
  expect tab.texts(css(".figures tr:has(.of) > :nth-child(2)")) == [
    "100%40 of 40", "100%40 of 40", "100%40 of 40", "80%32 of 40", "58%23 of 40", "58%23 of 40",
    "15%6 of 40", "13%5 of 40", "20%8 of 40",
  ]

  expect tab.texts(css(".figures tr:has(.of) > :nth-child(3)")) == List.filled(9, Text("0%0 of 20"))

  // The chart has 100% at a height of 14, and each of the 40 who drops out lowers the line by 5.
  expect tab.attribute(css(".series-0 polyline"), "points")
    == "78,14 168.3,14 258.5,14 348.8,14 439,54 529.3,99 619.5,99 709.8,184 800,189"
  expect tab.texts(css(".milestone"))[3] == "Lure the seal"
  expect tab.texts(css("article.series-0 dd")) == ["13%", "58%", "30%", "0%"]

  // The five winners took 100, 118, 141, 147 and 182 turns.
  expect tab.texts(css("article.series-0 p")) == ["A typical win took 141 turns."]
  expect tab.texts(css("article.series-1 :is(p, li)"))
    == ["Changed since group 1:", "“Feed the cat” uses up nothing"]
}

test "puzzles that do nothing are listed as off the way, which isn't called the shortest" {
  set_time_limit(120s)
  tab = open_group(fixtures.sample_with_idle_puzzles(), 4)
  tab.click("Compare")
  expect tab.texts(css(".figures tr:has(.of) > :first-child"))[7..]
    == ["Light the lamp", "Feed the cat (off the way)"].map(text => Text(text))
      + List.filled_by(6, i => "Idle {i + 1} (off the way)")
  expect tab.count(css(".milestone")) == 8
}

test "the legend's colors repeat every six group numbers" {
  set_time_limit(120s)
  tab = finished_sample()
  for _ in 0..6 { tab.click("Send in a new group") }
  tab.click("Pause")
  tab.click("Compare")
  expect tab.texts(css(".legend .series-0")) == ["Group 1", "Group 7"]
  for color in 1..6 {
    expect tab.texts(css(".legend .series-{color}")) == ["Group {color + 1}"]
  }
}

test "a group is only dismissed once that's confirmed" {
  tab = open_tab("/")
  tab.click("Send in a new group")
  tab.click("Pause")
  tab.click("Compare")
  tab.click("Dismiss group 2")
  tab.press("escape")
  expect tab.texts(css(".group b")) == ["Group 1", "Group 2"]

  tab.click("Dismiss group 2")
  tab.click("Dismiss")
  expect tab.texts(css(".group[aria-pressed=true] b")) == ["Group 1"]
    and tab.count(css(".series")) == 1
}

test "a group is charted by its own size and version, and compared with the one before it" {
  set_time_limit(120s)
  tab = open_design()
  tab.type("And win by", "Buy the rum")
  tab.click("Send in a new group")
  tab.click("Design")
  tab.click("Edit the silver coin")
  tab.type("Lies in", "Tavern")
  tab.type("How easy to spot", "In plain sight")
  tab.click("Edit “Buy the rum”")
  tab.type("Name", "Buy a round")
  tab.type("Group size", "20")
  tab.click("Send in a new group")
  wait(15s)
  tab.click("Compare")

  expect tab.attribute(css(".series-2 polyline"), "points") == "78,14 800,14"
  expect tab.texts(css(".figures tr:has(.of) > :nth-child(n + 2)"))[..3]
    == ["not in this version", "not in this version", "100%20 of 20"]
  expect tab.texts(css("article.series-1 li")) == ["Win by “Buy the rum”"]
  expect tab.texts(css("article.series-2 li")) == [
    "Moved the silver coin to Tavern",
    "Left the silver coin in plain sight",
    "“Buy the rum” is now “Buy a round”",
  ]
}

test "a puzzle that has been renamed or deleted keeps its row for the groups that played it" {
  set_time_limit(120s)
  tab = open_design()
  tab.click("Edit “Light the lamp”")
  tab.type("Name", "Light it")
  tab.click("Edit “Feed the cat”")
  tab.click("Delete")
  tab.click("Send in a new group")
  tab.click("Pause")
  tab.click("Compare")
  expect tab.texts(css(".figures tr:has(.of)"))[7..] == [
    "Light it not in this version 0%0 of 40",
    "Feed the cat 0%0 of 40 not in this version",
    "Light the lamp 0%0 of 40 not in this version",
  ]
}

// What each group's summary says of luck, with the latest group's first.
fn comparisons(tab: BrowserTab) -> List<Text> {
  tab.click("Compare")
  tab.texts(css(".luck"))
}

test "once a group has finished, its summary says whether its gain could be luck" {
  set_time_limit(180s)
  tab = two_groups(size: 40)
  tab.click("Play")
  wait(1s)
  expect comparisons(tab).is_empty()
  play_to_the_end(tab)
  second =
    "28% won, against 13% of group 1. This could be luck, and larger groups would tell better."
  expect comparisons(tab) == [second] and tab.is_visible("11 of 40 won")

  tab.click("Watch group 2")
  for subject in ["Find the iron key", "Open the sea chest"] { tab.click("Add a hint: {subject}") }
  tab.click("Send in a new group")
  play_to_the_end(tab)
  expect comparisons(tab)
    == ["90% won, against 28% of group 2. More won, and this is unlikely to be luck.", second]
  expect tab.is_visible("36 of 40 won") and tab.count(css("article.series-0 .luck")) == 0
  expect not tab.has_text(css(".side footer"), "a little")
}

test "on the same version any difference is luck, from whichever group is listed before" {
  set_time_limit(180s)
  tab = open_tab("/")
  for _ in 0..4 { tab.click("Send in a new group") }
  tab.click("Compare")
  for number in 2..=4 {
    tab.click("Dismiss group {number}")
    tab.click("Dismiss")
  }

  play_to_the_end(tab)
  expect tab.is_visible("5 of 40 won") and tab.is_visible("14 of 40 won")
  expect comparisons(tab)
    == ["35% won, against 13% of group 1. They played the same version, so any difference is luck."]
}

test "a group that finishes first waits for the one before it, and is compared by its share" {
  set_time_limit(120s)
  tab = open_design()
  tab.type("And win by", "Buy the rum")
  tab.click("Edit the silver coin")
  tab.type("How easy to spot", "In plain sight")
  tab.type("Group size", "20")
  tab.click("Send in a new group")
  expect test_tabs.becomes_true(30s, () => tab.is_visible("finished"))
  expect comparisons(tab).is_empty()
  expect tab.texts(css("article header small")) == ["version 2", "version 1, still playing"]

  tab.click("Undo")
  tab.click("Undo")
  tab.click("Send in a new group")
  play_to_the_end(tab)
  expect ["5 of 40 won", "20 of 20 won", "4 of 20 won"].all(text => tab.is_visible(text))
  expect comparisons(tab) == [
    "20% won, against 100% of group 2. Fewer won, and this is unlikely to be luck.",
    "100% won, against 13% of group 1. More won, and this is unlikely to be luck.",
  ]
}

const nothing_changed = "Nothing that affects play changed, so any difference is luck."

fn move_the_lamp_room(tab: BrowserTab) {
  tab.click("Design")
  tab.press_in("Edit Lamp Room", "enter")
  tab.click("Move east")
}

test "a room that's moved on the map gets no credit, however many more win" {
  set_time_limit(240s)
  tab = open_design()
  tab.type("Group size", "100")
  for _ in 0..2 { tab.click("Send in a new group") }
  tab.click("Pause")
  move_the_lamp_room(tab)
  tab.click("Send in a new group")
  dismiss(tab, 3)
  play_to_the_end(tab)
  expect comparisons(tab)[0] == "30% won, against 17% of group 2. {nothing_changed}"
  expect tab.texts(css("article.series-3 :is(h3, header small, li)"))
    == ["Group 4", "version 2", "Rearranged the map"]
}

test "names, scenery, and doors that are put back as they were get no credit" {
  set_time_limit(180s)
  tab = open_design()
  tab.type("Title", "Lights Out")
  tab.click("Edit the herring")
  tab.type("Name", "kipper")
  tab.press_in("Edit Jetty", "enter")
  tab.click("woods")
  for way in ["Only out", "Both ways"] { tab.type("Way to Market", way) }
  tab.press_in("Edit Tavern", "enter")
  tab.click("Remove the door to Market")
  pick(tab, "Add a door", "Market")
  tab.click("Send in a new group")
  play_to_the_end(tab)
  expect comparisons(tab) is [only] and only.ends_with("of group 1. {nothing_changed}")
}

test "a remedy that comes with a moved room still goes by the counts" {
  set_time_limit(180s)
  (remedy, expected) = each(
    (
      "Make 5 remedies",
      "100% won, against 13% of group 1. More won, and this is unlikely to be luck.",
    ),
    (
      "Add a hint: Lure the seal",
      "13% won, against 13% of group 1. This could be luck, and larger groups would tell better.",
    ),
  )

  tab = finished_sample()
  move_the_lamp_room(tab)
  tab.click("Map")
  tab.click(remedy)
  tab.click("Send in a new group")
  play_to_the_end(tab)
  expect comparisons(tab) == [expected]
}

fn expect_to_fit(tab: BrowserTab) {
  tab.resize(1440, 900)
  tab.click("Compare")
  expect tab.bounding_box(css(".console")).height <= 900.0
  expect is_inside(tab, ".comparison", ".console") and is_inside(tab, ".figures", ".comparison")
  expect is_inside(tab, ".side", ".console") and not tab.overflows_horizontally(css("html"))
}

test "with twelve groups Compare fits the window, and its cells are whole" {
  set_time_limit(180s)
  var game = sample.last_light()
  game.puzzles[sample.bribe_boatman].name = "W".repeat(40)
  var register = Register()
  for i in 0..12 {
    register.add(game, if i == 0 { 100 } else { 2 })
  }

  tab = open_saved(register.plans)
  tab.set_frame_rate(1)
  wait(5s)
  expect_to_fit(tab)
  expect tab.is_visible("100 of 100") and tab.overflows_horizontally(css(".figures"))
  for row in 1..=9 {
    for column in [1, 2, 13] {
      cell = ".figures :nth-child({row} of tr:has(.of)) > :nth-child({column})"
      expect not tab.overflows_horizontally(css(cell))
    }
  }
}

test "with forty puzzles Compare fits the window, and its table scrolls to the last" {
  set_time_limit(120s)
  tab = open_group(pilgrimage.plain(), 1)
  expect_to_fit(tab)
  tab.scroll_by(css(".figures"), 0, 5000)
  wait(1s)
  last = ".figures :nth-last-child(1 of tr:has(.of)) > :first-child"
  expect tab.texts(css(last)) == ["Gate 4"] and is_inside(tab, last, ".comparison")
}

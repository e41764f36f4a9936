// Steps and questions that the page's tests share.
import json { Json }
import test_tabs { BrowserTab, css, open_blank_tab, open_tab, role, wait }
import ./rules/fixtures { plans_for }
import ./rules/game { Game }
import ./rules/group { Group }
import ./rules/names
import ./rules/plans { GroupSize, Plan, Playable }

pub fn play_to_the_end(tab: BrowserTab) {
  tab.set_frame_rate(1)
  tab.click("20×")
  if tab.count(css(`button[aria-label="Play"]`)) > 0 { tab.click("Play") }
  wait(20s)
}

// A fresh page, on which the sample's first group has finished.
pub fn finished_sample() -> BrowserTab {
  tab = open_tab("/")
  play_to_the_end(tab)
  tab
}

// The counts of those who have won, are on their way, are stuck, can't win and are unknown.
pub fn tally(tab: BrowserTab) -> List<Text> { tab.texts(css(".tally .count")) }

// The remedies that have a tick, from the top card down.
pub fn ticks(tab: BrowserTab) -> List<Text> { tab.texts(css("article button.made:has(svg)")) }

pub fn open_design() -> BrowserTab {
  tab = open_tab("/")
  tab.click("Pause")
  tab.click("Design")
  tab
}

pub fn dismiss(tab: BrowserTab, number: Int) {
  tab.click("Compare")
  tab.click("Dismiss group {number}")
  tab.click(css(".confirm-buttons button", text: "Dismiss"))
}

pub fn audit(tab: BrowserTab) -> Text { tab.texts(css(".audit")).join("") }

pub fn pick(tab: BrowserTab, field: Str, name: Str) {
  tab.type(role(:field, field), name)
  tab.click(role(:option, name))
}

pub fn open_text(tab: BrowserTab, text: Str) {
  tab.add_file("game.json", "application/json", text.bytes)
  tab.type(css("input[type=file]"), "game.json")
  wait(1s)
}

// Opens the game from a file, and shows the map once its first group has finished.
pub fn play_through(game: Game) -> BrowserTab {
  tab = open_design()
  open_text(tab, json.encode(game))
  tab.click("Switch")
  tab.click("Map")
  play_to_the_end(tab)
  tab
}

data Saved is Json { game: Playable }

// How the page saves this draft.
pub fn draft_text(game: Game) -> Text { json.encode(Saved { game }) }

pub fn saved_text(tab: BrowserTab) -> Text {
  tab.stored(:local, "draft") else panic("the draft is saved")
}

pub fn saved_draft(tab: BrowserTab) -> Game { json.decode<Saved>(saved_text(tab)).game }

// How the page saves these plans.
pub fn register_of(plans: List<Plan>, highest_dismissed: u32 = 0) -> Text {
  `{"plans":` + json.encode(plans) + `,"highest_dismissed":` + "{highest_dismissed}}"
}

// Opens the page as if it had saved these groups, with the first's game for the draft. Play is
// paused.
pub fn open_saved(plans: List<Plan>) -> BrowserTab {
  tab = open_blank_tab()
  tab.visit("/")
  tab.store(:local, "groups", register_of(plans), is_heard: false)
  tab.store(:local, "draft", draft_text(plans[0].game), is_heard: false)
  tab.reload()
  tab.click("Pause")
  tab
}

// Opens the page as if it had saved one group on this game. Play is paused.
pub fn open_group(game: Game, size: GroupSize) -> BrowserTab {
  open_saved(plans_for([(game, size)]))
}

// The map has each of this group's players in their room, with their standing.
pub fn expect_crowd(tab: BrowserTab, group: Group) {
  expect tab.count(css(".walker")) == group.players.size
  for index, player in group.players {
    room = group.game().rooms[player.position().room]
    label = "{names.of_player(index)}, {room.name}: {group.standing(index).label}"
    expect tab.count(css(`.walker[aria-label="` + label + `"]`)) == 1
  }
}

pub fn is_inside(tab: BrowserTab, inner: Str, outer: Str) -> Bool {
  (a, b) = (tab.bounding_box(css(inner)), tab.bounding_box(css(outer)))
  b.x <= a.x and a.x + a.width <= b.x + b.width and b.y <= a.y and a.y + a.height <= b.y + b.height
}

import test_tabs { BrowserTab, css, open_tab, wait }
import ../pages {
  audit, draft_text, finished_sample, open_group, pick, play_through, play_to_the_end, tally, ticks,
}
import ../rules/edits
import ../rules/flags { Id }
import ../rules/game { Game, Item, Puzzle }
import ../rules/safe_games
import ../rules/sample
import ../rules/traps

with test_tabs

test "at first there's nothing to report" {
  tab = open_tab("/")
  expect tab.count(css(".nothing")) == 2 and tab.count(css(".trouble")) == 0
}

test "the first group shows both dead ends, and the worst bottlenecks" {
  tab = finished_sample()
  expect tab.texts(css(".dead-ends h3")) == ["Feed the cat", "Jetty → Island Beach"]
  expect tab.texts(css(".dead-ends strong")) == ["8 players", "4 players"]
  expect tab.texts(css(".dead-ends p")) == [
    "It uses up the herring, which “Lure the seal” still needs.",
    "It’s one way, and they had yet to pick up the matches.",
  ]

  expect tab.texts(css(".bottlenecks h3"))
    == ["Open the sea chest", "Find the iron key", "Lure the seal"]
  expect tab.texts(css(".bottlenecks strong"))
    == ["826 turns lost", "406 turns lost", "97 turns lost"]
  expect tab.texts(css(".bottlenecks p")) == [
    "Obscure clue, in Cottage. 14 stuck on it.",
    "Well hidden, in Sea Cave. 9 stuck on it.",
    "Fair clue, in Island Beach.",
  ]
}

test "a button shows the other bottlenecks with their remedies, and another hides them" {
  set_time_limit(120s)
  tab = open_tab("/")
  expect tab.count(css(".bottlenecks > button")) == 0
  play_to_the_end(tab)
  tab.click("Show 5 more")
  expect tab.texts(css(".bottlenecks :is(h3, strong)"))[6..] == [
    "Bribe the boatman", "77 turns lost", "Rig the rowboat", "49 turns lost",
    "Find the silver coin", "26 turns lost", "Find the matches", "5 turns lost",
    "Buy the rum", "3 turns lost",
  ]

  tab.click("Unhide it: Find the matches")
  expect tab.is_visible("1 change for the next group")
  tab.click("Show just the three worst")
  expect tab.count(css(".bottlenecks article")) == 3 and tab.is_visible("Show 5 more")
}

test "the map marks where players were lost and where they're stuck" {
  tab = finished_sample()
  expect tab.texts(css(".room li:has(.is-doomed) > *")).filter(text => not text.is_empty())
    == ["Feed the cat", "8"]
  expect tab.texts(css(".room li:has(.is-stuck) > *")).filter(text => not text.is_empty())
    == ["iron key", "9", "Open the sea chest", "14"]
  expect tab.texts(css(".at-door")) == ["4"]
}

test "a search that can't see far enough writes nobody off, and a longer one does again" {
  set_time_limit(120s)
  tab = play_through(safe_games.vault())
  tab.type("Look ahead", "0")
  wait(2s)
  expect tally(tab) == ["22", "0", "0", "0", "18"]
  expect tab.is_visible("None found, but 18 players are beyond what the search can see.")

  tab.type("Look ahead", "1")
  wait(2s)
  expect tally(tab) == ["22", "0", "18", "0", "0"]
}

fn offers(tab: BrowserTab) -> List<Text> { tab.texts(css(".dead-ends footer button")) }

test "the ferry's coin isn't offered for moving until there's a way back to spend it" {
  set_time_limit(120s)
  tab = play_through(traps.ferry())
  expect tab.texts(css(".dead-ends h3")) == ["Square → Island", "Square → Island"]
  expect tab.is_visible("It’s one way, and they had yet to pick up the coin.")
  expect offers(tab) == ["Make it two-way", "Make it two-way"]

  tab.click("Design")
  expect audit(tab) == "It can be won, in 5 moves at best."
  tab.click("Map")
  tab.click(css(".dead-ends article:first-of-type footer button"))
  expect offers(tab).has("Move the coin across")
}

fn need_matches_for_the_boat(tab: BrowserTab) {
  tab.click("Design")
  tab.click("Edit “Rig the rowboat”")
  pick(tab, "Needs these items", "matches")
  tab.press("escape")
}

test "the offer to move the matches follows the draft through an edit and its undo" {
  set_time_limit(120s)
  tab = finished_sample()
  all_three: List<Text> = [
    "Let them keep the herring",
    "Move the matches across",
    "Make it two-way",
  ]
  expect offers(tab) == all_three

  need_matches_for_the_boat(tab)
  expect audit(tab) == "It can be won, in 27 moves at best."
  tab.click("Map")
  expect offers(tab) == ["Let them keep the herring", "Make it two-way"]

  tab.click("Undo")
  expect offers(tab) == all_three and ticks(tab).is_empty()
  tab.click("Move the matches across")
  expect ticks(tab) == ["Move the matches across"]
}

test "a move that has been made keeps its tick, even once the draft can't be won" {
  set_time_limit(120s)
  tab = finished_sample()
  tab.click("Move the matches across")
  need_matches_for_the_boat(tab)
  expect audit(tab).starts_with("It can’t be won")
  tab.click("Map")
  expect ticks(tab) == ["Move the matches across"]
}

test "the remedies for things that another tab deletes go from their cards" {
  set_time_limit(120s)
  tab = finished_sample()
  var theirs = sample.last_light()
  for item in [sample.matches, sample.iron_key] { edits.remove_item(edit theirs, item) }

  tab.store(:local, "draft", draft_text(theirs))
  wait(1s)
  expect offers(tab) == ["Let them keep the herring", "Make it two-way"]
  expect tab.texts(css(".bottlenecks footer button"))
    == ["Add a hint", "Clearer clue", "Add a hint", "Clearer clue"]
}

// The game has just one dead end, which has all who are lost, and its first remedy cures it.
fn expect_one_card(game: Game, title: Str, detail: Str, buttons: List<Text>) {
  tab = play_through(game)
  lost = tally(tab)[3]
  expect tab.texts(css(".dead-ends :is(h3, strong, p)")) == [title, "{lost} players", detail]
  expect offers(tab) == buttons

  tab.click(css(".dead-ends header button"))
  expect tab.texts(css(".verdict p")).last() == "{title}. {detail}"
  tab.click("Back to the findings")

  tab.click(buttons[0])
  tab.click("Send in a new group")
  play_to_the_end(tab)
  expect tally(tab)[3] == "0" and tab.is_visible("Nobody in this group walked into one.")
}

test "the temple is lost for want of the key, whether or not the rope was added first" {
  set_time_limit(120s)
  rope = each(0, 1)
  expect_one_card(
    traps.temple(rope: rope, key: 1 - rope),
    "Camp → Valley",
    "It’s one way, and they had yet to pick up the key.",
    ["Move the key across", "Make it two-way"],
  )
}

test "feeding the goat loses the game for want of the bread, and not the apple" {
  set_time_limit(120s)
  expect_one_card(
    traps.goat(),
    "Feed the goat",
    "It uses up the bread, which “Pay the troll” still needs.",
    ["Let them keep the bread"],
  )
}

test "where a rope or a ladder would do, one of them is named" {
  set_time_limit(120s)
  expect_one_card(
    traps.cliff(),
    "Camp → Valley",
    "It’s one way, and they had yet to pick up the rope.",
    ["Move the rope across", "Make it two-way"],
  )
}

test "a door that the shortest win doesn't take is still blamed on what was missing" {
  set_time_limit(120s)
  expect_one_card(
    traps.marsh(),
    "Camp → Marsh",
    "It’s one way, and they had yet to pick up the pole.",
    ["Move the pole across", "Make it two-way"],
  )
}

test "where the search can't tell what was missing, the fatal step is named alone" {
  set_time_limit(120s)
  tab = play_through(traps.attic())

  // Those who cross with one of the two are unknown, until they've played with enough of the toys.
  expect tab.texts(css(".dead-ends h3")) == ["Cause not found", "Feed the goat", "Camp → Valley"]
  expect tab.texts(css(".dead-ends strong")) == ["16 players", "11 players", "10 players"]
  expect tab.texts(css(".dead-ends p")) == [
    "Just before, the search ran out of room, so the mistake may have come earlier.",
    "It loses the game, but the search couldn’t tell what was missing.",
    "It’s one way, but the search couldn’t tell what was missing.",
  ]

  expect offers(tab) == ["Make it two-way"] and tally(tab)[3] == "37"
  expect tab.texts(css(".room .trouble.is-doomed")) == ["11"]
  expect tab.texts(css(".at-door")) == ["10"]
}

test "having no bottlenecks isn't passed off as good news when the search can't see" {
  set_time_limit(120s)
  tab = open_group(safe_games.vault(), 40)
  tab.type("Look ahead", "0")
  play_to_the_end(tab)
  expect tab.texts(css(".bottlenecks .nothing"))
    == ["None found, but 18 players are beyond what the search can see."]
}

test "each empty list of findings owns up to the unknown players, if there are any" {
  tab = open_tab("/")
  tab.click("Pause")
  risks = each(1, 2)
  tab.type("Look ahead", "{risks}")
  wait(1s)
  expect tally(tab)[4] == if risks < 2 { "40" } else { "0" }
  expect tab.texts(css(".side section")).map(text => text.contains("40 players are beyond"))
    == List.filled(2, risks < 2)
}

// Without the pin, the search has twelve risks to try in every combination. The first players to
// be stuck have yet to open the box, and so have taken none.
fn vault_with_toys() -> Game {
  var game = safe_games.vault()
  springs = List.filled_by(12, i => Id(i + 2))
  for id in springs {
    game.items[id] = Item { name: "spring {id}" }
    game.puzzles[id] = Puzzle { name: "Toy {id}", room: 0, needs: [id], uses_up: [id] }
  }

  game.puzzles[14] = Puzzle { name: "Open the toy box", room: 4, clue: :obscure, gives: springs }
  game.puzzles[15] = Puzzle { name: "Mend the clock", room: 1, needs: springs, after: [game.goal] }
  game
}

test "a stuck player whose holdup can't be told is on no card, and the page says so" {
  set_time_limit(120s)
  tab = open_group(vault_with_toys(), 8)
  while tally(tab)[2] == "0" {
    tab.click("Play one turn")
    wait(200ms)
  }

  stuck = tally(tab)[2].to_int() else panic("it's a number")
  expect tab.count(css(".bottlenecks article")) == 0 and tab.count(css(".trouble")) == 0
  expect tab.texts(css(".untold")) == [
    "The search ran out of room before it could tell what holds up {stuck.with_noun("stuck player", "stuck players")}.",
  ]
}

import random
import ./fixtures { finished_group }
import ./game { Door, Game, Item, Puzzle }
import ./numbering
import ./parts
import ./safe_games
import ./sample
import ./traps
import ./words

const fed_the_cat: Cause = :spent(sample.feed_cat, sample.herring, sample.lure_seal)
const left_the_matches: Cause = :no_way_back(sample.jetty, sample.beach, :pick_up(sample.matches))

fn players_where(group: Group, test: fn(play.Position) -> Bool) -> List<Size> {
  var found = List<Size>()
  for index, player in group.players {
    if test(player.position()) { found.push(index) }
  }

  found
}

fn victims_of(group: Group, cause: Cause) -> List<Size> {
  dead_ends(group).first_where(end => end.cause == cause)?.players else []
}

test "the sample's dead ends are traced to the cat and to the matches" {
  group = finished_group(sample.last_light(), 40)
  cat_lovers = players_where(group, end => end.solved.has(sample.feed_cat))
  expect not cat_lovers.is_empty() and victims_of(group, fed_the_cat) == cat_lovers

  in_the_dark = players_where(
    group,
    end => end.room >= sample.beach
      and not end.solved.has(sample.feed_cat)
      and end.found.has(sample.herring)
      and not end.found.has(sample.matches),
  )
  expect not in_the_dark.is_empty() and victims_of(group, left_the_matches) == in_the_dark
}

test "the hidden key and the sea chest are the sample's worst bottlenecks" {
  group = finished_group(sample.last_light(), 40)
  worst = bottlenecks(group)[..2]
  expect worst[0].turns_lost >= worst[1].turns_lost
  expect worst.any(found => found.errand == :solve(sample.open_chest))

  key = worst.first_where(found => found.errand == :pick_up(sample.iron_key)) else panic("no key")
  expect key.players == players_where(
    group,
    end => end.solved.has(sample.lure_seal)
      and end.holds(sample.matches)
      and not end.found.has(sample.iron_key),
  )
}

test "the sample's first group loses its turns to eight errands" {
  group = finished_group(sample.last_light(), 40, seed: 2)
  expect bottlenecks(group)
      .map(one => "{words.errand_title(group.game(), one.errand)}: {one.turns_lost}")
    == [
      "Open the sea chest: 826", "Find the iron key: 406", "Lure the seal: 97",
      "Bribe the boatman: 77", "Rig the rowboat: 49", "Find the silver coin: 26",
      "Find the matches: 5", "Buy the rum: 3",
    ]
}

test "puzzles that do nothing hold nobody up" {
  game = fixtures.sample_with_idle_puzzles()
  found = bottlenecks(finished_group(game, 40, seed: 2))
  expect found.size > 3
  expect not found.any(one => words.errand_title(game, one.errand).starts_with("Idle"))
}

test "the sample plays and reads the same, whatever ids its parts have" (seed: Int) {
  set_time_limit(120s)
  var rng = random.new(seed)
  ids = numbering.drawn(edit rng)
  plain = finished_group(sample.last_light(), 8, seed)
  renumbered = finished_group(ids.of_game(plain.game()), 8, seed)
  expect diaries(renumbered) == diaries(plain) and renumbered.standings() == plain.standings()
  expect cards(renumbered) == cards(plain)
  expect bottlenecks(renumbered)
    == bottlenecks(plain).map(found => Bottleneck { ..found, errand: ids.of_errand(found.errand) })
}

fn diaries(group: Group) -> List<List<Text>> {
  group.players.map(
    player => player.history.steps.map(step => words.event(group.game(), step.event))
  )
}

fn cards(group: Group) -> List<(Text, List<Size>)> {
  dead_ends(group).map(end => (words.cause_detail(group.game(), end.cause), end.players))
}

test "players find a dead end in each of the traps, and none in the safe games" {
  set_time_limit(120s)
  for game in [
    traps.ferry(), traps.temple(), traps.lever(), traps.goat(), traps.cliff(), traps.marsh(),
    traps.orchard(), traps.separate_roads(), traps.joined_banks(), traps.kitchen(), traps.well(),
    traps.attic(),
  ] {
    expect not dead_ends(finished_group(game, 40)).is_empty()
  }

  for game in [safe_games.study(), safe_games.vault()] {
    expect dead_ends(finished_group(game, 40)).is_empty()
  }
}

test "a game that can't be won at all is lost from the start" {
  var game = sample.last_light()
  game.items[sample.oars].room = none
  group = finished_group(game, 3)
  expect dead_ends(group) == [DeadEnd { cause: :from_the_start, players: [0, 1, 2] }]
  expect bottlenecks(group).is_empty()
}

test "a mistake isn't named when the search couldn't see a win just before it" {
  group = finished_group(sample.last_light(), 40, seed: 2, risks: 1)
  expect dead_ends(group).map(end => (end.cause, Int(end.players.size)))
    == [(:untraced(:too_far), 12)]
}

test "everyone who was ever doomed is in one dead end, and every stuck one at one bottleneck" (
  seed: Int,
  risks: u8,
) {
  group = finished_group(fixtures.random_game(seed), 3, seed, risks: Int(risks) % 4)
  doomed = dead_ends(group).flat_map(end => end.players)
  stuck = bottlenecks(group).flat_map(found => found.players)
  for index, standing in group.standings() {
    steps = group.players[index].history.steps.size
    was_doomed = List.filled_by(steps + 1, count => group.standing_at(index, count)).has(:doomed)
    expect doomed.count(other => other == index) == if was_doomed { 1 } else { 0 }
    expect stuck.count(other => other == index) == if standing == :stuck { 1 } else { 0 }
  }
}

// What each dead end's card says.
fn blames(game: Game, risks: Size = 20) -> List<Text> {
  cards(finished_group(game, 40, risks: risks)).map(card => card.0)
}

test "a shortcut's puzzle isn't named, even when it needs the item that mattered" {
  var game = traps.goat()
  game.puzzles[parts.puzzle(game, "Tempt the horse")].needs = [parts.item(game, "bread")]
  go_home = Puzzle { name: "Go home", room: parts.room(game, "Bridge"), after: [game.goal] }
  game.goal = parts.add_puzzle(edit game, go_home)
  expect blames(game) == ["It uses up the bread, which “Pay the troll” still needs."]
}

// The troll guards the long way home, and the horse goes round him.
fn goat_with_a_toll(horse_needs: [Str]) -> Game {
  var game = traps.goat()
  (horse, troll) = (parts.puzzle(game, "Tempt the horse"), parts.puzzle(game, "Pay the troll"))
  game.puzzles[horse].needs = horse_needs.map(name => parts.item(game, name))
  game.puzzles[troll].room = parts.room(game, "Wood")
  game.doors[parts.door(game, "Wood", "Bridge")].opened_by = troll
  go_home = Puzzle { name: "Go home", room: parts.room(game, "Bridge") }
  game.goal = parts.add_puzzle(edit game, go_home)
  game
}

test "a shortcut isn't named where the long way takes a puzzle that needs no more" {
  game = goat_with_a_toll(if each(true, false) { ["apple", "bread"] } else { ["bread"] })
  expect blames(game) == ["It uses up the bread, which “Pay the troll” still needs."]
}

test "a shortcut that needs more isn't named, even to a player who is nearer the long way" {
  var game = goat_with_a_toll(["apple", "bread"])
  game.puzzles[parts.puzzle(game, "Feed the goat")].room = parts.room(game, "Wood")
  expect blames(game) == ["It uses up the bread, which “Pay the troll” still needs."]
}

// The key lies in a cellar, which is reached down a rope, or the long way round through a gate.
fn cellar() -> Game {
  (camp, lane, yard, cellar_room, valley, summit) = (0, 1, 2, 3, 4, 5)
  (rope, key) = (0, 1)
  (climb_down, open_the_gate, unlock_the_pass) = (0, 1, 2)
  fixtures.game_of(
    ["Camp", "Lane", "Yard", "Cellar", "Valley", "Summit"],
    [
      Door { from: camp, to: cellar_room, opened_by: climb_down },
      Door { from: camp, to: lane, opened_by: open_the_gate },
      Door { from: lane, to: yard },
      Door { from: yard, to: cellar_room },
      Door { from: camp, to: valley, is_one_way: true },
      Door { from: valley, to: summit, opened_by: unlock_the_pass },
    ],
    [Item { name: "rope", room: camp }, Item { name: "key", room: cellar_room }],
    [
      Puzzle { name: "Climb down", room: camp, needs: [rope] },
      Puzzle { name: "Open the gate", room: camp },
      Puzzle { name: "Unlock the pass", room: valley, needs: [key] },
      Puzzle { name: "Plant the flag", room: summit },
    ],
  )
}

test "a shortcut to the missing item isn't named, though the long way takes a puzzle too" {
  expect blames(cellar()) == ["It’s one way, and they had yet to pick up the key."]
}

test "a shortcut to the missing item isn't named when another item would have done too" {
  var game = cellar()
  (valley, summit) = (parts.room(game, "Valley"), parts.room(game, "Summit"))
  beside_the_key = Item { name: "ladder", room: parts.room(game, "Cellar") }
  ladder = parts.add_item(edit game, beside_the_key)
  set_it =
    parts.add_puzzle(edit game, Puzzle { name: "Set the ladder", room: valley, needs: [ladder] })
  ledge = parts.add_room(edit game, "Ledge")
  game.doors += [
    Door { from: valley, to: ledge, opened_by: set_it },
    Door { from: ledge, to: summit },
  ]
  expect blames(game) == ["It’s one way, and they had yet to pick up the key."]
}

test "a shortcut isn't named just because the long way is beyond the look-ahead" {
  var game = traps.temple()
  (ford, temple) = (parts.room(game, "Ford"), parts.room(game, "Temple"))
  hut = parts.add_room(edit game, "Hut")
  game.doors[parts.door(game, "Path", "Ford")] = Door { from: ford, to: hut, is_one_way: true }
  game.doors[parts.door(game, "Ford", "Temple")] = Door { from: hut, to: temple, is_one_way: true }
  game.doors.push(Door { from: parts.room(game, "Path"), to: ford })

  // From the camp, a win takes one risk with the rope, and three without it.
  expect blames(game, risks: 2).has("It’s one way, and they had yet to pick up the key.")
  expect not blames(game, risks: 2).any(text => text.contains("rope"))
}

test "no win lies beyond a pit, however much there is to do before it" {
  var game = traps.attic()
  game.doors[parts.door(game, "Camp", "Valley")].is_one_way = false
  pit = parts.add_room(edit game, "Pit")
  game.doors.push(Door { from: parts.room(game, "Camp"), to: pit, is_one_way: true })
  expect blames(game).has("It’s one way, and no win lies beyond it.")
  expect not blames(game).has("It’s one way, but the search couldn’t tell what was missing.")
}

test "a loss that the search had no room to trace doesn't send the makers to the look-ahead" {
  expect blames(traps.attic(), risks: 40)
    .has("Just before, the search ran out of room, so the mistake may have come earlier.")
}

// The hole drops into the middle of two one-way loops. Two risks reach all of them from there, but
// not from further round.
fn tunnel() -> Game {
  (camp, west_end, west, middle, east, east_end) = (0, 1, 2, 3, 4, 5)
  fixtures.game_of(
    ["Camp", "West end", "West", "Middle", "East", "East end"],
    [
      (camp, middle),
      (middle, west),
      (west, west_end),
      (west_end, middle),
      (middle, east),
      (east, east_end),
      (east_end, middle),
    ].map(((from, to)) => Door { from, to, is_one_way: true }),
    [],
    [Puzzle { name: "Strike camp", room: camp, clue: :obscure }],
  )
}

test "a dead end keeps the players who wander on to where the search can't finish" {
  group = finished_group(tunnel(), 40, risks: 2)
  expect group.standings().has(:unknown)
  expect dead_ends(group).map(end => end.players)
    == [players_where(group, end => end.room != group.game().start)]
}

// The ferry leads to the castle, for a player who hasn't spent the coin. So does the gate.
fn castle() -> Game {
  (camp, island, keep) = (0, 1, 2)
  (coin, force_the_gate, pay_the_guard) = (0, 0, 1)
  fixtures.game_of(
    ["Camp", "Island", "Castle"],
    [
      Door { from: camp, to: keep, opened_by: force_the_gate },
      Door { from: camp, to: island, is_one_way: true },
      Door { from: island, to: keep, opened_by: pay_the_guard },
    ],
    [Item { name: "coin", room: camp }],
    [
      Puzzle { name: "Force the gate", room: camp, clue: :obscure },
      Puzzle { name: "Pay the guard", room: island, needs: [coin] },
      Puzzle { name: "Buy a pie", room: camp, needs: [coin], uses_up: [coin] },
      Puzzle { name: "Meet the queen", room: keep },
    ],
  )
}

test "a card doesn't say that no win lies beyond a door that others have won by" {
  group = finished_group(castle(), 40)
  guard = parts.puzzle(group.game(), "Pay the guard")
  expect group.players.any(player => player.has_won() and player.position().solved.has(guard))
  texts = cards(group).map(card => card.0)
  expect not texts.has("It’s one way, and no win lies beyond it.")
  expect texts.has(
    "It’s one way, and nothing that they could still have done would have won beyond it."
  )
}

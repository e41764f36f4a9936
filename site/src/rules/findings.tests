import random
import ./fixtures { finished_group }
import ./flags { Id }
import ./game { Cell, Door, Game, Item, Puzzle, Room }
import ./numbering
import ./sample
import ./traps
import ./words

const fed_the_cat: Cause = :spent(sample.feed_cat, sample.herring, sample.lure_seal)
const left_the_matches: Cause = :no_way_back(sample.jetty, sample.beach, :pick_up(sample.matches))

fn players_where(group: Group, test: fn(play.Position) -> Bool) -> List<Size> {
  var found = List<Size>()
  for index, player in group.players {
    if test(player.position()) { found.push(index) }
  }

  found
}

fn victims_of(group: Group, cause: Cause) -> List<Size> {
  dead_ends(group).first_where(end => end.cause == cause)?.players else []
}

test "the sample's dead ends are traced to the cat and to the matches" {
  group = finished_group(sample.last_light(), 40)
  cat_lovers = players_where(group, end => end.solved.has(sample.feed_cat))
  expect not cat_lovers.is_empty() and victims_of(group, fed_the_cat) == cat_lovers

  in_the_dark = players_where(
    group,
    end => end.room >= sample.beach
      and not end.solved.has(sample.feed_cat)
      and end.found.has(sample.herring)
      and not end.found.has(sample.matches),
  )
  expect not in_the_dark.is_empty() and victims_of(group, left_the_matches) == in_the_dark
}

test "the hidden key and the sea chest are the sample's worst bottlenecks" {
  group = finished_group(sample.last_light(), 40)
  worst = bottlenecks(group)[..2]
  expect worst[0].turns_lost >= worst[1].turns_lost
  expect worst.any(found => found.action == :solve(sample.open_chest))

  key = worst.first_where(found => found.action == :pick_up(sample.iron_key)) else panic("no key")
  expect key.players == players_where(
    group,
    end => end.solved.has(sample.lure_seal)
      and end.holds(sample.matches)
      and not end.found.has(sample.iron_key),
  )
}

test "the sample's first group loses its turns to eight errands" {
  group = finished_group(sample.last_light(), 40, seed: 2)
  expect bottlenecks(group)
      .map(one => "{words.task_title(group.game(), one.action)}: {one.turns_lost}")
    == [
      "Open the sea chest: 826", "Find the iron key: 406", "Lure the seal: 97",
      "Bribe the boatman: 77", "Rig the rowboat: 49", "Find the silver coin: 26",
      "Find the matches: 5", "Buy the rum: 3",
    ]
}

test "puzzles that do nothing hold nobody up" {
  found = bottlenecks(finished_group(fixtures.sample_with_idle_puzzles(), 40, seed: 2))
  expect found.size > 3 and found.all(one => one.action is not :solve(11..=16))
}

test "the sample plays and reads the same, whatever ids its parts have" (seed: Int) {
  set_time_limit(120s)
  var rng = random.new(seed)
  ids = numbering.drawn(edit rng)
  plain = finished_group(sample.last_light(), 8, seed)
  renumbered = finished_group(ids.of_game(plain.game()), 8, seed)
  expect diaries(renumbered) == diaries(plain) and renumbered.standings() == plain.standings()
  expect cards(renumbered) == cards(plain)
  expect bottlenecks(renumbered)
    == bottlenecks(plain).map(found => Bottleneck { ..found, action: ids.of_action(found.action) })
}

fn diaries(group: Group) -> List<List<Text>> {
  group.players.map(
    player => player.history.steps.map(step => words.event(group.game(), step.event))
  )
}

fn cards(group: Group) -> List<(Text, List<Size>)> {
  dead_ends(group).map(end => (words.cause_detail(group.game(), end.cause), end.players))
}

test "a game that can't be won at all is lost from the start" {
  var game = sample.last_light()
  game.items[sample.oars].room = none
  group = finished_group(game, 3)
  expect dead_ends(group) == [DeadEnd { cause: :from_the_start, players: [0, 1, 2] }]
  expect bottlenecks(group).is_empty()
}

test "a mistake isn't named when the search couldn't see a win just before it" {
  group = finished_group(sample.last_light(), 40, seed: 2, risks: 1)
  expect dead_ends(group).map(end => (end.cause, Int(end.players.size)))
    == [(:untraced(:too_far), 12)]
}

test "everyone who was ever doomed is in one dead end, and every stuck one at one bottleneck" (
  seed: Int,
  risks: u8,
) {
  group = finished_group(fixtures.random_game(seed), 3, seed, risks: Int(risks) % 4)
  doomed = dead_ends(group).flat_map(end => end.players)
  stuck = bottlenecks(group).flat_map(found => found.players)
  for index, standing in group.standings() {
    steps = group.players[index].history.steps.size
    was_doomed = List.filled_by(steps + 1, count => group.standing_at(index, count)).has(:doomed)
    expect doomed.count(other => other == index) == if was_doomed { 1 } else { 0 }
    expect stuck.count(other => other == index) == if standing == :stuck { 1 } else { 0 }
  }
}

// What each dead end's card says.
fn blames(game: Game, risks: Size = 20) -> List<Text> {
  cards(finished_group(game, 40, risks: risks)).map(card => card.0)
}

test "a shortcut's puzzle isn't named, even when it needs the item that mattered" {
  (bread, horse) = (1, 1)
  var game = traps.goat()
  game.puzzles[horse].needs = [bread]
  game.puzzles[3] = Puzzle { name: "Go home", room: 4, after: [game.goal] }
  game.goal = 3
  expect blames(game) == ["It uses up the bread, which “Pay the troll” still needs."]
}

// The troll guards the long way home, and the horse goes round him.
fn goat_with_a_toll(horse_needs: [Id]) -> Game {
  (horse, troll, wood, bridge) = (1, 2, 3, 4)
  var game = traps.goat()
  game.puzzles[horse].needs = horse_needs
  game.puzzles[troll].room = wood
  game.doors[3].opened_by = troll
  game.puzzles[3] = Puzzle { name: "Go home", room: bridge }
  game.goal = 3
  game
}

test "a shortcut isn't named where the long way takes a puzzle that needs no more" {
  (apple, bread) = (0, 1)
  game = goat_with_a_toll(if each(true, false) { [apple, bread] } else { [bread] })
  expect blames(game) == ["It uses up the bread, which “Pay the troll” still needs."]
}

test "a shortcut that needs more isn't named, even to a player who is nearer the long way" {
  (apple, bread, goat, wood) = (0, 1, 0, 3)
  var game = goat_with_a_toll([apple, bread])
  game.puzzles[goat].room = wood
  expect blames(game) == ["It uses up the bread, which “Pay the troll” still needs."]
}

// The key lies in a cellar, which is reached down a rope, or the long way round through a gate.
fn cellar() -> Game {
  (camp, lane, yard, cellar_room, valley, summit) = (0, 1, 2, 3, 4, 5)
  traps.game_of(
    ["Camp", "Lane", "Yard", "Cellar", "Valley", "Summit"],
    [
      Door { from: camp, to: cellar_room, opened_by: 0 },
      Door { from: camp, to: lane, opened_by: 1 },
      Door { from: lane, to: yard },
      Door { from: yard, to: cellar_room },
      Door { from: camp, to: valley, is_one_way: true },
      Door { from: valley, to: summit, opened_by: 2 },
    ],
    [Item { name: "rope", room: camp }, Item { name: "key", room: cellar_room }],
    [
      Puzzle { name: "Climb down", room: camp, needs: [0] },
      Puzzle { name: "Open the gate", room: camp },
      Puzzle { name: "Unlock the pass", room: valley, needs: [1] },
      Puzzle { name: "Plant the flag", room: summit },
    ],
  )
}

test "a shortcut to the missing item isn't named, though the long way takes a puzzle too" {
  expect blames(cellar()) == ["It’s one way, and they had yet to pick up the key."]
}

test "a shortcut to the missing item isn't named when another item would have done too" {
  var game = cellar()
  game.items[2] = Item { name: "ladder", room: game.items[1].room }
  game.puzzles[4] = Puzzle { name: "Set the ladder", room: 4, needs: [2] }
  game.rooms[6] = Room { name: "Ledge", cell: Cell { column: 6, row: 0 } }
  game.doors += [Door { from: 4, to: 6, opened_by: 4 }, Door { from: 6, to: 5 }]
  expect blames(game) == ["It’s one way, and they had yet to pick up the key."]
}

test "a shortcut isn't named just because the long way is beyond the look-ahead" {
  var game = traps.temple()
  game.rooms[5] = Room { name: "Hut", cell: Cell { column: 5, row: 0 } }
  game.doors[2] = Door { from: 3, to: 5, is_one_way: true }
  game.doors[3] = Door { from: 5, to: 4, is_one_way: true }
  game.doors.push(Door { from: 2, to: 3 })

  // From the camp, a win takes one risk with the rope, and three without it.
  expect blames(game, risks: 2).has("It’s one way, and they had yet to pick up the key.")
  expect not blames(game, risks: 2).any(text => text.contains("rope"))
}

test "no win lies beyond a pit, however much there is to do before it" {
  var game = traps.attic()
  game.doors[0].is_one_way = false
  game.rooms[4] = Room { name: "Pit", cell: Cell { column: 4, row: 0 } }
  game.doors.push(Door { from: 0, to: 4, is_one_way: true })
  expect blames(game).has("It’s one way, and no win lies beyond it.")
  expect not blames(game).has("It’s one way, but the search couldn’t tell what was missing.")
}

test "a loss that the search had no room to trace doesn't send the makers to the look-ahead" {
  expect blames(traps.attic(), risks: 40)
    .has("Just before, the search ran out of room, so the mistake may have come earlier.")
}

// The hole drops into the middle of two one-way loops. Two risks reach all of them from there, but
// not from further round.
fn tunnel() -> Game {
  traps.game_of(
    ["Camp", "West end", "West", "Middle", "East", "East end"],
    [(0, 3), (3, 2), (2, 1), (1, 3), (3, 4), (4, 5), (5, 3)].map(((from, to)) => Door {
      from,
      to,
      is_one_way: true,
    }),
    [],
    [Puzzle { name: "Strike camp", room: 0, clue: :obscure }],
  )
}

test "a dead end keeps the players who wander on to where the search can't finish" {
  group = finished_group(tunnel(), 40, risks: 2)
  expect group.standings().has(:unknown)
  expect dead_ends(group).map(end => end.players) == [players_where(group, end => end.room != 0)]
}

// The ferry leads to the castle, for a player who hasn't spent the coin. So does the gate.
fn castle() -> Game {
  (camp, island, keep) = (0, 1, 2)
  traps.game_of(
    ["Camp", "Island", "Castle"],
    [
      Door { from: camp, to: keep, opened_by: 0 },
      Door { from: camp, to: island, is_one_way: true },
      Door { from: island, to: keep, opened_by: 1 },
    ],
    [Item { name: "coin", room: camp }],
    [
      Puzzle { name: "Force the gate", room: camp, clue: :obscure },
      Puzzle { name: "Pay the guard", room: island, needs: [0] },
      Puzzle { name: "Buy a pie", room: camp, needs: [0], uses_up: [0] },
      Puzzle { name: "Meet the queen", room: keep },
    ],
  )
}

test "a card doesn't say that no win lies beyond a door that others have won by" {
  group = finished_group(castle(), 40)
  expect group.players.any(player => player.has_won() and player.position().solved.has(1))
  texts = cards(group).map(card => card.0)
  expect not texts.has("It’s one way, and no win lies beyond it.")
  expect texts.has(
    "It’s one way, and nothing that they could still have done would have won beyond it."
  )
}

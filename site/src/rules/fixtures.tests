// Games, positions and routes for the tests of the rules.
import random
import ./flags { Id }
import ./game { Cell, Clue, Door, Game, Item, Puzzle, Room, Visibility }
import ./group { Group }
import ./numbering
import ./plans { GroupSize, Plan, Register }
import ./play { Action, Errand, Position }
import ./referee
import ./sample
import ./search { Limits }

// From the opening to the jetty, with the boat rigged. The matches are left in the chapel.
pub const to_the_boat: List<Action> = [
  :pick_up(sample.herring), :go(sample.graveyard), :pick_up(sample.coin), :go(sample.chapel),
  :pick_up(sample.rope), :go(sample.graveyard), :go(sample.market), :go(sample.tavern),
  :solve(sample.buy_rum), :go(sample.market), :go(sample.jetty), :solve(sample.bribe_boatman),
  :go(sample.boathouse), :pick_up(sample.oars), :go(sample.jetty), :solve(sample.rig_boat),
]

pub const fetch_matches: List<Action> = [
  :go(sample.market), :go(sample.graveyard), :go(sample.chapel), :pick_up(sample.matches),
  :go(sample.graveyard), :go(sample.market), :go(sample.jetty),
]

pub const over_the_island: List<Action> = [
  :go(sample.beach), :solve(sample.lure_seal), :go(sample.cave), :pick_up(sample.iron_key),
  :go(sample.beach), :go(sample.cliff), :solve(sample.unlock_tower), :go(sample.tower),
  :solve(sample.read_logbook), :go(sample.cliff), :go(sample.cottage), :pick_up(sample.oil),
  :solve(sample.open_chest), :go(sample.cliff), :go(sample.tower), :go(sample.lamp_room),
]

pub const to_the_fed_cat: List<Action> =
  to_the_boat + [:go(sample.boathouse), :solve(sample.feed_cat)]

// Six puzzles in the market need and do nothing. Each doubles the positions that moves lead to.
pub fn sample_with_idle_puzzles() -> Game {
  var game = sample.last_light()
  for i in 1..=6 {
    game.puzzles[10 + i] = Puzzle { name: "Idle {i}", room: sample.market }
  }

  game
}

// Things are numbered in the order given. Players start in the first room, and the last puzzle
// wins.
pub fn game_of(rooms: [Str], doors: [Door], items: [Item], puzzles: [Puzzle]) -> Game {
  var game = Game {
    title: "Trap",
    start: 0,
    goal: puzzles.size - 1,
    rooms: Map(),
    doors,
    puzzles: Map(),
  }

  for id, name in rooms {
    game.rooms[id] = Room { name, cell: Cell { column: id % 8, row: id / 8 } }
  }

  for id, item in items { game.items[id] = item }
  for id, puzzle in puzzles { game.puzzles[id] = puzzle }

  game
}

pub fn position_after(game: Game, route: [Action]) -> Position {
  var position = play.opening(game)
  for action in route {
    if not play.is_possible(game, position, action) { panic("the route isn't legal") }
    position = play.after(game, position, action)
  }

  position
}

// A game of up to four rooms, four items and four puzzles, all chosen by the seed, as are their
// ids.
pub fn random_game(seed: Int) -> Game {
  var rng = random.new(seed)
  var game = Game { title: "Random", start: 0, goal: 0, rooms: Map(), puzzles: Map() }
  for id in 0..4 {
    game.rooms[id] = Room { name: "Room {id}", cell: Cell { column: id, row: 0 } }
    game.items[id] = Item {
      name: "item {id}",
      room: if rng.chance(0.8) { rng.below(4) } else { none },
      has_hint: rng.chance(0.5),
    }

    game.puzzles[id] = random_puzzle(edit rng, id)
    for other in 0..id {
      if rng.chance(0.25) { continue }
      (from, to) = if rng.chance(0.5) { (id, other) } else { (other, id) }
      opened_by: Id? = if rng.chance(0.3) { rng.below(4) } else { none }
      game.doors.push(Door { from, to, is_one_way: rng.chance(0.4), opened_by })
    }
  }

  numbering.drawn(edit rng).of_game(game)
}

fn random_puzzle(edit rng: random.Rng, id: Id) -> Puzzle {
  needs = some_ids(edit rng, 0.35)
  Puzzle {
    name: "Puzzle {id}",
    room: rng.below(4),
    uses_up: needs.filter(_ => rng.chance(0.6)),
    needs,
    after: some_ids(edit rng, 0.15).filter(other => other != id),
    gives: some_ids(edit rng, 0.15),
    has_hint: rng.chance(0.5),
  }
}

pub fn some_ids(edit rng: random.Rng, chance: F64) -> List<Id> {
  var ids = List<Id>()
  for id in 0..4 {
    if rng.chance(chance) { ids.push(id) }
  }

  ids
}

// Hides some of the game's items and clues, so that its players get stuck.
pub fn made_harder(game: Game, seed: Int) -> Game {
  var rng = random.stream(seed, 1), harder = copy game
  for _, edit item in harder.items { item.visibility = Visibility.all[rng.below(3)] }
  for _, edit puzzle in harder.puzzles { puzzle.clue = Clue.all[rng.below(3)] }
  harder
}

pub fn all_errands(game: Game) -> List<Errand> {
  game.items.map((id, _) => Errand.pick_up(id)) + game.puzzles.map((id, _) => Errand.solve(id))
}

// Every position that a player could get to, for a test to start from.
pub fn reachable(game: Game) -> List<Position> {
  var found: List<Position> = [play.opening(game)], next = 0
  while next < found.size {
    position = found[next]
    for action in referee.all_actions(game) {
      if not play.is_possible(game, position, action) { continue }
      reached = play.after(game, position, action)
      if not found.has(reached) { found.push(reached) }
    }

    next += 1
  }

  found
}

pub fn pick_reachable(game: Game, pick: u8) -> Position {
  positions = reachable(game)
  positions[Int(pick) % positions.size]
}

pub fn has_a_win(game: Game) -> Bool { referee.can_win(game, referee.start(game)) }

// The plans of groups that are sent in one after another, with these games and sizes.
pub fn plans_for(groups: [(Game, GroupSize)]) -> List<Plan> {
  var register = Register()
  for (game, size) in groups { register.add(game, size) }

  register.plans
}

// A group that has played to its end, and has been reviewed.
pub fn finished_group(game: Game, size: Size, seed: Int = 1, risks: Size = 20) -> Group {
  var group = Group(game, size, seed, Limits { risks })
  while group.is_playing() { group.play_turn() }
  _ = group.review(Int.max_value())
  group
}

// It has as many rooms, items and puzzles as a game can, on an open grid. Each room has an item and
// a puzzle that uses up another room's, so moves lead to far too many positions to search.
pub fn largest_game() -> Game {
  var game = Game { title: "Largest", start: 0, goal: 63, rooms: Map(), puzzles: Map() }
  for id in 0..64 {
    game.rooms[id] = Room { name: "Room {id}", cell: Cell { column: id % 8, row: id / 8 } }
    game.items[id] = Item { name: "item {id}", room: id, has_hint: id % 9 == 0 }
    wanted: Id = (id + 3) % 64
    game.puzzles[id] = Puzzle { name: "Puzzle {id}", room: id, needs: [wanted], uses_up: [wanted] }
    if id % 8 > 0 { game.doors.push(Door { from: id - 1, to: id }) }
    if id >= 8 { game.doors.push(Door { from: id - 8, to: id }) }
  }

  game
}

// A puzzle that comes after the goal needs every item, so the others are all risks. There are far
// too many of those to search.
pub fn riskiest_game() -> Game {
  var game = largest_game()
  game.puzzles[0].needs = game.items.keys()
  game.puzzles[0].after = [game.goal]
  game.puzzles[game.goal].after = [40, 41, 42]
  game
}

// It has 64 of everything too, but in a line, so it can be searched to its end. Each room's puzzle
// opens the way on, and needs an item from that room or the one before. Every fourth door is one
// way, so now and then an item can be left behind.
pub fn random_quest(seed: Int) -> Game {
  var rng = random.new(seed)
  var game = Game { title: "Quest", start: 0, goal: 63, rooms: Map(), puzzles: Map() }
  for id in 0..64 {
    is_early = id > 0 and rng.chance(0.25)
    is_given = is_early and rng.chance(0.3)
    game.rooms[id] = Room { name: "Room {id}", cell: Cell { column: id % 8, row: id / 8 } }
    game.items[id] = Item {
      name: "item {id}",
      room: if is_given { none } else if is_early { id - 1 } else { id },
      visibility: if rng.chance(0.3) { :tucked_away } else { :plain },
      has_hint: rng.chance(0.2),
    }

    game.puzzles[id] = Puzzle { name: "Puzzle {id}", room: id, clue: :obvious, needs: [id] }
    if rng.chance(0.7) { game.puzzles[id].uses_up = [id] }
    if is_given { game.puzzles[id - 1].gives = [id] }
    if id > 0 {
      game.doors.push(Door { from: id - 1, to: id, is_one_way: id % 4 == 0, opened_by: id - 1 })
    }
  }

  numbering.drawn(edit rng).of_game(game)
}

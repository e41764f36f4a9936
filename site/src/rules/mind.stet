// How a simulated player makes up their mind. They know nothing of the search, and so can't tell a
// dead end from a hard puzzle.
import random
import ./flags { Id }
import ./game { Game }
import ./history { Event, can_happen }
import ./play { Position, is_possible }

// `eye` and `wit` are how many ordinary looks at an item or a clue one of theirs is worth.
// `fiddling` is the chance of trying an item on a puzzle that they can't work out, and `patience`
// is about how many turns they'll go without progress.
pub table Temperament | label: Str | eye: F64 | wit: F64 | fiddling: F64 | patience: Int {
  explorer            | "Explorer" | 1.8      | 0.9      | 0.1           | 70
  thinker             | "Thinker"  | 1.0      | 2.0      | 0.05          | 65
  tinkerer            | "Tinkerer" | 0.9      | 0.6      | 0.5           | 60
  skimmer             | "Skimmer"  | 0.6      | 0.8      | 0.1           | 40
}

// The chance that a player who comes to a one-way door goes through, while there's another way.
const daring = 0.35

// Something in the room that the player has yet to think about on this visit.
type Interest = item(Id) | puzzle(Id)

pub type Mind {
  pub readonly temperament: Temperament,
  pub readonly patience: Int,
  rng: random.Rng,
  interests: List<Interest> = [],
  last_visits: Map<Id, Int> = Map(),
}

pub fn Mind.new(temperament: Temperament, take rng: random.Rng) -> Mind {
  patience = temperament.patience + rng.between(-10, 10)
  Mind { temperament, patience, rng }
}

pub fn Mind.has_visited(self, room: Id) -> Bool { @last_visits.has(room) }

// Takes in the room, on arriving or after a puzzle has changed things.
pub fn Mind.look_around(edit self, game: Game, position: Position, turn: Int) {
  @last_visits[position.room] = turn
  @interests.clear()
  for id, puzzle in game.puzzles {
    if puzzle.room == position.room { @interests.push(:puzzle(id)) }
  }

  // These are taken from the end, so the items come before the puzzles.
  @rng.shuffle(edit @interests)
  for id, item in game.items {
    if item.room == position.room { @interests.push(:item(id)) }
  }
}

pub fn Mind.decide(edit self, game: Game, position: Position) -> Event {
  claim can_happen(game, position, result)

  while @interests.pop() is some(interest) {
    event = match interest {
      :item(id) => @consider_item(game, position, id)
      :puzzle(id) => @consider_puzzle(game, position, id)
    }

    if event is some(chosen) { return chosen }
  }

  room = @choose_exit(game, position) else return :paced
  :did(:go(room))
}

fn Mind.consider_item(edit self, game: Game, position: Position, id: Id) -> Event? {
  claim if result is some(event) { can_happen(game, position, event) }

  if not is_possible(game, position, :pick_up(id)) { return none }
  if @notices(game.items[id].visibility.chance, @temperament.eye) { return :did(:pick_up(id)) }
  :overlooked(id)
}

fn Mind.consider_puzzle(edit self, game: Game, position: Position, id: Id) -> Event? {
  claim if result is some(event) { can_happen(game, position, event) }

  if position.solved.has(id) { return none }
  puzzle = game.puzzles[id]
  is_ready = is_possible(game, position, :solve(id))
  if is_ready and @notices(puzzle.clue.chance, @temperament.wit) { return :did(:solve(id)) }

  held = game.items.keys().filter(item => position.holds(item))
  if @rng.chance(@temperament.fiddling) and @rng.choice(held) is some(item) {
    // Trying things at random sometimes works.
    return if is_ready and puzzle.needs.has(item) { :did(:solve(id)) } else { :tried(item, id) }
  }

  if is_ready { :missed_clue(id) } else { none }
}

fn Mind.notices(edit self, chance_a_look: F64, looks: F64) -> Bool {
  @rng.chance(1.0 - (1.0 - chance_a_look).pow(looks))
}

// Players head for the room that they've seen least lately, and are wary of a one-way door.
fn Mind.choose_exit(edit self, game: Game, position: Position) -> Id? {
  claim if result is some(room) { is_possible(game, position, :go(room)) }

  var rooms = play.exits(game, position)
  safe_rooms = rooms.filter(room => play.can_return(game, position, room))
  if not safe_rooms.is_empty() and not @rng.chance(daring) { rooms = safe_rooms }
  @rng.shuffle(edit rooms)
  rooms.min_by(room => @last_visits.get(room) else -1)
}

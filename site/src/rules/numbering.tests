// Gives a game's rooms, items and puzzles other ids, so that a small game can try all 64 bits.
import random
import ./flags { Id, id_count }
import ./game { Door, Game, Item, Puzzle }
import ./play { Errand }

// The new id of each old one.
pub data Numbering { rooms: List<Id>, items: List<Id>, puzzles: List<Id> }

pub fn drawn(edit rng: random.Rng) -> Numbering {
  Numbering {
    rooms: shuffled_ids(edit rng),
    items: shuffled_ids(edit rng),
    puzzles: shuffled_ids(edit rng),
  }
}

// The ids come in pairs that are 32 apart, which 32-bit arithmetic would take for one. Half the
// time, the first four are those at the ends of each half of a word.
fn shuffled_ids(edit rng: random.Rng) -> List<Id> {
  half = id_count / 2
  var lows = List.filled_by(half, low => low)
  rng.shuffle(edit lows)
  if rng.chance(0.5) { lows.sort_by(low => 0 < low < half - 1) }
  var ids = lows.flat_map(low => [Id(low), Id(low + half)].list())
  rng.shuffle(edit ids[..4])
  ids
}

// Everything stays in the same order, which is all that a player's luck depends on.
pub fn Numbering.of_game(self, game: Game) -> Game {
  Game {
    title: game.title,
    start: @rooms[game.start],
    goal: @puzzles[game.goal],
    rooms: Map.of(game.rooms.keys(), id => (@rooms[id], game.rooms[id])),
    doors: game.doors.map(door => @of_door(door)),
    items: Map.of(game.items.keys(), id => (@items[id], @of_item(game.items[id]))),
    puzzles: Map.of(game.puzzles.keys(), id => (@puzzles[id], @of_puzzle(game.puzzles[id]))),
  }
}

pub fn Numbering.of_errand(self, errand: Errand) -> Errand {
  match errand {
    :pick_up(item) => :pick_up(@items[item])
    :solve(puzzle) => :solve(@puzzles[puzzle])
  }
}

fn Numbering.of_door(self, door: Door) -> Door {
  opened_by = door.opened_by.map(puzzle => @puzzles[puzzle])
  Door { ..door, from: @rooms[door.from], to: @rooms[door.to], opened_by }
}

fn Numbering.of_item(self, item: Item) -> Item {
  Item { ..item, room: item.room.map(room => @rooms[room]) }
}

fn Numbering.of_puzzle(self, puzzle: Puzzle) -> Puzzle {
  Puzzle {
    ..puzzle,
    room: @rooms[puzzle.room],
    needs: puzzle.needs.map(item => @items[item]),
    uses_up: puzzle.uses_up.map(item => @items[item]),
    after: puzzle.after.map(earlier => @puzzles[earlier]),
    gives: puzzle.gives.map(item => @items[item]),
  }
}

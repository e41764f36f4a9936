// An adventure game, as its makers describe it. play.stet says how one is played.
import json { Json }
import ./flags { Id }

pub const map_columns = 8
pub const map_rows = 8

pub type Column = Int where 0 <= it < map_columns
pub type Row = Int where 0 <= it < map_rows

// A room's place on the map, which has no effect on play.
pub data Cell is Json { column: Column, row: Row }

pub type Scenery =
  | house
  | market
  | tavern
  | chapel
  | woods
  | harbor
  | boat
  | shore
  | cave
  | hills
  | tower
  | fire

pub Scenery is Json

// The chance is that of an ordinary player seeing the item on one look round its room.
pub table Visibility | label: Str       | chance: F64 {
  plain              | "In plain sight" | 0.95
  tucked_away        | "Tucked away"    | 0.5
  hidden             | "Well hidden"    | 0.15
}

pub Visibility is Json

// The chance is that of an ordinary player seeing what to do, once they have all that it takes.
pub table Clue | label: Str | chance: F64 {
  obvious      | "Obvious"  | 0.9
  fair         | "Fair"     | 0.55
  obscure      | "Obscure"  | 0.1
}

pub Clue is Json

pub data Room is Json { name: Text, cell: Cell, scenery: Scenery = :house }

// A door with `opened_by` is shut until that puzzle has been solved.
pub data Door is Json { from: Id, to: Id, is_one_way: Bool = false, opened_by: Id? = none }

// An item that lies in no room can only come from a puzzle.
pub data Item is Json {
  name: Text,
  room: Id? = none,
  visibility: Visibility = :plain,
  has_hint: Bool = false,
}

pub data Puzzle is Json {
  name: Text,
  room: Id,
  clue: Clue = :fair,
  needs: List<Id> = [],    // The items that the player has to hold.
  uses_up: List<Id> = [],  // Those of them that are gone afterward.
  after: List<Id> = [],    // The puzzles that have to be solved first.
  gives: List<Id> = [],
  has_hint: Bool = false,
}

// Players begin in the room `start`, and win by solving the puzzle `goal`.
pub data Game is Json {
  title: Text,
  start: Id,
  goal: Id,
  rooms: Map<Id, Room>,
  doors: List<Door> = [],
  items: Map<Id, Item> = Map(),
  puzzles: Map<Id, Puzzle>,
}

pub fn Door.leads(self, from: Id, to: Id) -> Bool {
  (@from == from and @to == to) or (not @is_one_way and @from == to and @to == from)
}

pub fn Door.joins(self, a: Id, b: Id) -> Bool {
  (@from == a and @to == b) or (@from == b and @to == a)
}

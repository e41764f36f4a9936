// The sample game. It has two dead ends and two bottlenecks, for its makers to find.
import ./flags { Id }
import ./game { Cell, Column, Door, Game, Item, Puzzle, Room, Row, Scenery }

// Rooms
pub const market: Id = 0
pub const tavern: Id = 1
pub const graveyard: Id = 2
pub const chapel: Id = 3
pub const jetty: Id = 4
pub const boathouse: Id = 5
pub const beach: Id = 6
pub const cave: Id = 7
pub const cliff: Id = 8
pub const cottage: Id = 9
pub const tower: Id = 10
pub const lamp_room: Id = 11

// Items
pub const herring: Id = 0
pub const matches: Id = 1
pub const coin: Id = 2
pub const rope: Id = 3
pub const rum: Id = 4
pub const oars: Id = 5
pub const iron_key: Id = 6
pub const oil: Id = 7
pub const lens: Id = 8
pub const chicken: Id = 9

// Puzzles
pub const feed_cat: Id = 0
pub const buy_rum: Id = 1
pub const bribe_boatman: Id = 2
pub const rig_boat: Id = 3
pub const lure_seal: Id = 4
pub const unlock_tower: Id = 5
pub const read_logbook: Id = 6
pub const open_chest: Id = 7
pub const light_lamp: Id = 8

pub fn last_light() -> Game {
  Game {
    title: "The Last Light",
    start: market,
    goal: light_lamp,
    rooms: rooms(),
    doors: doors(),
    items: items(),
    puzzles: puzzles(),
  }
}

fn room(name: Str, column: Column, row: Row, scenery: Scenery) -> Room {
  Room { name, cell: Cell { column, row }, scenery }
}

fn rooms() -> Map<Id, Room> {
  var all = Map<Id, Room>()
  all[market] = room("Market", 1, 1, :market)
  all[tavern] = room("Tavern", 0, 1, :tavern)
  all[graveyard] = room("Graveyard", 1, 0, :woods)
  all[chapel] = room("Chapel", 0, 0, :chapel)
  all[jetty] = room("Jetty", 1, 2, :harbor)
  all[boathouse] = room("Boathouse", 0, 2, :boat)
  all[beach] = room("Island Beach", 2, 2, :shore)
  all[cave] = room("Sea Cave", 3, 2, :cave)
  all[cliff] = room("Cliff Path", 2, 1, :hills)
  all[cottage] = room("Cottage", 3, 1, :house)
  all[tower] = room("Tower", 2, 0, :tower)
  all[lamp_room] = room("Lamp Room", 3, 0, :fire)
  all
}

fn doors() -> List<Door> {
  [
    Door { from: market, to: tavern },
    Door { from: market, to: graveyard },
    Door { from: graveyard, to: chapel },
    Door { from: market, to: jetty },
    Door { from: jetty, to: boathouse, opened_by: bribe_boatman },
    Door { from: jetty, to: beach, is_one_way: true, opened_by: rig_boat },
    Door { from: beach, to: cave, opened_by: lure_seal },
    Door { from: beach, to: cliff },
    Door { from: cliff, to: cottage },
    Door { from: cliff, to: tower, opened_by: unlock_tower },
    Door { from: tower, to: lamp_room },
  ]
}

fn items() -> Map<Id, Item> {
  var all = Map<Id, Item>()
  all[herring] = Item { name: "herring", room: market }
  all[matches] = Item { name: "matches", room: chapel, visibility: :tucked_away }
  all[coin] = Item { name: "silver coin", room: graveyard, visibility: :tucked_away }
  all[rope] = Item { name: "bell rope", room: chapel }
  all[rum] = Item { name: "rum" }
  all[oars] = Item { name: "oars", room: boathouse }
  all[iron_key] = Item { name: "iron key", room: cave, visibility: :hidden }
  all[oil] = Item { name: "lamp oil", room: cottage }
  all[lens] = Item { name: "lens" }
  all[chicken] = Item { name: "rubber chicken", room: market, visibility: :tucked_away }
  all
}

// A puzzle that uses up all that it needs.
fn trade(name: Str, room_id: Id, items_needed: [Id]) -> Puzzle {
  Puzzle { name, room: room_id, needs: items_needed, uses_up: items_needed }
}

fn puzzles() -> Map<Id, Puzzle> {
  var all = Map<Id, Puzzle>()
  all[feed_cat] = Puzzle { ..trade("Feed the cat", boathouse, [herring]), clue: :obscure }
  all[buy_rum] = Puzzle { ..trade("Buy the rum", tavern, [coin]), clue: :obvious, gives: [rum] }
  all[bribe_boatman] = trade("Bribe the boatman", jetty, [rum])
  all[rig_boat] = trade("Rig the rowboat", jetty, [oars, rope])
  all[lure_seal] = trade("Lure the seal", beach, [herring])
  all[unlock_tower] = Puzzle { ..trade("Unlock the tower", cliff, [iron_key]), clue: :obvious }
  all[read_logbook] = Puzzle { name: "Read the logbook", room: tower, clue: :obvious }
  all[open_chest] = Puzzle {
    name: "Open the sea chest",
    room: cottage,
    clue: :obscure,
    after: [read_logbook],
    gives: [lens],
  }

  all[light_lamp] = Puzzle {
    name: "Light the lamp",
    room: lamp_room,
    clue: :obvious,
    needs: [matches, oil, lens],
    uses_up: [oil],
  }

  all
}

// Small games that each have a dead end, for the tests of what's blamed and what's offered. Only
// `random_trap` may happen to have none.
import random
import ./fixtures { game_of }
import ./flags { Id }
import ./game { Door, Game, Item, Puzzle }
import ./numbering

// The coin has to be spent before the crossing.
pub fn ferry() -> Game {
  (square, shop, island) = (0, 1, 2)
  (coin, lantern) = (0, 1)
  game_of(
    ["Square", "Shop", "Island"],
    [Door { from: square, to: shop }, Door { from: square, to: island, is_one_way: true }],
    [Item { name: "coin", room: square, visibility: :tucked_away }, Item { name: "lantern" }],
    [
      Puzzle {
        name: "Buy the lantern",
        room: shop,
        needs: [coin],
        uses_up: [coin],
        gives: [lantern],
      },
      Puzzle { name: "Explore the cave", room: island, needs: [lantern] },
    ],
  )
}

// The key is needed, and the rope only opens a shortcut. Either can be added first.
pub fn temple(rope: Id = 0, key: Id = 1) -> Game {
  (camp, valley, path, ford, shrine) = (0, 1, 2, 3, 4)
  var items = List.filled(2, Item { name: "rope", room: camp, visibility: :tucked_away })
  items[key].name = "key"
  game_of(
    ["Camp", "Valley", "Path", "Ford", "Temple"],
    [
      Door { from: camp, to: valley, is_one_way: true },
      Door { from: valley, to: path },
      Door { from: path, to: ford },
      Door { from: ford, to: shrine },
      Door { from: valley, to: shrine, opened_by: 0 },
    ],
    items,
    [
      Puzzle { name: "Climb down", room: valley, needs: [rope] },
      Puzzle { name: "Open the shrine", room: shrine, needs: [key] },
    ],
  )
}

// The lever only opens a shortcut.
pub fn lever() -> Game {
  (camp, shrine) = (0, 4)
  var game = temple()
  game.items = Map()
  game.items[0] = Item { name: "key", room: camp }
  game.puzzles[0] = Puzzle { name: "Pull the lever", room: camp }
  game.puzzles[1] = Puzzle { name: "Open the shrine", room: shrine, needs: [0] }
  game
}

// The goat eats the bread, which is needed, and the apple, which only opens a shortcut.
pub fn goat() -> Game {
  (yard, lane, field, wood, bridge) = (0, 1, 2, 3, 4)
  (apple, bread) = (0, 1)
  game_of(
    ["Yard", "Lane", "Field", "Wood", "Bridge"],
    [
      Door { from: yard, to: lane },
      Door { from: lane, to: field },
      Door { from: field, to: wood },
      Door { from: wood, to: bridge },
      Door { from: yard, to: bridge, opened_by: 1 },
    ],
    [Item { name: "apple", room: yard }, Item { name: "bread", room: yard }],
    [
      Puzzle { name: "Feed the goat", room: lane, needs: [apple, bread], uses_up: [apple, bread] },
      Puzzle { name: "Tempt the horse", room: yard, clue: :obscure, needs: [apple] },
      Puzzle { name: "Pay the troll", room: bridge, needs: [bread] },
    ],
  )
}

// Either the rope or the ladder will do.
pub fn cliff() -> Game {
  (camp, valley, ledge, summit) = (0, 1, 2, 3)
  (rope, ladder) = (0, 1)
  game_of(
    ["Camp", "Valley", "Ledge", "Summit"],
    [
      Door { from: camp, to: valley, is_one_way: true },
      Door { from: valley, to: summit, opened_by: 0 },
      Door { from: valley, to: ledge, opened_by: 1 },
      Door { from: ledge, to: summit },
    ],
    [
      Item { name: "rope", room: camp, visibility: :hidden },
      Item { name: "ladder", room: camp, visibility: :hidden },
    ],
    [
      Puzzle { name: "Tie the rope", room: valley, needs: [rope] },
      Puzzle { name: "Set the ladder", room: valley, needs: [ladder] },
      Puzzle { name: "Plant the flag", room: summit },
    ],
  )
}

// The shortest win goes straight to the hut. The marsh leads there too, for a player with the pole.
pub fn marsh() -> Game {
  (camp, bog, hut) = (0, 1, 2)
  game_of(
    ["Camp", "Marsh", "Hut"],
    [
      Door { from: camp, to: hut },
      Door { from: camp, to: bog, is_one_way: true },
      Door { from: bog, to: hut, opened_by: 0 },
    ],
    [Item { name: "pole", room: camp, visibility: :hidden }],
    [Puzzle { name: "Vault across", room: bog, needs: [0] }, Puzzle { name: "Rest", room: hut }],
  )
}

// Either the rope or the ladder reaches the key to the gate, and the goal beyond it needs both. So
// either can be moved across, but not the two of them.
pub fn orchard() -> Game {
  (yard, trees) = (0, 1)
  (rope, ladder, key, gate) = (0, 1, 2, 2)
  game_of(
    ["Yard", "Orchard"],
    [Door { from: yard, to: trees, is_one_way: true, opened_by: gate }],
    [
      Item { name: "rope", room: yard, visibility: :hidden },
      Item { name: "ladder", room: yard, visibility: :hidden },
      Item { name: "key" },
    ],
    [
      Puzzle { name: "Lasso the key", room: yard, clue: :obvious, needs: [rope], gives: [key] },
      Puzzle {
        name: "Climb to the key",
        room: yard,
        clue: :obvious,
        needs: [ladder],
        gives: [key],
      },
      Puzzle { name: "Unlock the gate", room: yard, clue: :obvious, needs: [key] },
      Puzzle { name: "Hang the swing", room: trees, needs: [rope, ladder] },
    ],
  )
}

// Two one-way roads lead to the mine, and the lamp can be left behind on either. Neither can be
// reached from the other, so moving the lamp to one is no help on the other.
pub fn separate_roads() -> Game {
  (camp, high, low, mine) = (0, 1, 2, 3)
  game_of(
    ["Camp", "High Road", "Low Road", "Mine"],
    [
      Door { from: camp, to: high, is_one_way: true },
      Door { from: camp, to: low, is_one_way: true },
      Door { from: high, to: mine, is_one_way: true },
      Door { from: low, to: mine, is_one_way: true },
    ],
    [Item { name: "lamp", room: camp, visibility: :hidden }],
    [Puzzle { name: "Dig", room: mine, needs: [0] }],
  )
}

// The key can be left behind on the way to either bank. The shrine joins the two, so moving the key
// to one cures both.
pub fn joined_banks() -> Game {
  (camp, left, right, shrine) = (0, 1, 2, 3)
  game_of(
    ["Camp", "Left bank", "Right bank", "Shrine"],
    [
      Door { from: camp, to: left, is_one_way: true },
      Door { from: camp, to: right, is_one_way: true },
      Door { from: left, to: shrine },
      Door { from: right, to: shrine },
    ],
    [Item { name: "key", room: camp, visibility: :tucked_away }],
    [Puzzle { name: "Open the shrine", room: shrine, needs: [0] }],
  )
}

// The kitchen has more things than the map can list, and the bread is the swan's.
pub fn kitchen() -> Game {
  (indoors, garden) = (0, 1)
  (spoon, bread, key) = (0, 1, 2)
  game_of(
    ["Kitchen", "Garden"],
    [Door { from: indoors, to: garden }],
    [
      Item { name: "spoon", room: indoors },
      Item { name: "bread", room: indoors },
      Item { name: "key", room: indoors, visibility: :hidden },
    ],
    [
      Puzzle { name: "Stir the pot", room: indoors, needs: [spoon] },
      Puzzle { name: "Wind the clock", room: indoors },
      Puzzle { name: "Eat the bread", room: indoors, needs: [bread], uses_up: [bread] },
      Puzzle { name: "Feed the swan", room: garden, needs: [key, bread], uses_up: [bread] },
    ],
  )
}

// The rose and the fire each use up the water, and drawing more doesn't bring it back.
pub fn well() -> Game {
  (wellhead, garden) = (0, 1)
  (water, rose) = (0, 2)
  game_of(
    ["Well", "Garden"],
    [Door { from: wellhead, to: garden }],
    [Item { name: "water" }],
    [
      Puzzle { name: "Draw water", room: wellhead, gives: [water] },
      Puzzle { name: "Draw more water", room: wellhead, gives: [water], after: [rose] },
      Puzzle { name: "Water the rose", room: garden, needs: [water], uses_up: [water] },
      Puzzle {
        name: "Douse the fire",
        room: garden,
        needs: [water],
        uses_up: [water],
        after: [rose],
      },
    ],
  )
}

// A corridor of five rooms with the goal at its end, and a one-way door on the way. The seed
// scatters four items and three more puzzles along it, and side doors that those puzzles open.
pub fn random_trap(seed: Int) -> Game {
  var rng = random.new(seed), doors = List<Door>(), items = List<Item>(), puzzles = List<Puzzle>()
  last_of_first_act = rng.below(3)
  for to in 1..5 {
    for from in 0..to {
      is_corridor = from == to - 1
      if not is_corridor and rng.chance(0.55) { continue }
      doors.push(Door {
        from,
        to,
        is_one_way: from <= last_of_first_act < to and (is_corridor or rng.chance(0.8)),
        opened_by: if is_corridor and rng.chance(0.8) { none } else { rng.below(3) },
      })
    }
  }

  for id in 0..4 {
    room = rng.below(last_of_first_act + 1)
    items.push(Item { name: "item {id}", room, visibility: :tucked_away })
    needs = fixtures.some_ids(edit rng, 0.35)
    puzzles.push(Puzzle {
      name: "Puzzle {id}",
      room: if id == 3 { 4 } else { rng.below(4) },
      uses_up: needs.filter(_ => rng.chance(0.5)),
      needs,
      gives: fixtures.some_ids(edit rng, 0.08),
    })
  }

  numbering.drawn(edit rng).of_game(game_of(["A", "B", "C", "D", "E"], doors, items, puzzles))
}

// The goal needs the key and the gem, which can be left behind or fed to the goat. Each also works
// a dozen toys in the attic. Those are risks, since each uses up a spring that the clock needs, so
// a search with only one of the two runs out of room.
pub fn attic() -> Game {
  (camp, valley, stairs, loft) = (0, 1, 2, 3)
  (key, gem, shrine) = (0, 1, 26)
  springs = List.filled_by(24, i => Id(i + 2))
  toys = List.filled_by(24, i => Puzzle {
    name: "Toy {i}",
    room: loft,
    clue: :obscure,
    needs: [i % 2, springs[i]],
    uses_up: [springs[i]],
  })

  game_of(
    ["Camp", "Valley", "Stairs", "Attic"],
    [
      Door { from: camp, to: valley, is_one_way: true },
      Door { from: valley, to: stairs },
      Door { from: stairs, to: loft },
    ],
    [
      Item { name: "key", room: camp, visibility: :tucked_away },
      Item { name: "gem", room: camp, visibility: :tucked_away },
    ].list() + springs.map(id => Item { name: "spring {id}", room: loft }),
    toys + [
      Puzzle { name: "Mend the clock", room: loft, needs: springs, after: [shrine] },
      Puzzle { name: "Feed the goat", room: camp, needs: [key, gem], uses_up: [key, gem] },
      Puzzle { name: "Open the shrine", room: valley, clue: :obvious, needs: [key, gem] },
    ],
  )
}

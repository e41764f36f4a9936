// Says how one version of a game differs from another.
import ./flags { Id }
import ./game { Door, Game, Item, Puzzle }
import ./words

// The list is empty only if the two are the same.
pub fn between(before: Game, now: Game) -> List<Text> {
  var changes = List<Text>()
  if now.title != before.title { changes.push("Retitled “{now.title}”") }
  if now.start != before.start { changes.push("Start in {words.room(now, now.start)}") }
  if now.goal != before.goal { changes.push("Win by {words.puzzle(now, now.goal)}") }
  changes += in_rooms(before, now)
    + in_doors(before, now)
    + in_items(before, now)
    + in_puzzles(before, now)
  if changes.is_empty() and now != before { changes.push("Rearranged the map") }
  changes
}

fn in_rooms(before: Game, now: Game) -> List<Text> {
  var changes = List<Text>()
  for id, room in before.rooms {
    if not now.rooms.has(id) { changes.push("Removed {room.name}") }
  }

  for id, room in now.rooms {
    match before.rooms.get(id) {
      none => changes.push("Added {room.name}")
      some(was) => if was.name != room.name { changes.push("{was.name} is now {room.name}") }
    }
  }

  changes
}

fn in_doors(before: Game, now: Game) -> List<Text> {
  var changes = List<Text>()
  for door in before.doors {
    if same_door(now, door) is none { changes.push("Removed the door {ends(before, door)}") }
  }

  for door in now.doors {
    match same_door(before, door) {
      none => changes.push("Added the door {ends(now, door)}")
      some(was) => changes += in_door(now, was, door)
    }
  }

  changes
}

fn in_door(now: Game, was: Door, door: Door) -> List<Text> {
  var changes = List<Text>()
  if was.is_one_way != door.is_one_way or (door.is_one_way and was.from != door.from) {
    changes.push("Made {ends(now, door)} {if door.is_one_way { "one-way" } else { "two-way" }}")
  }

  if was.opened_by != door.opened_by {
    name = "the door between {words.room(now, door.from)} and {words.room(now, door.to)}"
    changes.push(match door.opened_by {
      some(puzzle) => "{words.puzzle(now, puzzle)} opens {name}"
      none => "Unlocked {name}"
    })
  }

  changes
}

fn same_door(game: Game, door: Door) -> Door? {
  game.doors.first_where(other => other.joins(door.from, door.to))
}

fn ends(game: Game, door: Door) -> Text {
  "{words.room(game, door.from)} {if door.is_one_way { "→" } else { "–" }} {words.room(game, door.to)}"
}

fn in_items(before: Game, now: Game) -> List<Text> {
  var changes = List<Text>()
  for id, item in before.items {
    if not now.items.has(id) { changes.push("Removed the {item.name}") }
  }

  for id, item in now.items {
    match before.items.get(id) {
      none => changes.push("Added the {item.name}")
      some(was) => changes += in_item(now, was, item)
    }
  }

  changes
}

fn in_item(now: Game, was: Item, item: Item) -> List<Text> {
  var changes = List<Text>()
  name = "the {item.name}"
  if was.name != item.name { changes.push("The {was.name} is now {name}") }
  if was.room != item.room {
    changes.push(
      "Moved {name} {item.room.map(room => "to {words.room(now, room)}") else "off the map"}"
    )
  }

  if was.visibility != item.visibility {
    changes.push("Left {name} {item.visibility.label.lower_ascii()}")
  }

  if was.has_hint != item.has_hint { changes.push(hint_change(name, item.has_hint)) }
  changes
}

fn in_puzzles(before: Game, now: Game) -> List<Text> {
  var changes = List<Text>()
  for id, puzzle in before.puzzles {
    if not now.puzzles.has(id) { changes.push("Removed “{puzzle.name}”") }
  }

  for id, puzzle in now.puzzles {
    match before.puzzles.get(id) {
      none => changes.push("Added “{puzzle.name}”")
      some(was) => changes += in_puzzle(now, was, puzzle)
    }
  }

  changes
}

fn in_puzzle(now: Game, was: Puzzle, puzzle: Puzzle) -> List<Text> {
  var changes = List<Text>()
  name = "“{puzzle.name}”"
  if was.name != puzzle.name { changes.push("“{was.name}” is now {name}") }
  if was.room != puzzle.room {
    changes.push("Moved {name} to {words.room(now, puzzle.room)}")
  }

  if was.clue != puzzle.clue { changes.push("Made the clue to {name} {puzzle.clue.name}") }
  if was.needs != puzzle.needs or was.after != puzzle.after {
    changes.push("Changed what {name} needs")
  }

  if was.uses_up != puzzle.uses_up {
    changes.push("{name} uses up {item_list(now, puzzle.uses_up)}")
  }

  if was.gives != puzzle.gives { changes.push("{name} gives {item_list(now, puzzle.gives)}") }
  if was.has_hint != puzzle.has_hint { changes.push(hint_change(name, puzzle.has_hint)) }
  changes
}

fn item_list(game: Game, items: [Id]) -> Text {
  if items.is_empty() { "nothing" } else { items.map(id => words.item(game, id)).join(", ") }
}

fn hint_change(subject: Str, has_hint: Bool) -> Text {
  "{if has_hint { "Added a" } else { "Removed the" }} hint for {subject}"
}

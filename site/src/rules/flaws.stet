// What makes a description of a game unfit to play. A game that can't be won isn't flawed in this
// sense, since finding that out is the console's job.
import unicode
import ./flags { Id }
import ./game { Door, Game, Puzzle }

pub const longest_name = 40

// Says what's wrong, in a sentence for the makers.
pub fn first_flaw(game: Game) -> Text? {
  flaw_in_names("game", [game.title])
    else flaw_in_names("room", game.rooms.map((_, room) => room.name))
    else flaw_in_names("item", game.items.map((_, item) => item.name))
    else flaw_in_names("puzzle", game.puzzles.map((_, puzzle) => puzzle.name))
    else flaw_in_map(game)
    else flaw_in_contents(game)
}

fn flaw_in_names(kind: Str, names: [Text]) -> Text? {
  var taken = Set<Text>()
  for name in names {
    if unicode.trim(name).is_empty() { return "Every {kind} needs a name." }
    if name.char_count() > longest_name { return "A name can have {longest_name} letters at most." }
    if not taken.add(unicode.name_key(name)) { return "Another {kind} is called “{name}”." }
  }

  none
}

fn flaw_in_map(game: Game) -> Text? {
  if not game.rooms.has(game.start) { return "The starting room is missing." }
  if Set.of(game.rooms.map((_, room) => room.cell)).size < game.rooms.size {
    return "Two rooms are in the same place."
  }

  for i, door in game.doors {
    if not is_sound_door(game, door) { return "A door names a room or a puzzle that’s missing." }
    if door.from == door.to { return "A door has to lead to another room." }
    if game.doors[..i].any(other => other.joins(door.from, door.to)) {
      return "Those two rooms already have a door between them."
    }
  }

  none
}

fn is_sound_door(game: Game, door: Door) -> Bool {
  if door.opened_by is some(puzzle) and not game.puzzles.has(puzzle) { return false }
  game.rooms.has(door.from) and game.rooms.has(door.to)
}

fn flaw_in_contents(game: Game) -> Text? {
  if not game.puzzles.has(game.goal) { return "The puzzle that wins the game is missing." }
  for _, item in game.items {
    if item.room is some(room) and not game.rooms.has(room) {
      return "The room that the {item.name} is in is missing."
    }
  }

  for id, puzzle in game.puzzles {
    if not is_sound_puzzle(game, puzzle) {
      return "“{puzzle.name}” names something that’s missing, or names it twice."
    }

    if puzzle.after.has(id) { return "“{puzzle.name}” can’t come after itself." }
    if not puzzle.uses_up.all(item => puzzle.needs.has(item)) {
      return "“{puzzle.name}” can only use up what it needs."
    }
  }

  none
}

fn is_sound_puzzle(game: Game, puzzle: Puzzle) -> Bool {
  game.rooms.has(puzzle.room)
    and are_distinct_keys(puzzle.needs, game.items)
    and are_distinct_keys(puzzle.uses_up, game.items)
    and are_distinct_keys(puzzle.gives, game.items)
    and are_distinct_keys(puzzle.after, game.puzzles)
}

fn are_distinct_keys<T>(ids: [Id], things: Map<Id, T>) -> Bool {
  ids.all(id => things.has(id)) and Set.of(ids).size == ids.size
}

// Small changes that might cure a finding. Only a new group can tell whether one does.
import ./causes { Cause }
import ./flags { Id }
import ./game { Door, Game, Puzzle }
import ./play { Action, Errand, Position, after, opening }
import ./ways
import ./winning { Route, can_be_won, wins }
import ./words

part proofs/remedies

pub type Remedy =
  | hint_at_item(Id)
  | hint_at_puzzle(Id)
  | show_item(Id)
  | clarify(puzzle: Id)
  | move_item(item: Id, room: Id)
  | keep_item(puzzle: Id, item: Id)
  | open_both_ways(from: Id, to: Id)

pub fn for_dead_end(cause: Cause) -> List<Remedy> {
  if cause is :spent(puzzle, item, _) { return [:keep_item(puzzle, item)] }
  :door(from, to) = cause.site() else return []
  item = cause.missing_item() else return [:open_both_ways(from, to)]
  [:move_item(item, to), :open_both_ways(from, to)]
}

pub fn for_bottleneck(errand: Errand) -> List<Remedy> {
  match errand {
    :pick_up(item) => [:hint_at_item(item), :show_item(item)]
    :solve(puzzle) => [:hint_at_puzzle(puzzle), :clarify(puzzle)]
  }
}

pub fn Remedy.label(self, game: Game) -> Text {
  match self {
    :hint_at_item(_) | :hint_at_puzzle(_) => "Add a hint"
    :show_item(_) => "Unhide it"
    :clarify(_) => "Clearer clue"
    :move_item(item, _) => "Move {words.item(game, item)} across"
    :keep_item(_, item) => "Let them keep {words.item(game, item)}"
    :open_both_ways(_, _) => "Make it two-way"
  }
}

// Whether a finding from the version `played` shows this remedy, as a button or as a tick.
pub fn Remedy.is_offered(self, played: Game, draft: Game) -> Bool {
  // No remedy on offer turns a draft that can be won into one that can't.
  claim if result and can_be_won(draft) { can_be_won(@applied_to(draft)) }

  if @is_in(played) or not @fits(played, draft) { return false }

  // A move can put an item where it's no use. The other remedies only make a game easier.
  remedied = @applied_to(draft)
  if @is_a_move() { return remedied == draft or ways.has_a_way(remedied) }

  proof can_still_be_won(remedied, draft)
  true
}

// A remedy comes from the version that a group played. Since then the makers may have deleted what
// it names, and given its id to something else.
fn Remedy.fits(self, played: Game, draft: Game) -> Bool {
  match self {
    :hint_at_item(item) | :show_item(item) => is_same_item(played, draft, item)
    :hint_at_puzzle(puzzle) | :clarify(puzzle) => is_same_puzzle(played, draft, puzzle)
    :move_item(item, room) =>
      is_same_item(played, draft, item) and is_same_room(played, draft, room)
    :keep_item(puzzle, item) =>
      is_same_puzzle(played, draft, puzzle) and is_same_item(played, draft, item)
    :open_both_ways(from, to) => is_same_room(played, draft, from)
      and is_same_room(played, draft, to)
      and draft.doors.any(door => door.joins(from, to))
  }
}

fn is_same_item(played: Game, draft: Game, id: Id) -> Bool {
  draft.items.get(id) is some(item) and item.name == played.items[id].name
}

fn is_same_puzzle(played: Game, draft: Game, id: Id) -> Bool {
  draft.puzzles.get(id) is some(puzzle) and puzzle.name == played.puzzles[id].name
}

fn is_same_room(played: Game, draft: Game, id: Id) -> Bool {
  draft.rooms.get(id) is some(room) and room.name == played.rooms[id].name
}

pub fn Remedy.apply(self, edit game: Game) {
  match self {
    :hint_at_item(item) => game.items[item].has_hint = true
    :hint_at_puzzle(puzzle) => game.puzzles[puzzle].has_hint = true
    :show_item(item) => game.items[item].visibility = :plain
    :clarify(puzzle) => game.puzzles[puzzle].clue = :obvious
    :move_item(item, room) => game.items[item].room = room
    :keep_item(puzzle, item) => game.puzzles[puzzle].uses_up.retain(other => other != item)
    :open_both_ways(from, to) => for edit door in game.doors {
      if door.joins(from, to) { door.is_one_way = false }
    }
  }
}

pub fn Remedy.applied_to(self, game: Game) -> Game {
  claim if self is not :move_item(_, _) { is_no_harder(result, game) }
  claim is_made(self, result)
  claim if is_made(self, game) { result == game }
  claim every id, item in game.items {
    @moves(id) or (result.items.get(id) is some(same) and same.room == item.room)
  }

  claim every other: Remedy {
    if is_made(other, game) and not @undoes(other) { is_made(other, result) }
  }

  var remedied = copy game
  @apply(edit remedied)
  remedied
}

pub fn Remedy.is_in(self, game: Game) -> Bool {
  claim result == is_made(self, game)

  @applied_to(game) == game
}

pub fn Remedy.is_a_move(self) -> Bool { self is :move_item(_, _) }

pub fn Remedy.moves(self, item: Id) -> Bool { self is :move_item(moved, _) and moved == item }

// An item can only lie in one room.
pub fn Remedy.undoes(self, other: Remedy) -> Bool {
  self is :move_item(item, room)
    and other is :move_item(other_item, other_room)
    and item == other_item
    and room != other_room
}

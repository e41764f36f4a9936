// Small changes that might cure a finding. Only a new group can tell whether one does.
import ./causes { Cause }
import ./flags { Id }
import ./game { Door, Game, Puzzle }
import ./play { Action, Position, after, opening }
import ./ways
import ./winning { Route, can_be_won, wins }
import ./words

part proofs/remedies

pub type Remedy =
  | hint_at_item(Id)
  | hint_at_puzzle(Id)
  | show_item(Id)
  | clarify(puzzle: Id)
  | move_item(item: Id, room: Id)
  | keep_item(puzzle: Id, item: Id)
  | open_both_ways(from: Id, to: Id)

pub fn for_dead_end(cause: Cause) -> List<Remedy> {
  match cause {
    :spent(puzzle, item, _) => [:keep_item(puzzle, item)]
    :no_way_back(from, to, some(:pick_up(item))) => [
      :move_item(item, to),
      :open_both_ways(from, to),
    ]
    :no_way_back(from, to, _) | :past_helping(from, to) | :unexplained_door(from, to) => [
      :open_both_ways(from, to),
    ]
    :unexplained_puzzle(_) | :from_the_start | :untraced(_) => []
  }
}

pub fn for_bottleneck(action: Action) -> List<Remedy> {
  match action {
    :pick_up(item) => [:hint_at_item(item), :show_item(item)]
    :solve(puzzle) => [:hint_at_puzzle(puzzle), :clarify(puzzle)]
    :go(_) => []
  }
}

pub fn Remedy.label(self, game: Game) -> Text {
  match self {
    :hint_at_item(_) | :hint_at_puzzle(_) => "Add a hint"
    :show_item(_) => "Unhide it"
    :clarify(_) => "Clearer clue"
    :move_item(item, _) => "Move {words.item(game, item)} across"
    :keep_item(_, item) => "Let them keep {words.item(game, item)}"
    :open_both_ways(_, _) => "Make it two-way"
  }
}

// Whether a finding from the version `played` shows this remedy, as a button or as a tick.
pub fn Remedy.is_offered(self, played: Game, draft: Game) -> Bool {
  // No remedy on offer turns a draft that can be won into one that can't.
  claim if result and can_be_won(draft) { can_be_won(@applied_to(draft)) }

  if @is_in(played) or not @fits(played, draft) { return false }

  // A move can put an item where it's no use. The other remedies only make a game easier.
  remedied = @applied_to(draft)
  if self is :move_item(_, _) { return remedied == draft or ways.has_a_way(remedied) }

  proof can_still_be_won(remedied, draft)
  true
}

// A remedy comes from the version that a group played. Since then the makers may have deleted what
// it names, and given its id to something else.
fn Remedy.fits(self, played: Game, draft: Game) -> Bool {
  match self {
    :hint_at_item(item) | :show_item(item) => is_same_item(played, draft, item)
    :hint_at_puzzle(puzzle) | :clarify(puzzle) => is_same_puzzle(played, draft, puzzle)
    :move_item(item, room) =>
      is_same_item(played, draft, item) and is_same_room(played, draft, room)
    :keep_item(puzzle, item) =>
      is_same_puzzle(played, draft, puzzle) and is_same_item(played, draft, item)
    :open_both_ways(from, to) => is_same_room(played, draft, from)
      and is_same_room(played, draft, to)
      and draft.doors.any(door => door.joins(from, to))
  }
}

fn is_same_item(played: Game, draft: Game, id: Id) -> Bool {
  draft.items.get(id) is some(item) and item.name == played.items[id].name
}

fn is_same_puzzle(played: Game, draft: Game, id: Id) -> Bool {
  draft.puzzles.get(id) is some(puzzle) and puzzle.name == played.puzzles[id].name
}

fn is_same_room(played: Game, draft: Game, id: Id) -> Bool {
  draft.rooms.get(id) is some(room) and room.name == played.rooms[id].name
}

pub fn Remedy.apply(self, edit game: Game) {
  match self {
    :hint_at_item(item) => game.items[item].has_hint = true
    :hint_at_puzzle(puzzle) => game.puzzles[puzzle].has_hint = true
    :show_item(item) => game.items[item].visibility = :plain
    :clarify(puzzle) => game.puzzles[puzzle].clue = :obvious
    :move_item(item, room) => game.items[item].room = room
    :keep_item(puzzle, item) => game.puzzles[puzzle].uses_up.retain(other => other != item)
    :open_both_ways(from, to) => for edit door in game.doors {
      if door.joins(from, to) { door.is_one_way = false }
    }
  }
}

fn Remedy.applied_to(self, game: Game) -> Game {
  claim if self is not :move_item(_, _) { is_no_harder(result, game) }
  claim is_made(self, result)
  claim if is_made(self, game) { result == game }
  claim every id, item in game.items {
    item_moved_by(self) == id or (result.items.get(id) is some(same) and same.room == item.room)
  }

  claim every other: Remedy {
    if is_made(other, game) and not @undoes(other) { is_made(other, result) }
  }

  var remedied = copy game
  @apply(edit remedied)
  remedied
}

pub fn Remedy.is_in(self, game: Game) -> Bool {
  claim result == is_made(self, game)

  @applied_to(game) == game
}

pub fn all_applied(remedies: [Remedy], game: Game) -> Game {
  claim identical(result, one_by_one(remedies, game))

  var remedied = copy game
  for remedy in remedies { remedy.apply(edit remedied) }

  remedied
}

// `shown` are a finding's buttons and ticks. `missing` is the item that its players left behind,
// whether or not its move is on offer.
pub data Card { shown: List<Remedy>, missing: Id? }

pub fn card_of(remedies: [Remedy], is_shown: fn(Remedy) -> Bool) -> Card {
  Card { shown: remedies.filter(is_shown), missing: remedies.filter_map(item_moved_by).first() }
}

// The remedies that one press makes.
pub fn first_of_each(cards: [Card], played: Game, draft: Game) -> List<Remedy> {
  claim is_a_fair_press(result, cards, played, draft)

  // Together they never turn a draft that can be won into one that can't.
  claim if can_be_won(draft) { can_be_won(one_by_one(result, draft)) }

  // Nor do they override a move that the makers have made.
  claim keeps_their_moves(one_by_one(result, draft), played, draft)

  // Each move was only checked alone. Where either of two items will do, moving both leaves
  // neither.
  firsts = choose(cards, played, draft)
  if not has_a_move(firsts) or ways.has_a_way(all_applied(firsts, draft)) { return firsts }
  choose(cards, played, draft, checks_each: true)
}

// Goes down the cards. With `checks_each`, a move has to be on offer still, after those before it.
fn choose(cards: [Card], played: Game, draft: Game, checks_each: Bool = false) -> List<Remedy> {
  claim is_a_fair_press(result, cards, played, draft)
  claim keeps_their_moves(one_by_one(result, draft), played, draft)
  claim if can_be_won(draft) and (checks_each or not has_a_move(result)) {
    can_be_won(one_by_one(result, draft))
  }

  var chosen = List<Remedy>(), remedied = copy draft
  var ticked = cards.flat_map(card => card.shown.filter(remedy => remedy.is_in(draft)))
  for at, card in cards {
    invariant identical(remedied, one_by_one(chosen, draft))
    invariant are_distinct(chosen) and chosen.size <= at
    invariant every remedy in chosen {
      ticked.has(remedy) and is_wanted(remedy, cards, played, draft)
    }

    invariant every remedy in ticked { is_made(remedy, remedied) }
    invariant every one in cards {
      every remedy in one.shown {
        if is_made(remedy, draft) { ticked.has(remedy) }
      }
    }

    invariant every i in 0..at {
      may_go_without(cards[i], cards, played, draft)
        or any remedy in cards[i].shown { ticked.has(remedy) }
    }

    invariant keeps_their_moves(remedied, played, draft)

    invariant if can_be_won(draft) and (checks_each or not has_a_move(chosen)) {
      can_be_won(remedied)
    }

    if card.shown.any(remedy => remedy.is_in(draft)) { continue }
    if is_left_to_the_makers(card, cards, played, draft) { continue }
    first = card.shown.first_where(remedy => {
      :move_item(item, _) = remedy else return true
      if has_moved(item, played, draft) or ticked.any(other => remedy.undoes(other)) {
        return false
      }

      not checks_each or remedy.is_offered(played, remedied)
    }) else continue

    if ticked.has(first) { continue }
    proof if first is not :move_item(_, _) {
      can_still_be_won(first.applied_to(remedied), remedied)
    }

    remedied = first.applied_to(remedied)
    chosen.push(first)
    ticked.push(first)
  }

  chosen
}

// They've moved its missing item, and that isn't any card's tick.
fn is_left_to_the_makers(card: Card, cards: [Card], played: Game, draft: Game) -> Bool {
  item = card.missing else return false
  has_moved(item, played, draft)
    and not cards.any(
      other => other.shown.any(remedy => item_moved_by(remedy) == item and remedy.is_in(draft))
    )
}

// This goes by ids, as the list of changes does, so a new name doesn't hide a move.
fn has_moved(item: Id, played: Game, draft: Game) -> Bool {
  played.items.get(item) is some(was)
    and draft.items.get(item) is some(now)
    and was.room != now.room
}

fn item_moved_by(remedy: Remedy) -> Id? {
  if remedy is :move_item(item, _) { item } else { none }
}

fn has_a_move(remedies: [Remedy]) -> Bool { remedies.any(remedy => remedy is :move_item(_, _)) }

// An item can only lie in one room.
fn Remedy.undoes(self, other: Remedy) -> Bool {
  self is :move_item(item, room)
    and other is :move_item(other_item, other_room)
    and item == other_item
    and room != other_room
}

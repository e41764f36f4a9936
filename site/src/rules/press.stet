// What a press of "Make N remedies" makes.
import ./flags { Id }
import ./game { Game }
import ./remedies { Remedy, can_still_be_won, is_made, item_moved_by }
import ./ways
import ./winning { can_be_won }

part proofs/press

pub fn all_applied(remedies: [Remedy], game: Game) -> Game {
  claim identical(result, one_by_one(remedies, game))

  var remedied = copy game
  for remedy in remedies { remedy.apply(edit remedied) }

  remedied
}

// `shown` are a finding's buttons and ticks. `missing` is the item that its players left behind,
// whether or not its move is on offer.
pub data Card { shown: List<Remedy>, missing: Id? }

pub fn card_of(remedies: [Remedy], is_shown: fn(Remedy) -> Bool) -> Card {
  Card { shown: remedies.filter(is_shown), missing: remedies.filter_map(item_moved_by).first() }
}

// The remedies that one press makes.
pub fn first_of_each(cards: [Card], played: Game, draft: Game) -> List<Remedy> {
  claim is_a_fair_press(result, cards, played, draft)

  // Together they never turn a draft that can be won into one that can't.
  claim if can_be_won(draft) { can_be_won(one_by_one(result, draft)) }

  // Nor do they override a move that the makers have made.
  claim keeps_their_moves(one_by_one(result, draft), played, draft)

  // Each move was only checked alone. Where either of two items will do, moving both leaves
  // neither.
  firsts = choose(cards, played, draft)
  if not has_a_move(firsts) or ways.has_a_way(all_applied(firsts, draft)) { return firsts }
  choose(cards, played, draft, checks_each: true)
}

// Goes down the cards. With `checks_each`, a move has to be on offer still, after those before it.
fn choose(cards: [Card], played: Game, draft: Game, checks_each: Bool = false) -> List<Remedy> {
  claim is_a_fair_press(result, cards, played, draft)
  claim keeps_their_moves(one_by_one(result, draft), played, draft)
  claim if can_be_won(draft) and (checks_each or not has_a_move(result)) {
    can_be_won(one_by_one(result, draft))
  }

  var chosen = List<Remedy>(), remedied = copy draft
  var ticked = cards.flat_map(card => card.shown.filter(remedy => remedy.is_in(draft)))
  for at, card in cards {
    invariant identical(remedied, one_by_one(chosen, draft))
    invariant are_distinct(chosen) and chosen.size <= at
    invariant every remedy in chosen {
      ticked.has(remedy) and is_wanted(remedy, cards, played, draft)
    }

    invariant every remedy in ticked { is_made(remedy, remedied) }
    invariant every one in cards {
      every remedy in one.shown {
        if is_made(remedy, draft) { ticked.has(remedy) }
      }
    }

    invariant every i in 0..at {
      may_go_without(cards[i], cards, played, draft)
        or any remedy in cards[i].shown { ticked.has(remedy) }
    }

    invariant keeps_their_moves(remedied, played, draft)

    invariant if can_be_won(draft) and (checks_each or not has_a_move(chosen)) {
      can_be_won(remedied)
    }

    if card.shown.any(remedy => remedy.is_in(draft)) { continue }
    if is_left_to_the_makers(card, cards, played, draft) { continue }
    first = card.shown.first_where(remedy => {
      :move_item(item, _) = remedy else return true
      if has_moved(item, played, draft) or ticked.any(other => remedy.undoes(other)) {
        return false
      }

      not checks_each or remedy.is_offered(played, remedied)
    }) else continue

    if ticked.has(first) { continue }
    proof if first is not :move_item(_, _) {
      can_still_be_won(first.applied_to(remedied), remedied)
    }

    remedied = first.applied_to(remedied)
    chosen.push(first)
    ticked.push(first)
  }

  chosen
}

// They've moved its missing item, and that isn't any card's tick.
fn is_left_to_the_makers(card: Card, cards: [Card], played: Game, draft: Game) -> Bool {
  item = card.missing else return false
  has_moved(item, played, draft)
    and not cards.any(
      other => other.shown.any(remedy => item_moved_by(remedy) == item and remedy.is_in(draft))
    )
}

// This goes by ids, as the list of changes does, so a new name doesn't hide a move.
fn has_moved(item: Id, played: Game, draft: Game) -> Bool {
  played.items.get(item) is some(was)
    and draft.items.get(item) is some(now)
    and was.room != now.room
}

fn has_a_move(remedies: [Remedy]) -> Bool { remedies.any(remedy => remedy is :move_item(_, _)) }

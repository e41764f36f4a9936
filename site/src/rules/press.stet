// What a press of "Make N remedies" makes.
import ./cards { Card, Offers }
import ./causes { Cause }
import ./flags { Id }
import ./game { Game }
import ./play { Action }
import ./remedies { Remedy, can_still_be_won, is_made }
import ./ways
import ./winning { can_be_won }

part proofs/press

// A press that has been down the dead ends' cards, which can take a search. The bottlenecks' come
// after, and take none, so they can change places from turn to turn.
pub type Press { offers: Offers, cures: List<Remedy>, cured: Game }
  claim identical(@cured, one_by_one(@cures, @offers.draft))
  claim does_no_harm(@cures, @offers.played, @offers.draft)

pub fn Press.new(offers: Offers, causes: [Cause]) -> Press {
  claim identical(result.offers, offers)

  cards = causes.map(cause => offers.card(:dead_end(cause)))
  cures = first_of_each(cards, offers.played, offers.draft)
  Press { offers, cures, cured: all_applied(cures, offers.draft) }
}

// All the remedies that the press makes.
pub fn Press.finish(self, errands: [Action]) -> List<Remedy> {
  claim does_no_harm(result, @offers.played, @offers.draft)

  cards = errands.map(errand => @offers.card(:bottleneck(errand)))
  aids = first_of_each(cards, @offers.played, @cured)
  proof one_list_after_another(@cures, aids, @offers.draft)
  @cures + aids
}

pub fn all_applied(remedies: [Remedy], game: Game) -> Game {
  claim identical(result, one_by_one(remedies, game))

  var remedied = copy game
  for remedy in remedies { remedy.apply(edit remedied) }

  remedied
}

// The remedies that a press makes for these cards.
fn first_of_each(cards: [Card], played: Game, draft: Game) -> List<Remedy> {
  claim is_a_fair_press(result, cards, played, draft)
  claim does_no_harm(result, played, draft)

  // Each move was only checked alone. Where either of two items will do, moving both leaves
  // neither.
  firsts = choose(cards, played, draft)
  if not has_a_move(firsts) or ways.has_a_way(all_applied(firsts, draft)) { return firsts }
  choose(cards, played, draft, checks_each: true)
}

// Goes down the cards. With `checks_each`, a move has to be on offer still, after those before it.
fn choose(cards: [Card], played: Game, draft: Game, checks_each: Bool = false) -> List<Remedy> {
  claim is_a_fair_press(result, cards, played, draft)
  claim keeps_their_moves(one_by_one(result, draft), played, draft)
  claim if can_be_won(draft) and (checks_each or not has_a_move(result)) {
    can_be_won(one_by_one(result, draft))
  }

  var chosen = List<Remedy>(), remedied = copy draft
  var ticked = cards.flat_map(card => card.shown.filter(remedy => remedy.is_in(draft)))
  for at, card in cards {
    invariant identical(remedied, one_by_one(chosen, draft))
    invariant are_distinct(chosen) and chosen.size <= at
    invariant every remedy in chosen {
      ticked.has(remedy) and is_wanted(remedy, cards, played, draft)
    }

    invariant every remedy in ticked { is_made(remedy, remedied) }
    invariant every one in cards {
      every remedy in one.shown {
        if is_made(remedy, draft) { ticked.has(remedy) }
      }
    }

    invariant every i in 0..at {
      may_go_without(cards[i], cards, played, draft)
        or any remedy in cards[i].shown { ticked.has(remedy) }
    }

    invariant keeps_their_moves(remedied, played, draft)

    invariant if can_be_won(draft) and (checks_each or not has_a_move(chosen)) {
      can_be_won(remedied)
    }

    if card.shown.any(remedy => remedy.is_in(draft)) { continue }
    if is_left_to_the_makers(card, cards, played, draft) { continue }
    first = card.shown.first_where(remedy => {
      :move_item(item, _) = remedy else return true
      if has_moved(item, played, draft) or ticked.any(other => remedy.undoes(other)) {
        return false
      }

      not checks_each or remedy.is_offered(played, remedied)
    }) else continue

    if ticked.has(first) { continue }
    proof if first is not :move_item(_, _) {
      can_still_be_won(first.applied_to(remedied), remedied)
    }

    remedied = first.applied_to(remedied)
    chosen.push(first)
    ticked.push(first)
  }

  chosen
}

// They've moved its missing item, and that isn't any card's tick.
fn is_left_to_the_makers(card: Card, cards: [Card], played: Game, draft: Game) -> Bool {
  item = card.missing else return false
  has_moved(item, played, draft)
    and not cards.any(
      other => other.shown.any(remedy => remedy.moves(item) and remedy.is_in(draft))
    )
}

// This goes by ids, as the list of changes does, so a new name doesn't hide a move.
fn has_moved(item: Id, played: Game, draft: Game) -> Bool {
  played.items.get(item) is some(was)
    and draft.items.get(item) is some(now)
    and was.room != now.room
}

fn has_a_move(remedies: [Remedy]) -> Bool { remedies.any(remedy => remedy is :move_item(_, _)) }

// What a press of "Make N remedies" makes.
import ./cards { Card, Offers }
import ./causes { Cause }
import ./flags { Id }
import ./game { Game }
import ./play { Errand }
import ./remedies { Remedy, can_still_be_won, is_made }
import ./ways
import ./winning { can_be_won }

part proofs/press

// A press that has been down the dead ends' cards, which can take a search. The bottlenecks' come
// after, and take none, so they can change places from turn to turn.
pub type Press { offers: Offers, cures: List<Remedy>, cured: Game }
  claim identical(@cured, one_by_one(@cures, @offers.draft))
  claim does_no_harm(@cures, @offers.played, @offers.draft)

pub fn Press.new(offers: Offers, causes: [Cause]) -> Press {
  claim identical(result.offers, offers)

  cards = causes.map(cause => offers.card(:dead_end(cause)))
  cures = first_of_each(cards, offers.played, offers.draft)
  Press { offers, cures, cured: all_applied(cures, offers.draft) }
}

// All the remedies that the press makes.
pub fn Press.finish(self, errands: [Errand]) -> List<Remedy> {
  claim does_no_harm(result, @offers.played, @offers.draft)

  cards = errands.map(errand => @offers.card(:bottleneck(errand)))
  aids = first_of_each(cards, @offers.played, @cured)
  proof one_list_after_another(@cures, aids, @offers.draft)
  @cures + aids
}

pub fn all_applied(remedies: [Remedy], game: Game) -> Game {
  claim identical(result, one_by_one(remedies, game))

  var remedied = copy game
  for remedy in remedies { remedy.apply(edit remedied) }

  remedied
}

// The remedies that a press makes for these cards.
fn first_of_each(cards: [Card], played: Game, draft: Game) -> List<Remedy> {
  claim is_a_fair_press(result, cards, played, draft)
  claim does_no_harm(result, played, draft)

  choices = cards.map(card => choices_for(card, cards, played, draft))
  var chosen = choose(choices, draft, (_, _) => true)

  // Each move was only checked alone. Where either of two items will do, moving both leaves
  // neither. Then each has to be on offer still, after those before it.
  if has_a_move(chosen) and not ways.has_a_way(all_applied(chosen, draft)) {
    chosen = choose(choices, draft, (move, remedied) => move.is_offered(played, remedied))
  }

  proof fair_choices_make_a_fair_press(chosen, choices, cards, played, draft)
  chosen
}

// What a press may make for a card, best first. It's empty if the card is passed over.
fn choices_for(card: Card, cards: [Card], played: Game, draft: Game) -> List<Remedy> {
  claim are_fair_choices(result, card, cards, played, draft)

  if card.shown.any(remedy => remedy.is_in(draft)) { return [] }
  item = card.missing else return card.shown

  // An item that has been moved stays put. If that was for another card, this one still wants its
  // door. Otherwise the makers have dealt with it themselves.
  if is_moved_by_a_tick(item, cards, draft) {
    card.shown.filter(remedy => not remedy.is_a_move())
  } else if has_moved(item, played, draft) {
    []
  } else {
    card.shown
  }
}

// Takes the first of each card's choices that can be made by then. Only a move may not be.
fn choose(
  choices: [List<Remedy>],
  draft: Game,
  may_move: fn(Remedy, Game) -> Bool,
) -> List<Remedy> {
  spec is_careful = every move: Remedy {
    every game: Game {
      if may_move(move, game) returns true and can_be_won(game) {
        can_be_won(move.applied_to(game))
      }
    }
  }

  claim is_one_from_each(result, choices) and changes_just_what_it_names(result, draft)
  claim if can_be_won(draft) and (is_careful or not has_a_move(result)) {
    can_be_won(one_by_one(result, draft))
  }

  var chosen = List<Remedy>(), remedied = copy draft
  for at, options in choices {
    invariant identical(remedied, one_by_one(chosen, draft))
    invariant is_one_from_each(chosen, choices[..at]) and changes_just_what_it_names(chosen, draft)
    invariant if can_be_won(draft) and (is_careful or not has_a_move(chosen)) {
      can_be_won(remedied)
    }

    first = options.first_where(
      remedy => not remedy.is_a_move()
        or (not chosen.any(other => remedy.undoes(other)) and may_move(remedy, remedied))
    ) else continue

    if chosen.has(first) { continue }
    proof if not first.is_a_move() { can_still_be_won(first.applied_to(remedied), remedied) }
    remedied = first.applied_to(remedied)
    chosen.push(first)
  }

  chosen
}

fn is_moved_by_a_tick(item: Id, cards: [Card], draft: Game) -> Bool {
  cards.any(card => card.shown.any(remedy => remedy.moves(item) and remedy.is_in(draft)))
}

// This goes by ids, as the list of changes does, so a new name doesn't hide a move.
fn has_moved(item: Id, played: Game, draft: Game) -> Bool {
  played.items.get(item) is some(was)
    and draft.items.get(item) is some(now)
    and was.room != now.room
}

fn has_a_move(remedies: [Remedy]) -> Bool { remedies.any(remedy => remedy.is_a_move()) }

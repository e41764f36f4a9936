// What a press has to keep to.
part of press

// The game as it would be after a click on each.
spec fn one_by_one(remedies: [Remedy], game: Game) -> Game {
  last = remedies.last() else return game
  last.applied_to(one_by_one(remedies[..remedies.size - 1], game))
}

proof fn one_list_after_another(first: [Remedy], second: [Remedy], game: Game) {
  claim identical(one_by_one(first + second, game), one_by_one(second, one_by_one(first, game)))

  if not second.is_empty() {
    one_list_after_another(first, second[..second.size - 1], game)
  }
}

// Together they never turn a draft that can be won into one that can't. Nor do they override a move
// that the makers have made.
spec fn does_no_harm(made: [Remedy], played: Game, draft: Game) -> Bool {
  remedied = one_by_one(made, draft)
  keeps_their_moves(remedied, played, draft) and if can_be_won(draft) { can_be_won(remedied) }
}

// Each remedy counts once, comes from a card that wasn't to be passed over, and gets its tick. No
// card loses a tick, and each ends with one, unless it may go without.
spec fn is_a_fair_press(made: [Remedy], cards: [Card], played: Game, draft: Game) -> Bool {
  remedied = one_by_one(made, draft)
  are_distinct(made)
    and made.size <= cards.size
    and (every remedy in made {
      is_wanted(remedy, cards, played, draft) and is_made(remedy, remedied)
    })
    and (every card in cards {
      every remedy in card.shown {
        if is_made(remedy, draft) { is_made(remedy, remedied) }
      }
    })
    and every card in cards {
      may_go_without(card, cards, played, draft)
        or any remedy in card.shown { is_made(remedy, remedied) }
    }
}

// Each item that the draft has elsewhere than it was played is still where the draft has it.
spec fn keeps_their_moves(remedied: Game, played: Game, draft: Game) -> Bool {
  every id, item in draft.items {
    if played.items.get(id) is some(was) and was.room != item.room {
      remedied.items.get(id) is some(now) and now.room == item.room
    }
  }
}

spec fn are_distinct(remedies: [Remedy]) -> Bool {
  every later in 0..remedies.size {
    every earlier in 0..later { remedies[earlier] != remedies[later] }
  }
}

spec fn is_wanted(remedy: Remedy, cards: [Card], played: Game, draft: Game) -> Bool {
  any card in cards {
    card.shown.has(remedy)
      and not is_left_to_the_makers(card, cards, played, draft)
      and every one in card.shown { not is_made(one, draft) }
  }
}

spec fn may_go_without(card: Card, cards: [Card], played: Game, draft: Game) -> Bool {
  is_left_to_the_makers(card, cards, played, draft)
    or every remedy in card.shown { remedy is :move_item(_, _) }
}

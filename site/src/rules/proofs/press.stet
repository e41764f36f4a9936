// What a press has to keep to.
part of press

// The game as it would be after a click on each.
spec fn one_by_one(remedies: [Remedy], game: Game) -> Game {
  last = remedies.last() else return game
  last.applied_to(one_by_one(remedies[..remedies.size - 1], game))
}

proof fn one_list_after_another(first: [Remedy], second: [Remedy], game: Game) {
  claim identical(one_by_one(first + second, game), one_by_one(second, one_by_one(first, game)))

  if not second.is_empty() {
    one_list_after_another(first, second[..second.size - 1], game)
  }
}

// Together they never turn a draft that can be won into one that can't. Nor do they override a move
// that the makers have made.
spec fn does_no_harm(made: [Remedy], played: Game, draft: Game) -> Bool {
  remedied = one_by_one(made, draft)
  keeps_their_moves(remedied, played, draft) and if can_be_won(draft) { can_be_won(remedied) }
}

// Each remedy counts once, comes from a card that wasn't to be passed over, and gets its tick. No
// card loses a tick, and each ends with one, unless it may go without.
spec fn is_a_fair_press(made: [Remedy], cards: [Card], played: Game, draft: Game) -> Bool {
  remedied = one_by_one(made, draft)
  are_distinct(made)
    and made.size <= cards.size
    and (every remedy in made {
      is_wanted(remedy, cards, played, draft) and is_made(remedy, remedied)
    })
    and (every card in cards {
      every remedy in card.shown {
        if is_made(remedy, draft) { is_made(remedy, remedied) }
      }
    })
    and every card in cards {
      may_go_without(card, cards, played, draft)
        or any remedy in card.shown { is_made(remedy, remedied) }
    }
}

// Each item that the draft has elsewhere than it was played is still where the draft has it.
spec fn keeps_their_moves(remedied: Game, played: Game, draft: Game) -> Bool {
  every id, item in draft.items {
    if played.items.get(id) is some(was) and was.room != item.room {
      remedied.items.get(id) is some(now) and now.room == item.room
    }
  }
}

spec fn are_distinct(remedies: [Remedy]) -> Bool {
  every later in 0..remedies.size {
    every earlier in 0..later { remedies[earlier] != remedies[later] }
  }
}

spec fn is_wanted(remedy: Remedy, cards: [Card], played: Game, draft: Game) -> Bool {
  any card in cards {
    card.shown.has(remedy)
      and not is_left_to_the_makers(card, cards, played, draft)
      and every one in card.shown { not is_made(one, draft) }
  }
}

// They've moved its missing item, and that isn't any card's tick.
spec fn is_left_to_the_makers(card: Card, cards: [Card], played: Game, draft: Game) -> Bool {
  card.missing is some(item)
    and lies_elsewhere(item, played, draft)
    and not has_a_ticked_move(item, cards, draft)
}

spec fn lies_elsewhere(item: Id, played: Game, draft: Game) -> Bool {
  played.items.has(item)
    and draft.items.has(item)
    and draft.items[item].room != played.items[item].room
}

spec fn has_a_ticked_move(item: Id, cards: [Card], draft: Game) -> Bool {
  any card in cards {
    any remedy in card.shown {
      remedy is :move_item(moved, _) and moved == item and is_made(remedy, draft)
    }
  }
}

spec fn may_go_without(card: Card, cards: [Card], played: Game, draft: Game) -> Bool {
  is_left_to_the_makers(card, cards, played, draft)
    or every remedy in card.shown { remedy is :move_item(_, _) }
}

// None is made twice, and each list gives one, unless it has nothing but moves.
spec fn is_one_from_each(made: [Remedy], choices: [List<Remedy>]) -> Bool {
  are_distinct(made)
    and made.size <= choices.size
    and (every remedy in made {
      any options in choices { options.has(remedy) }
    })
    and every options in choices {
      (every remedy in options { remedy is :move_item(_, _) })
        or any remedy in options { made.has(remedy) }
    }
}

// Each is in the game afterward. Nothing else is undone or moved, unless one of them moves its
// item.
spec fn changes_just_what_it_names(made: [Remedy], draft: Game) -> Bool {
  remedied = one_by_one(made, draft)
  (every remedy in made { is_made(remedy, remedied) })
    and (every other: Remedy {
      if is_made(other, draft) and (every remedy in made { not remedy.undoes(other) }) {
        is_made(other, remedied)
      }
    })
    and every id, item in draft.items {
      (any remedy in made { remedy.moves(id) })
        or (remedied.items.get(id) is some(now) and now.room == item.room)
    }
}

// Each is the card's own, and moves nothing that the makers or a tick have put somewhere. A card
// that needs a remedy has one among them that can always be made.
spec fn are_fair_choices(
  options: [Remedy],
  card: Card,
  cards: [Card],
  played: Game,
  draft: Game,
) -> Bool {
  has_a_tick = any remedy in card.shown { is_made(remedy, draft) }
  (every remedy in options {
    card.shown.has(remedy)
      and not has_a_tick
      and not is_left_to_the_makers(card, cards, played, draft)
      and if remedy is :move_item(item, _) {
        not lies_elsewhere(item, played, draft) and not has_a_ticked_move(item, cards, draft)
      }
  })
    and (has_a_tick
      or may_go_without(card, cards, played, draft)
      or any remedy in options { remedy is not :move_item(_, _) })
}

proof fn fair_choices_make_a_fair_press(
  made: [Remedy],
  choices: [List<Remedy>],
  cards: [Card],
  played: Game,
  draft: Game,
) {
  require is_one_from_each(made, choices) and changes_just_what_it_names(made, draft)
  require choices.size == cards.size
    and every i in 0..cards.size { are_fair_choices(choices[i], cards[i], cards, played, draft) }
  claim is_a_fair_press(made, cards, played, draft)
  claim keeps_their_moves(one_by_one(made, draft), played, draft)

  prove every remedy in made { is_wanted(remedy, cards, played, draft) }
}

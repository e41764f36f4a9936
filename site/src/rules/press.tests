import random
import ./edits
import ./findings
import ./fixtures { finished_group, has_a_win }
import ./pilgrimage
import ./referee
import ./remedies { for_bottleneck, for_dead_end }
import ./sample
import ./traps

// What a press makes, where each card comes with these remedies and shows those that are on offer.
fn pressed(cards: [List<Remedy>], played: Game, draft: Game) -> List<Remedy> {
  shown = cards.map(card => card_of(card, remedy => remedy.is_offered(played, draft)))
  first_of_each(shown, played, draft)
}

fn left_behind(item: Id, from: Id, to: Id) -> List<Remedy> {
  for_dead_end(:no_way_back(from, to, :pick_up(item)))
}

test "a card gets its first remedy, though one above it is given its second" {
  game = sample.last_light()
  door = Remedy.open_both_ways(sample.jetty, sample.beach)
  cards: List<List<Remedy>> = [
    [door],
    [],
    left_behind(sample.matches, sample.jetty, sample.beach),
    [door],
  ]
  expect pressed(cards, game, game) == [door, :move_item(sample.matches, sample.beach)]
  expect pressed(cards, game, door.applied_to(game)).is_empty()
}

test "of two moves that leave no win together, the lower card's gives way to its next remedy" {
  game = traps.orchard()
  upper = each(0, 1)
  cards = [left_behind(upper, 0, 1), left_behind(1 - upper, 0, 1)]
  expect cards.all(card => card[0].is_offered(game, game))
  expect not has_a_win(all_applied(cards.map(card => card[0]), game))
  expect pressed(cards, game, game) == [:move_item(upper, 1), :open_both_ways(0, 1)]
  expect pressed([cards[0], [cards[1][0]].list()], game, game) == [:move_item(upper, 1)]
}

test "both moves are made if a remedy further down leaves a win after all" {
  var game = traps.orchard()
  game.rooms[2] = game.rooms[1]
  game.doors.push(game.Door { from: 1, to: 2 })
  game.doors.push(game.Door { from: 2, to: 0, is_one_way: true })
  cards: List<List<Remedy>> = [left_behind(0, 0, 1), left_behind(1, 0, 1), [:open_both_ways(2, 0)]]
  expect pressed(cards, game, game) == cards.map(card => card[0])
}

test "an item isn't moved away from where another card has put it" {
  game = traps.fork()
  cards = [left_behind(0, 0, 1), left_behind(0, 0, 2)]
  expect pressed(cards, game, game) == [:move_item(0, 1), :open_both_ways(0, 2)]
  expect pressed(cards, game, cards[1][0].applied_to(game)) == [:open_both_ways(0, 1)]
}

test "a card whose missing item has been moved is passed over, even with no move on offer" {
  played = sample.last_light()
  card = left_behind(sample.matches, sample.jetty, sample.beach)
  var draft = copy played
  draft.items[sample.matches].room = [some(sample.cottage), none][each(0, 1)]
  match each(0..3) {
    0 => {}
    1 => draft.items[sample.matches].name = "tinder"
    else => draft.items[sample.oil].room = none
  }

  expect pressed([card], played, draft).is_empty()
}

test "no other card is, and nor is one whose item has only been renamed or deleted" {
  played = sample.last_light()
  door = Remedy.open_both_ways(sample.jetty, sample.beach)
  keep = for_dead_end(:spent(sample.feed_cat, sample.herring, sample.lure_seal))
  hint = for_bottleneck(:pick_up(sample.herring))
  cards = [left_behind(sample.matches, sample.jetty, sample.beach), keep, hint]
  var draft = copy played
  draft.items[sample.herring].room = sample.tavern
  expect pressed(cards, played, draft) == cards.map(card => card[0])

  draft.items[sample.matches].name = "tinder"
  expect pressed(cards, played, draft) == [door, keep[0], hint[0]]
  edits.remove_item(edit draft, sample.matches)
  expect pressed(cards, played, draft) == [door, keep[0], hint[0]]
}

test "a press makes several moves in a full-size game" {
  set_time_limit(120s)
  game = pilgrimage.with_eight_traps()
  cards = findings.dead_ends(finished_group(game, 100, seed: 2)).map(end => for_dead_end(end.cause))
  made = pressed(cards, game, game)
  expect made == cards.map(card => card[0])
    and made.count(remedy => remedy is :move_item(_, _)) == 2
}

// Up to six cards that findings in this game could have.
fn drawn_cards(edit rng: random.Rng, game: Game) -> List<List<Remedy>> {
  var cards = referee.all_actions(game).map(action => for_bottleneck(action))
  for door in game.doors.filter(one => one.is_one_way) {
    cards.push(for_dead_end(:past_helping(door.from, door.to)))
    for item, _ in game.items { cards.push(left_behind(item, door.from, door.to)) }
  }

  for id, puzzle in game.puzzles {
    for item in puzzle.uses_up { cards.push(for_dead_end(:spent(id, item, game.goal))) }
  }

  rng.shuffle(edit cards)
  cards.truncate(6)
  cards
}

test "a press adds a tick for each remedy, loses none, and leaves a win" (seed: Int) {
  var rng = random.new(seed)
  played = [traps.random_trap(seed), traps.orchard(), traps.fork()][each(0..3)]
  cards = drawn_cards(edit rng, played)
  all = Set.of(cards.flat_map(card => card)).keys()
  draft = all_applied(all.filter(_ => rng.chance(0.1)), played)
  made = pressed(cards, played, draft)
  remedied = all_applied(made, draft)
  had = all.filter(remedy => remedy.is_offered(played, draft) and remedy.is_in(draft))
  has = all.filter(remedy => remedy.is_offered(played, remedied) and remedy.is_in(remedied))
  expect has.size == had.size + made.size and Set.of(has) == Set.of(had + made)
  expect has_a_win(remedied) or not has_a_win(draft)

  // It only strays from the first of each card's where those would lose a tick, or leave no win.
  firsts = cards
    .filter(card => not card.any(remedy => had.has(remedy)))
    .filter_map(card => card.first_where(remedy => remedy.is_offered(played, draft)))
  plain = all_applied(firsts, draft)
  if has_a_win(plain) and (had + firsts).all(remedy => remedy.is_in(plain)) {
    expect made == Set.of(firsts).keys()
  }
}

test "after a move by hand, a press goes as if that item's cards weren't there" (seed: Int) {
  var rng = random.new(seed)
  played = [traps.random_trap(seed), traps.orchard(), traps.fork()][each(0..3)]
  cards = drawn_cards(edit rng, played)
  item = rng.choice(played.items.keys()) else panic("each has an item")
  room = rng.choice(played.rooms.keys().filter(id => played.items[item].room != id)) else return
  move = Remedy.move_item(item, room)
  draft = move.applied_to(played)
  made = pressed(cards, played, draft)
  expect all_applied(made, draft).items[item].room == room

  others = cards.filter(card => not (card.first() is some(:move_item(moved, _)) and moved == item))
  if cards.any(card => card.has(move)) {
    // It's a tick, so the item's other cards get their doors instead.
    for card in cards.filter(one => not others.has(one) and not one.has(move)) {
      expect made.has(card[1])
    }
  } else {
    expect made == pressed(others, played, draft)
  }
}

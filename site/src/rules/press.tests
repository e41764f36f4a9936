import random
import ./cards { Finding }
import ./edits
import ./findings
import ./fixtures { finished_group, has_a_win }
import ./game { Door }
import ./pilgrimage
import ./sample
import ./traps

fn causes_among(shown: [Finding]) -> List<Cause> {
  shown.filter_map(finding => if finding is :dead_end(cause) { some(cause) } else { none })
}

// What a press makes, where these findings have cards.
fn pressed(shown: [Finding], played: Game, draft: Game) -> List<Remedy> {
  offers = Offers(played, draft, cards.moves_for(causes_among(shown)))
  first_of_each(shown.map(finding => offers.card(finding)), played, draft)
}

fn left_behind(item: Id, from: Id, to: Id) -> Finding {
  :dead_end(:no_way_back(from, to, :pick_up(item)))
}

fn firsts_of(shown: [Finding]) -> List<Remedy> { shown.map(finding => finding.remedies()[0]) }

test "a card gets its first remedy, though one above it is given its second" {
  game = sample.last_light()
  door = Remedy.open_both_ways(sample.jetty, sample.beach)
  shown: List<Finding> = [
    :dead_end(:past_helping(sample.jetty, sample.beach)),
    :dead_end(:untraced(:too_far)),
    left_behind(sample.matches, sample.jetty, sample.beach),
    :dead_end(:unexplained_door(sample.jetty, sample.beach)),
  ]
  expect pressed(shown, game, game) == [door, :move_item(sample.matches, sample.beach)]
  expect pressed(shown, game, door.applied_to(game)).is_empty()
}

test "of two moves that leave no win together, the lower card's gives way to its next remedy" {
  game = traps.orchard()
  upper = each(0, 1)
  shown = [left_behind(upper, 0, 1), left_behind(1 - upper, 0, 1)]
  expect firsts_of(shown).all(move => move.is_offered(game, game))
  expect not has_a_win(all_applied(firsts_of(shown), game))
  expect pressed(shown, game, game) == [:move_item(upper, 1), :open_both_ways(0, 1)]

  // Once the yard has another name, the cards offer nothing but their moves.
  var renamed = copy game
  renamed.rooms[0].name = "Farmyard"
  expect pressed(shown, game, renamed) == [:move_item(upper, 1)]
}

test "both moves are made if a remedy further down leaves a win after all" {
  var game = traps.orchard()
  game.rooms[2] = game.rooms[1]
  game.doors.push(Door { from: 1, to: 2 })
  game.doors.push(Door { from: 2, to: 0, is_one_way: true })
  shown = [left_behind(0, 0, 1), left_behind(1, 0, 1), :dead_end(:past_helping(2, 0))]
  expect pressed(shown, game, game) == firsts_of(shown)
}

test "an item isn't moved away from where another card has put it" {
  game = traps.separate_roads()
  shown = [left_behind(0, 0, 1), left_behind(0, 0, 2)]
  expect pressed(shown, game, game) == [:move_item(0, 1), :open_both_ways(0, 2)]
  expect pressed(shown, game, Remedy.move_item(0, 2).applied_to(game)) == [:open_both_ways(0, 1)]
}

test "a card whose missing item has been moved is passed over, even with no move on offer" {
  played = sample.last_light()
  card = left_behind(sample.matches, sample.jetty, sample.beach)
  var draft = copy played
  draft.items[sample.matches].room = [some(sample.cottage), none][each(0, 1)]
  match each(0..3) {
    0 => {}
    1 => draft.items[sample.matches].name = "tinder"
    else => draft.items[sample.oil].room = none
  }

  expect pressed([card], played, draft).is_empty()
}

test "no card is passed over for a used-up or hidden item's move, or for a rename or a deletion" {
  played = sample.last_light()
  door = Remedy.open_both_ways(sample.jetty, sample.beach)
  keep = Remedy.keep_item(sample.feed_cat, sample.herring)
  hint = Remedy.hint_at_item(sample.herring)
  shown: List<Finding> = [
    left_behind(sample.matches, sample.jetty, sample.beach),
    :dead_end(:spent(sample.feed_cat, sample.herring, sample.lure_seal)),
    :bottleneck(:pick_up(sample.herring)),
  ]
  var draft = copy played
  draft.items[sample.herring].room = sample.tavern
  expect pressed(shown, played, draft) == firsts_of(shown)

  draft.items[sample.matches].name = "tinder"
  expect pressed(shown, played, draft) == [door, keep, hint]
  edits.remove_item(edit draft, sample.matches)
  expect pressed(shown, played, draft) == [door, keep, hint]
}

test "a press takes the dead ends and then the bottlenecks, as if they were one list" (seed: Int) {
  var rng = random.new(seed)
  game = traps.random_trap(seed)
  shown = drawn_findings(edit rng, game).sorted_by(finding => finding is :bottleneck(_))
  causes = causes_among(shown)
  errands = shown.filter_map(one => if one is :bottleneck(errand) { some(errand) } else { none })
  offers = Offers(game, game, cards.moves_for(causes))
  expect Press(offers, causes).finish(errands) == pressed(shown, game, game)
}

test "a press makes several moves in a full-size game" {
  set_time_limit(120s)
  game = pilgrimage.with_eight_traps()
  shown =
    findings.dead_ends(finished_group(game, 100, seed: 2)).map(end => Finding.dead_end(end.cause))
  made = pressed(shown, game, game)
  expect made == firsts_of(shown) and made.count(remedy => remedy is :move_item(_, _)) == 2
}

// Up to six findings that this game could have.
fn drawn_findings(edit rng: random.Rng, game: Game) -> List<Finding> {
  var shown = fixtures.all_errands(game).map(errand => Finding.bottleneck(errand))
  shown += [:dead_end(:from_the_start), :dead_end(:untraced(:too_far))]
  for door in game.doors.filter(one => one.is_one_way) {
    shown.push(:dead_end(:past_helping(door.from, door.to)))
    for item, _ in game.items { shown.push(left_behind(item, door.from, door.to)) }
  }

  for id, puzzle in game.puzzles {
    for item in puzzle.uses_up { shown.push(:dead_end(:spent(id, item, game.goal))) }
  }

  rng.shuffle(edit shown)
  shown.truncate(6)
  shown
}

test "a press adds a tick for each remedy, loses none, and leaves a win" (seed: Int) {
  var rng = random.new(seed)
  played = [traps.random_trap(seed), traps.orchard(), traps.separate_roads()][each(0..3)]
  shown = drawn_findings(edit rng, played)
  all = Set.of(shown.flat_map(finding => finding.remedies())).keys()
  draft = all_applied(all.filter(_ => rng.chance(0.1)), played)
  made = pressed(shown, played, draft)
  remedied = all_applied(made, draft)
  had = all.filter(remedy => remedy.is_offered(played, draft) and remedy.is_in(draft))
  has = all.filter(remedy => remedy.is_offered(played, remedied) and remedy.is_in(remedied))
  expect has.size == had.size + made.size and Set.of(has) == Set.of(had + made)
  expect has_a_win(remedied) or not has_a_win(draft)

  // It only strays from the first of each card's where those would lose a tick, or leave no win.
  firsts = shown
    .map(finding => finding.remedies())
    .filter(card => not card.any(remedy => had.has(remedy)))
    .filter_map(card => card.first_where(remedy => remedy.is_offered(played, draft)))
  plain = all_applied(firsts, draft)
  if has_a_win(plain) and (had + firsts).all(remedy => remedy.is_in(plain)) {
    expect made == Set.of(firsts).keys()
  }
}

test "after a move by hand, a press goes as if that item's cards weren't there" (seed: Int) {
  var rng = random.new(seed)
  played = [traps.random_trap(seed), traps.orchard(), traps.separate_roads()][each(0..3)]
  shown = drawn_findings(edit rng, played)
  item = rng.choice(played.items.keys()) else panic("each has an item")
  room = rng.choice(played.rooms.keys().filter(id => played.items[item].room != id)) else return
  move = Remedy.move_item(item, room)
  draft = move.applied_to(played)
  made = pressed(shown, played, draft)
  expect all_applied(made, draft).items[item].room == room

  others = shown.filter(finding => not finding.remedies().any(remedy => remedy.moves(item)))
  if shown.any(finding => finding.remedies().has(move)) {
    // It's a tick, so the item's other cards get their doors instead.
    for finding in shown.filter(one => not others.has(one) and not one.remedies().has(move)) {
      expect made.has(finding.remedies()[1])
    }
  } else {
    expect made == pressed(others, played, draft)
  }
}

import ./sample

fn left_behind(item: Id) -> Cause { :no_way_back(sample.jetty, sample.beach, :pick_up(item)) }

test "the moves to search stay the same when cards change places, or others come that have none" {
  (matches, rope) = (left_behind(sample.matches), left_behind(sample.rope))
  moves = moves_for([matches, rope])
  expect moves == [:move_item(sample.matches, sample.beach), :move_item(sample.rope, sample.beach)]
  expect moves_for([rope, :past_helping(sample.jetty, sample.beach), matches]) == moves
}

test "a card knows its missing item, even where the move isn't on offer" {
  game = sample.last_light()
  rope = left_behind(sample.rope)
  card = Offers(game, game, moves_for([rope])).card(:dead_end(rope))
  expect card.shown == [:open_both_ways(sample.jetty, sample.beach)] and card.missing == sample.rope
}

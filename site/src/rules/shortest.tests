import ./fixtures
import ./game { Door, Puzzle }
import ./referee
import ./sample

test "the sample can be won, by a route that leaves the chicken and the cat alone" {
  game = sample.last_light()
  route = search(game, play.opening(game)) else panic("it should be winnable")
  expect count_moves(route) == 27
  expect not route.has(:pick_up(sample.chicken)) and not route.has(:solve(sample.feed_cat))
}

test "with room to finish, the shortest win is found just when there is one" (seed: Int, pick: u8) {
  game = fixtures.random_game(seed)
  for from in [play.opening(game), fixtures.pick_reachable(game, pick)] {
    found = search(game, from)
    expect found.map(route => count_moves(route))
      == referee.moves_to_win(game, referee.state_of(from))
    route = found else continue
    expect referee.follow(game, referee.state_of(from), route) is some(end)
      and referee.is_win(game, end)
  }
}

test "the shortest win is found through 64 rooms, items and puzzles" {
  game = fixtures.random_quest(each(0..3))
  route = search(game, play.opening(game)) else panic("a quest can be won")
  expect count_moves(route) == referee.moves_to_win(game, referee.start(game))
  expect referee.follow(game, referee.start(game), route) is some(end) and end.solved.size == 64
}

test "a shortest win that has been seen isn't given up for want of room to go past it" {
  var game = fixtures.game_of(
    ["Hall", "Stairs", "Attic"],
    [Door { from: 0, to: 1 }, Door { from: 1, to: 2 }],
    [],
    [Puzzle { name: "Win", room: 2 }],
  )

  // Three moves lead to 2,652 positions, and four to far more than there's room for.
  for id in 1..=24 { game.puzzles[id] = Puzzle { name: "Idle {id}", room: 0 } }

  expect search(game, play.opening(game)) is some([:go(1), :go(2), :solve(0)])
}

test "the search for the shortest win gives up where there are too many positions" {
  game = fixtures.largest_game()
  expect search(game, play.opening(game)) is none
}

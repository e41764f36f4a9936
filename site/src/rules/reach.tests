import ./fixtures
import ./referee
import ./sample
import ./traps

test "from the sample's start, all on the mainland is safe but the cat and the boat" {
  game = sample.last_light()
  start = around(game, Terms {}, play.opening(game))
  expect referee.state_of(start.at(sample.market)).solved
    == [sample.buy_rum, sample.bribe_boatman, sample.rig_boat]
  sail = walks.from_to(sample.jetty, sample.beach)
  expect start.risks(game, Terms {})
    == [Stop { room: sample.boathouse, action: :solve(sample.feed_cat) }, sail]

  island = start.beyond(game, Terms {}, sail)
  lure = Stop { room: sample.beach, action: :solve(sample.lure_seal) }
  expect not island.rooms.has(sample.jetty) and island.risks(game, Terms {}) == [lure]
  expect not island.is_won(game, Terms {})
    and island.beyond(game, Terms {}, lure).is_won(game, Terms {})
}

test "a barred errand is left undone, until the door that the terms name is behind" {
  (camp, valley, key) = (0, 1, 0)
  var game = traps.lever()
  game.doors[0].is_one_way = false
  for door in [none, some((Id(camp), Id(valley)))] {
    terms = Terms { barred: [:pick_up(key)], door }
    start = around(game, terms, play.opening(game))
    expect not start.found.has(key) and start.rooms.has(valley) == (door is none)
    for risk in start.risks(game, terms) {
      expect start.beyond(game, terms, risk).is_won(game, terms)
    }
  }
}

test "a safe action leaves a player's reach as it was" (seed: Int, pick: u8) {
  for game in [fixtures.random_game(seed), traps.random_trap(seed)] {
    from = fixtures.pick_reachable(game, pick)
    (state, before) = (referee.state_of(from), around(game, Terms {}, from))
    for action in referee.all_actions(game) {
      if referee.next(game, state, action) is none or referee.is_risk(game, state, action) {
        continue
      }

      later = around(game, Terms {}, play.after(game, from, action))
      expect later == before or (later.is_won(game, Terms {}) and before.is_won(game, Terms {}))
    }
  }
}

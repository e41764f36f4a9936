import ./fixtures { finished_group }
import ./sample

const fed_the_cat: Cause = :spent(sample.feed_cat, sample.herring, sample.lure_seal)
const left_the_matches: Cause = :no_way_back(sample.jetty, sample.beach, :pick_up(sample.matches))

fn players_where(group: Group, test: fn(play.Position) -> Bool) -> List<Size> {
  var found = List<Size>()
  for index, player in group.players {
    if test(player.position()) { found.push(index) }
  }

  found
}

fn victims_of(group: Group, cause: Cause) -> List<Size> {
  dead_ends(group).first_where(end => end.cause == cause)?.players else []
}

test "the sample's dead ends are traced to the cat and to the matches" {
  group = finished_group(sample.last_light(), 40)
  cat_lovers = players_where(group, end => end.solved.has(sample.feed_cat))
  expect not cat_lovers.is_empty() and victims_of(group, fed_the_cat) == cat_lovers

  in_the_dark = players_where(
    group,
    end => end.room >= sample.beach
      and not end.solved.has(sample.feed_cat)
      and end.found.has(sample.herring)
      and not end.found.has(sample.matches),
  )
  expect not in_the_dark.is_empty() and victims_of(group, left_the_matches) == in_the_dark
}

test "the hidden key and the sea chest are the sample's worst bottlenecks" {
  group = finished_group(sample.last_light(), 40)
  worst = bottlenecks(group)[..2]
  expect worst[0].turns_lost >= worst[1].turns_lost
  expect worst.any(found => found.action == :solve(sample.open_chest))

  key = worst.first_where(found => found.action == :pick_up(sample.iron_key)) else panic("no key")
  expect key.players == players_where(
    group,
    end => end.solved.has(sample.lure_seal)
      and end.holds(sample.matches)
      and not end.found.has(sample.iron_key),
  )
}

test "a game that can't be won at all is lost from the start" {
  var game = sample.last_light()
  game.items[sample.oars].room = none
  group = finished_group(game, 3)
  expect dead_ends(group) == [DeadEnd { cause: :from_the_start, players: [0, 1, 2] }]
  expect bottlenecks(group).is_empty()
}

test "a mistake isn't named when the search couldn't see a win just before it" {
  group = finished_group(sample.last_light(), 40, moves: 8)
  expect dead_ends(group).map(end => end.cause) == [:untraced]
}

test "every doomed player is in one dead end, and every stuck one at one bottleneck" (
  seed: Int,
  moves: u8,
) {
  group = finished_group(fixtures.random_game(seed), 3, seed, moves: Int(moves) % 12)
  doomed = dead_ends(group).flat_map(end => end.players)
  stuck = bottlenecks(group).flat_map(found => found.players)
  for index, standing in group.standings() {
    expect doomed.count(other => other == index) == if standing == :doomed { 1 } else { 0 }
    expect stuck.count(other => other == index) == if standing == :stuck { 1 } else { 0 }
  }
}

// What a group has shown about its version of the game: where players lose it for good, and where
// they're only held up.
import ./causes { Cause }
import ./fairness { explains, has_held_up, holds_up, is_a_risk_taken }
import ./group { Group }
import ./play { Errand }
import ./review { Review }
import ./winning { can_win }

pub data DeadEnd { key cause: Cause, players: List<Size> }

// `players` are those who are stuck there now, or who gave up there.
pub data Bottleneck { key errand: Errand, turns_lost: Int, players: List<Size> }

// Those that have caught the most players come first.
pub fn dead_ends(group: Group) -> List<DeadEnd> {
  // Each card has just the players who lost for its cause, and nobody's cause is left out.
  claim every end in result {
    not end.players.is_empty() and end.players == victims(group, end.cause, group.players.size)
  }

  claim every index in 0..group.players.size {
    if cause_of_loss(group, index) is some(cause) { result.any(end => end.cause == cause) }
  }

  var lost = Map<Cause, List<Size>>()
  for index in 0..group.players.size {
    invariant every cause, players in lost {
      not players.is_empty() and players == victims(group, cause, index)
    }

    invariant every cause: Cause { lost.has(cause) or victims(group, cause, index).is_empty() }
    invariant every earlier in 0..index {
      if cause_of_loss(group, earlier) is some(cause) { lost.has(cause) }
    }

    if cause_of_loss(group, index) is some(cause) { lost.get_or_insert(cause, []).push(index) }
  }

  lost.map((cause, players) => DeadEnd { cause, players }).sorted_by(end => -end.players.size)
}

// Those of the first `count` players who have lost for this cause.
spec fn victims(group: Group, cause: Cause, count: Int) -> [Int] {
  require 0 <= count <= group.players.size

  range_list(0, count).filter(index => cause_of_loss(group, index) == cause)
}

// It's none until the player has been found lost, and their review has traced why. It stays if they
// walk on to where the search can't finish, and so are unknown again.
pub fn cause_of_loss(group: Group, index: Size) -> Cause? {
  claim if result is some(cause) {
    index < group.players.size
      and group.reviews[index].lost_after is some(steps_taken)
      and explains(cause, group.players[index].history, steps_taken)
  }

  // Once the searches have caught up, nobody who was ever found lost goes without a cause.
  claim if result is none and group.is_reviewed() {
    every count in 0..=group.players[index].history.steps.size {
      group.chart.verdict(group.players[index].history.position_at(count))
        is not some(:unwinnable(_))
    }
  }

  group.reviews[index].cause
}

// How many steps the player had taken when they lost the game. It's none if that isn't known.
pub fn moment_of_loss(group: Group, index: Size) -> Size? {
  require index < group.players.size
  spec history = group.players[index].history

  // No step is blamed unless it took them from a position that could be won to one that can't.
  claim if result is some(count) {
    not can_win(history.game.value, history.position_at(count))
      and (count == 0 or can_win(history.game.value, history.position_at(count - 1)))
  }

  // A safe action is never blamed.
  claim if result is some(count) and count > 0 {
    is_a_risk_taken(
      history.game.value,
      history.position_at(count - 1),
      history.steps[count - 1].event,
    )
  }

  if (try group.reviews[index].cause) is :untraced(_) { return none }
  group.reviews[index].lost_after
}

// Those that have cost the most turns come first.
pub fn bottlenecks(group: Group) -> List<Bottleneck> {
  // No stuck turn is dropped, counted twice, or put down to something else.
  claim every found in result {
    found.turns_lost == turns_waited(group.reviews, found.errand)
  }

  claim every errand: Errand {
    turns_waited(group.reviews, errand) == 0 or result.any(found => found.errand == errand)
  }

  // No card is for something that only shortens the way.
  claim every found in result { has_held_someone_up(group, found.errand) }

  claim every i in 1..result.size { result[i - 1].turns_lost >= result[i].turns_lost }

  var found = Map<Errand, Bottleneck>()
  for index, player_review in group.reviews {
    // Each entry is under its own errand, and has the turns of the players so far.
    invariant every errand, bottleneck in found {
      bottleneck.errand == errand and has_held_someone_up(group, errand)
    }

    invariant every errand: Errand {
      turns_lost(found, errand) == turns_waited(group.reviews[..index], errand)
    }

    for errand, turns in player_review.waits {
      invariant every other, bottleneck in found {
        bottleneck.errand == other and has_held_someone_up(group, other)
      }

      invariant every other: Errand {
        turns_lost(found, other)
          == turns_waited(group.reviews[..index], other)
            + if _rest.has(other) { 0 } else { player_review.waits.get(other) else 0 }
      }

      found.get_or_insert(errand, Bottleneck {
        errand,
        turns_lost: 0,
        players: [],
      }).turns_lost += turns
    }

    if held_up_by(group, index) is some(errand) and edit found.get(errand) is some(bottleneck) {
      bottleneck.players.push(index)
    }
  }

  found.values().sorted_by(bottleneck => -bottleneck.turns_lost)
}

spec fn has_held_someone_up(group: Group, errand: Errand) -> Bool {
  any player in group.players { has_held_up(player.history, errand) }
}

spec fn turns_waited(reviews: [Review], errand: Errand) -> Int {
  reviews.sum(one => one.waits.get(errand) else 0)
}

spec fn turns_lost(found: Map<Errand, Bottleneck>, errand: Errand) -> Int {
  found.get(errand)?.turns_lost else 0
}

// It's none unless the player is stuck, and can still win, and the searches could tell why.
pub fn held_up_by(group: Group, index: Size) -> Errand? {
  claim if result is some(errand) {
    index < group.players.size and holds_up(group.game(), group.players[index].position(), errand)
  }

  if group.standing(index) != :stuck { return none }
  :errand(errand) = try group.chart.holdup(group.players[index].position()) else return none
  errand
}

// How many players are stuck on something that the searches had no room to tell.
pub fn count_untold(group: Group) -> Int {
  var count = 0
  for index, player in group.players {
    if group.standing(index) == :stuck and group.chart.holdup(player.position()) is some(:untold) {
      count += 1
    }
  }

  count
}

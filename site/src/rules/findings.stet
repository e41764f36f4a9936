// What a group has shown about its version of the game: where players lose it for good, and where
// they're only held up.
import ./causes { Cause }
import ./group { Group }
import ./play { Action }
import ./review

pub data DeadEnd { key cause: Cause, players: List<Size> }

// `players` are those who are stuck there now, or who gave up there.
pub data Bottleneck { key action: Action, turns_lost: Int, players: List<Size> }

// Those that have caught the most players come first.
pub fn dead_ends(group: Group) -> List<DeadEnd> {
  var victims = Map<Cause, List<Size>>()
  for index in 0..group.players.size {
    if cause_of_loss(group, index) is some(cause) { victims.get_or_insert(cause, []).push(index) }
  }

  victims.map((cause, players) => DeadEnd { cause, players }).sorted_by(end => -end.players.size)
}

// It's none unless the player can no longer win, and their review has traced why.
pub fn cause_of_loss(group: Group, index: Size) -> Cause? {
  if group.standing(index) == :doomed { group.reviews[index].cause } else { none }
}

// Those that have cost the most turns come first.
pub fn bottlenecks(group: Group) -> List<Bottleneck> {
  var found = Map<Action, Bottleneck>()
  for index, player_review in group.reviews {
    for action, turns in player_review.waits {
      found.get_or_insert(action, Bottleneck {
        action,
        turns_lost: 0,
        players: [],
      }).turns_lost += turns
    }

    if held_up_by(group, index) is some(action) and edit found.get(action) is some(bottleneck) {
      bottleneck.players.push(index)
    }
  }

  found.values().sorted_by(bottleneck => -bottleneck.turns_lost)
}

// It's none unless the player is stuck, and can still win.
pub fn held_up_by(group: Group, index: Size) -> Action? {
  if group.standing(index) != :stuck { return none }
  review.obstacle(try group.chart.verdict(group.players[index].position()))
}

// What a group has shown about its version of the game: where players lose it for good, and where
// they're only held up.
import ./flags { Id }
import ./game { Game }
import ./group { Group }
import ./play { Action }
import ./review

pub type Cause =
  // Solving a puzzle used up an item that the way to a win needed for another.
  | spent(puzzle: Id, item: Id, needed_for: Id)
  // They went through a one-way door, before doing something that the way to a win did first.
  | no_way_back(from: Id, to: Id, undone: Action?)
  | from_the_start
  // The position before was unknown, so the mistake may have come earlier.
  | untraced

pub data DeadEnd { key cause: Cause, players: List<Size> }

// `players` are those who are stuck there now, or who gave up there.
pub data Bottleneck { key action: Action, turns_lost: Int, players: List<Size> }

// Those that have caught the most players come first.
pub fn dead_ends(group: Group) -> List<DeadEnd> {
  var victims = Map<Cause, List<Size>>()
  for index in 0..group.players.size {
    if cause_of_loss(group, index) is some(cause) { victims.get_or_insert(cause, []).push(index) }
  }

  victims.map((cause, players) => DeadEnd { cause, players }).sorted_by(end => -end.players.size)
}

// It's none unless the player can no longer win.
pub fn cause_of_loss(group: Group, index: Size) -> Cause? {
  if group.standing(index) != :doomed { return none }
  steps_taken = group.reviews[index].lost_after else return :untraced
  if steps_taken == 0 { return :from_the_start }

  history = group.players[index].history
  before = history.position_at(steps_taken - 1)
  some(:winnable(route)) = group.chart.verdict(before) else return :untraced
  match history.steps[steps_taken - 1].event {
    :did(:go(to)) => :no_way_back(before.room, to, first_errand(route, before_reaching: to))
    :did(:solve(puzzle)) => wasted_item(group.game(), puzzle, route)
    else => panic("only a walk or a puzzle can lose the game")
  }
}

fn first_errand(route: [Action], before_reaching: Id) -> Action? {
  crossing = try route.find(:go(before_reaching))
  route[..crossing].first_where(action => action is not :go(_))
}

fn wasted_item(game: Game, puzzle: Id, route: [Action]) -> Cause {
  for action in route {
    :solve(other) = action else continue
    if other == puzzle { continue }
    for item in game.puzzles[puzzle].uses_up {
      if game.puzzles[other].needs.has(item) { return :spent(puzzle, item, other) }
    }
  }

  panic("a puzzle can only lose the game by using up what another needs")
}

// Those that have cost the most turns come first.
pub fn bottlenecks(group: Group) -> List<Bottleneck> {
  var found = Map<Action, Bottleneck>()
  for index, player_review in group.reviews {
    for action, turns in player_review.waits {
      found.get_or_insert(action, Bottleneck {
        action,
        turns_lost: 0,
        players: [],
      }).turns_lost += turns
    }

    if held_up_by(group, index) is some(action) and edit found.get(action) is some(bottleneck) {
      bottleneck.players.push(index)
    }
  }

  found.values().sorted_by(bottleneck => -bottleneck.turns_lost)
}

// It's none unless the player is stuck, and can still win.
pub fn held_up_by(group: Group, index: Size) -> Action? {
  if group.standing(index) != :stuck { return none }
  review.obstacle(try group.chart.verdict(group.players[index].position()))
}

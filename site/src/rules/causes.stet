// Works out why a player lost. The shortest way to a win can't tell what they needed from what only
// made it shorter, so each suspect is taken away, to see whether the game could still be won.
import ./chart { Chart, Unsearched }
import ./flags { Flags, Id }
import ./game { Game }
import ./history { History }
import ./play { Action, Position }
import ./search { Verdict }
import ./what_if { WhatIf }

pub type Cause =
  // Solving a puzzle used up an item that a win needed for another.
  | spent(puzzle: Id, item: Id, needed_for: Id)
  // They went through a one-way door, before doing something that a win beyond it needed.
  | no_way_back(from: Id, to: Id, undone: Action?)
  // This step lost the game, but the search ran out of room before it could tell what was missing.
  | unexplained_puzzle(puzzle: Id)
  | unexplained_door(from: Id, to: Id)
  | from_the_start
  // The position before was unknown, so the mistake may have come earlier.
  | untraced

// Why a player could no longer win after `steps_taken` steps. If that takes a search that the chart
// doesn't have yet, it fails with Unsearched, so that the caller can spread the searches over time.
pub fn trace(chart: Chart, history: History, steps_taken: Size) -> Cause {
  if steps_taken == 0 { return :from_the_start }
  before = history.position_at(steps_taken - 1)
  some(:winnable(route)) = chart.verdict(before) else return :untraced
  match history.steps[steps_taken - 1].event {
    :did(:go(to)) => blame_door(chart, before, to) else :unexplained_door(before.room, to)
    :did(:solve(puzzle)) =>
      blame_puzzle(chart, before, puzzle, route) else :unexplained_puzzle(puzzle)
    else => panic("only a walk or a puzzle can lose the game")
  }
}

fn blame_door(chart: Chart, before: Position, to: Id) -> Cause? {
  game = chart.game.value
  verdict = chart.answer(WhatIf { from: before, through: to })
  :winnable(route) = verdict else {
    is_hopeless = verdict is :unwinnable(_)
      or chart.answer(WhatIf { from: with_all_but_the_goal(game, to) }) is :unwinnable(_)
    return if is_hopeless { :no_way_back(before.room, to, none) } else { none }
  }

  errands = errands_before_door(route, before.room, to)
  all_errands =
    game.items.map((id, _) => Action.pick_up(id)) + game.puzzles.map((id, _) => Action.solve(id))
  need = try find_need(
    errands,
    barred => chart.answer(WhatIf { from: before, barred, through: to }),
    spare: all_errands.filter(errand => not errands.has(errand)),
  )
  :no_way_back(before.room, to, need.thing)
}

// The best that anyone could hope for in a room. With nothing left to do, it's quick to search.
fn with_all_but_the_goal(game: Game, room: Id) -> Position {
  solved = Flags().plus_all(game.puzzles.keys().filter(id => id != game.goal))
  Position { room, found: Flags().plus_all(game.items.keys()), spent: Flags(), solved }
}

// The route starts in `from`, and may come to `to` by other doors before it takes this one.
fn errands_before_door(route: [Action], from: Id, to: Id) -> List<Action> {
  var errands = List<Action>(), room = from
  for action in route {
    if action is :go(next) {
      if (room, next) == (from, to) { return errands }
      room = next
    } else {
      errands.push(action)
    }
  }

  panic("the route doesn't take the door")
}

// `route` is the shortest win from before the puzzle.
fn blame_puzzle(chart: Chart, before: Position, puzzle: Id, route: [Action]) -> Cause? {
  game = chart.game.value
  used = game.puzzles[puzzle].uses_up
  lost = play.after(game, before, :solve(puzzle))
  kept_all = Position { ..lost, spent: before.spent }
  need = try find_need(used, gone => chart.answer(WhatIf { from: spending(kept_all, gone) }))
  item = need.thing

  users =
    game.puzzles.filter((id, other) => other.needs.has(item) and not lost.solved.has(id)).keys()
  if users.has(game.goal) { return :spent(puzzle, item, game.goal) }

  // A shortcut may want the item too. So they keep no more than a win takes, and the puzzles on the
  // shortest way go last in the list, to be taken away first.
  var from = spending(kept_all, need.spare)
  for other in used {
    poorer = spending(from, [other])
    if other != item and chart.answer(WhatIf { from: poorer }) is :winnable(_) { from = poorer }
  }

  user = try find_need(users.sorted_by(id => route.has(:solve(id))), barred => chart.answer(WhatIf {
    from,
    barred: barred.map(id => Action.solve(id)),
  }))

  :spent(puzzle, item, user.thing)
}

fn spending(position: Position, items: [Id]) -> Position {
  Position { ..position, spent: position.spent.plus_all(items) }
}

// The game can be won without all of `spare`, but not without `thing` as well.
data Need<T> { thing: T, spare: List<T> }

// The game has to be one that can be won without `spare`, but not without all the suspects as well.
// It's none if the search can't tell which of them matter.
fn find_need<T: Equal + Copy>(
  suspects: [T],
  verdict_without: fn([T]) -> Verdict fails Unsearched,
  spare: [T] = [],
) -> Need<T>? {
  if suspects is [only] { return Need { thing: only, spare } }

  // It's best to name something that no win can do without.
  for suspect in suspects {
    match verdict_without([suspect]) {
      :unwinnable(_) => return Need { thing: suspect, spare: [] }
      :winnable(_) => continue
      :unknown(_) => break
    }
  }

  // Otherwise more and more is taken away, until the game is lost. That starts with the last, since
  // an early errand may only be the way to a later one.
  var gone: List<T> = spare
  for suspect in reverse suspects {
    match verdict_without(copy gone + [suspect]) {
      :unwinnable(_) => return Need { thing: suspect, spare: gone }
      :winnable(_) => gone.push(suspect)
      :unknown(_) => continue
    }
  }

  [only] = suspects.filter(suspect => not gone.has(suspect)) else return none
  Need { thing: only, spare: gone }
}

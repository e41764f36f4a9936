// Works out why a player lost. The shortest way to a win can't tell what they needed from what only
// made it shorter, so each suspect is taken away, to see whether the game could still be won.
import ./chart { Chart, Unsearched }
import ./fairness {
  can_win_through, can_win_without, decides_the_game, explains, is_fair, is_lost_without,
  keeps_some, leads_to_no_win, spending_one,
}
import ./flags { Flags, Id }
import ./game { Game }
import ./history { History }
import ./play { Action, Errand, Position, after, has_won, is_possible }
import ./reach { a_safe_action_never_loses }
import ./risks
import ./search { Limit, Verdict, is_beyond }
import ./what_if { WhatIf }
import ./winning { Route, can_win, wins, wins_through, wins_without }

part proofs/causes

pub type Cause =
  // Solving a puzzle used up an item that a win needed for another.
  | spent(puzzle: Id, item: Id, needed_for: Id)
  // They went through a one-way door, before doing something that a win beyond it needed. If that's
  // none, nobody can win beyond it.
  | no_way_back(from: Id, to: Id, undone: Errand?)
  // Nothing that they could still have done would have won beyond the door, though others may.
  | past_helping(from: Id, to: Id)
  // This step lost the game, but the search ran out of room before it could tell what was missing.
  | unexplained_puzzle(puzzle: Id)
  | unexplained_door(from: Id, to: Id)
  | from_the_start
  // This limit left the position before unknown, so the mistake may have come earlier.
  | untraced(Limit)

// Where the game was lost.
pub type Site = puzzle(Id) | door(from: Id, to: Id) | start | unknown

pub fn Cause.site(self) -> Site {
  match self {
    :spent(puzzle, _, _) | :unexplained_puzzle(puzzle) => :puzzle(puzzle)
    :no_way_back(from, to, _) | :past_helping(from, to) | :unexplained_door(from, to) =>
      :door(from, to)
    :from_the_start => :start
    :untraced(_) => :unknown
  }
}

// The item that they left behind a one-way door.
pub fn Cause.missing_item(self) -> Id? {
  if self is :no_way_back(_, _, some(:pick_up(item))) { item } else { none }
}

// Why a player could no longer win after `steps_taken` steps. If that takes a search that the chart
// doesn't have yet, it fails with Unsearched, so that the caller can spread the searches over time.
pub fn trace(chart: Chart, history: History, steps_taken: Size) -> Cause {
  proved require identical(chart.game, history.game) and steps_taken <= history.steps.size
  proved require not can_win(history.game.value, history.position_at(steps_taken))
  claim if succeeds { explains(result, history, steps_taken) }
  claim if succeeds and result is :untraced(limit) {
    steps_taken > 0
      and is_beyond(limit, chart.game.value, history.position_at(steps_taken - 1), chart.limits)
  }

  if steps_taken == 0 { return :from_the_start }
  before = history.position_at(steps_taken - 1)
  verdict = chart.verdict(before) else panic("a history is searched in order")
  if verdict is :unknown(limit) { return :untraced(limit) }
  if verdict is :unwinnable(_) { panic("this is the first position that's known to be lost") }
  proof if history.steps[steps_taken - 1].event is :did(action)
      and not risks.is_risk(chart.game.value, before, action) {
    a_safe_action_never_loses(chart.game.value, before, action)
  }

  match history.steps[steps_taken - 1].event {
    :did(:go(to)) => blame_door(chart, before, to) else :unexplained_door(before.room, to)
    :did(:solve(puzzle)) => blame_puzzle(chart, before, puzzle) else :unexplained_puzzle(puzzle)
    else => panic("only a walk or a puzzle can lose the game")
  }
}

fn blame_door(chart: Chart, before: Position, to: Id) -> Cause? {
  proved require can_win(chart.game.value, before)
  proved require not can_win(chart.game.value, Position { ..before, room: to })
  claim if succeeds and result is some(cause) {
    cause is not :untraced(_) and is_fair(cause, chart.game.value, before, :did(:go(to)))
  }

  game = chart.game.value
  proof nothing_beats_having_it_all(game, before.room, to)
  verdict = chart.answer(WhatIf { from: before, through: to })
  if verdict is not :winnable(_) {
    if chart.answer(WhatIf { from: with_all_but_the_goal(game, to) }) is :unwinnable(_) {
      return :no_way_back(before.room, to, none)
    }

    return if verdict is :unwinnable(_) { :past_helping(before.room, to) } else { none }
  }

  route = chart.route(WhatIf { from: before, through: to })
  errands = errands_before_door(route, before.room, to)
  all_errands =
    game.items.map((id, _) => Action.pick_up(id)) + game.puzzles.map((id, _) => Action.solve(id))
  prove bars_every_errand(game, all_errands)
  spare = all_errands.filter(errand => not errands.has(errand))
  proof other_errands_can_be_barred(game, spare, (before.room, to), before, route)
  need = try find_need(
    errands,
    barred => chart.answer(WhatIf { from: before, barred, through: to }),
    spare: spare,
  )

  // Either a search has lost without these, or they're all the errands that there are.
  prove every errand in all_errands { (spare + errands).has(errand) }
  proof walking_is_no_help(game, need.spare + [need.thing], before, to)
  prove if every one in spare + errands { one == need.thing or need.spare.has(one) } {
    bars_every_errand(game, need.spare + [need.thing])
  }

  // So the errand that's named makes the difference.
  prove not can_win_through(game, need.spare + [need.thing], before, to)
  :no_way_back(before.room, to, need.thing.as_errand())
}

// The best that anyone could hope for in a room. With nothing left to do, it's quick to search.
fn with_all_but_the_goal(game: Game, room: Id) -> Position {
  Position { room, found: Flags.all(), spent: Flags(), solved: Flags.all_but(game.goal) }
}

// The route starts in `from`, and may come to `to` by other doors before it takes this one.
fn errands_before_door(route: [Action], from: Id, to: Id) -> List<Action> {
  claim every errand: Action {
    result.has(errand) == is_done_before(route, from, (from, to), errand)
  }

  var errands = List<Action>(), room = from
  for at, action in route {
    invariant every errand: Action {
      is_done_before(route, from, (from, to), errand)
        == (errands.has(errand) or is_done_before(route[at..], room, (from, to), errand))
    }

    if action is :go(next) {
      if (room, next) == (from, to) { return errands }
      room = next
    } else {
      errands.push(action)
    }
  }

  panic("the route doesn't take the door")
}

fn blame_puzzle(chart: Chart, before: Position, puzzle: Id) -> Cause? {
  proved require can_win(chart.game.value, before)
    and is_possible(chart.game.value, before, :solve(puzzle))
  proved require not can_win(chart.game.value, after(chart.game.value, before, :solve(puzzle)))
  claim if succeeds and result is some(cause) {
    cause is not :untraced(_) and is_fair(cause, chart.game.value, before, :did(:solve(puzzle)))
  }

  game = chart.game.value
  used = game.puzzles[puzzle].uses_up
  lost = after(game, before, :solve(puzzle))
  kept_all = Position { ..lost, spent: before.spent }
  need = try find_need(used, gone => chart.answer(WhatIf { from: spending(kept_all, gone) }))
  item = need.thing
  var from = spending(kept_all, need.spare)

  // They could still win from there, but not without the item as well.
  proof being_ahead_is_no_worse(game, kept_all, before)
  proof if need.spare.is_empty() { being_ahead_is_no_worse(game, from, kept_all) }
  prove can_win(game, from)
  prove every lacking: List<Id> {
    if lacking == need.spare + [item] and can_win(game, spending_one(from, item)) {
      can_win(game, spending(kept_all, lacking))
    }
  } by {
    being_ahead_is_no_worse(game, spending(kept_all, lacking), spending_one(from, item))
  }

  proof if every one in used { one == item or need.spare.has(one) } {
    being_ahead_is_no_worse(game, lost, spending_one(from, item))
  }

  prove is_lost_without(game, from, item)

  users = users_of(game, lost, item)
  if users.has(game.goal) {
    proof the_goal_decides(game, from)
    prove keeps_some(from, before, lost)
    return :spent(puzzle, item, game.goal)
  }

  // A shortcut may want the item too. So they keep no more than a win takes.
  for other in used {
    invariant keeps_some(from, before, lost)
      and can_win(game, from)
      and is_lost_without(game, from, item)

    poorer = spending(from, [other])
    proof being_ahead_is_no_worse(game, spending_one(from, item), spending_one(poorer, item))
    prove keeps_some(poorer, before, lost)
    if other != item and can_still_win(chart, poorer) { from = poorer }
  }

  :spent(puzzle, item, try find_user(chart, from, item, chart.route(WhatIf { from: before })))
}

fn can_still_win(chart: Chart, from: Position) -> Bool {
  claim if succeeds and result { can_win(chart.game.value, from) }

  chart.answer(WhatIf { from }) is :winnable(_)
}

// The puzzles that have yet to be solved, and that need the item.
fn users_of(game: Game, position: Position, item: Id) -> List<Id> {
  claim every id: Id {
    result.has(id)
      == (game.puzzles.get(id) is some(user)
        and user.needs.has(item)
        and not position.solved.has(id))
  }

  game.puzzles.filter((id, user) => user.needs.has(item) and not position.solved.has(id)).keys()
}

// The puzzles on the way to a win, which is the shortest if that's known, go last in the list, to
// be taken away first.
fn find_user(chart: Chart, from: Position, item: Id, way: [Action]) -> Id? {
  spec game = chart.game.value
  proved require can_win(game, from) and is_lost_without(game, from, item)
  claim if succeeds and result is some(id) {
    game.puzzles.get(id) is some(user)
      and user.needs.has(item)
      and decides_the_game(game, from, :solve(id))
  }

  users = users_of(chart.game.value, from, item).sorted_by(id => way.has(:solve(id)))
  prove every id: Id { users.has(id) == users_of(game, from, item).has(id) }
  need = try find_need(users.map(id => Action.solve(id)), barred => chart.answer(WhatIf {
    from,
    barred,
  }))

  // Either a search has lost without these puzzles, or they're all that need the item.
  proof an_item_needs_a_user(game, need.spare + [need.thing], from, item)
  prove can_win_without(game, need.spare, from)

  :solve(user) = need.thing else panic("each suspect is a puzzle")
  user
}

fn spending(position: Position, items: [Id]) -> Position {
  claim result == Position { ..position, spent: result.spent }
  claim every id: Id {
    result.spent.has(id) == (items.has(id) or position.spent.has(id))
  }

  Position { ..position, spent: position.spent.plus_all(items) }
}

// The game can be won without all of `spare`, but not without `thing` as well.
data Need<T> { thing: T, spare: List<T> }

// The game has to be one that can be won without `spare`, but not without all the suspects as well.
// It's none if the search can't tell which of them matter.
fn find_need<T: Equal + Copy>(
  suspects: [T],
  verdict_without: fn([T]) -> Verdict fails Unsearched,
  spare: [T] = [],
) -> Need<T>? {
  claim if succeeds and result is some(need) {
    suspects.has(need.thing)
      and (every one in need.spare { spare.has(one) or suspects.has(one) })
      and (need.spare.is_empty()
        or identical(need.spare, spare)
        or verdict_without(need.spare) returns :winnable(_))
      and ((every one in spare + suspects { one == need.thing or need.spare.has(one) })
        or any lacking: List<T> {
          identical(lacking, need.spare + [need.thing])
            and verdict_without(lacking) returns :unwinnable(_)
        })
  }

  if suspects is [only] { return Need { thing: only, spare } }

  // It's best to name something that no win can do without.
  for suspect in suspects {
    match verdict_without([suspect]) {
      :unwinnable(_) => return Need { thing: suspect, spare: [] }
      :winnable(_) => continue
      :unknown(_) => break
    }
  }

  // Otherwise more and more is taken away, until the game is lost. That starts with the last, since
  // an early errand may only be the way to a later one.
  var gone: List<T> = spare
  for suspect in reverse suspects {
    match verdict_without(copy gone + [suspect]) {
      :unwinnable(_) => return Need { thing: suspect, spare: gone }
      :winnable(_) => gone.push(suspect)
      :unknown(_) => continue
    }
  }

  [only] = suspects.filter(suspect => not gone.has(suspect)) else return none
  Need { thing: only, spare: gone }
}

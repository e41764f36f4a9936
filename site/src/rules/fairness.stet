// What a card may say. causes.stet and holdups.stet are proved to keep to this.
import ./causes { Cause }
import ./flags { Id }
import ./game { Game }
import ./history { Event, History }
import ./play { Action, Errand, Position, after, has_won }
import ./risks { is_risk }
import ./walks { Stop }
import ./winning { Route, can_win, wins_through, wins_without }

pub spec fn can_win_through(game: Game, barred: [Action], from: Position, to: Id) -> Bool {
  any route: Route {
    wins_through(game, barred, (from.room, to), from, route.actions)
  }
}

// Nobody can win by way of this door, whatever they have or have done.
pub spec fn leads_to_no_win(game: Game, from: Id, to: Id) -> Bool {
  every anyone: Position {
    if anyone.room == from and not has_won(game, anyone) {
      not can_win_through(game, [], anyone, to)
    }
  }
}

// With some other errands left undone, this one makes the difference between winning and losing. A
// mere shortcut never does.
pub spec fn decides_the_crossing(game: Game, before: Position, to: Id, errand: Action) -> Bool {
  any others: List<Action> {
    can_win_through(game, others, before, to)
      and not can_win_through(game, others + [errand], before, to)
  }
}

// `kept` is where the puzzle would have left them, had it let them keep some of what it used up.
pub spec fn keeps_some(kept: Position, before: Position, lost: Position) -> Bool {
  kept == Position { ..lost, spent: kept.spent } and every id: Id {
    (kept.spent.has(id) or not before.spent.has(id))
      and (lost.spent.has(id) or not kept.spent.has(id))
  }
}

pub spec fn can_win_without(game: Game, barred: [Action], from: Position) -> Bool {
  any route: Route { wins_without(game, barred, from, route.actions) }
}

pub spec fn decides_the_game(game: Game, from: Position, errand: Action) -> Bool {
  any others: List<Action> {
    can_win_without(game, others, from) and not can_win_without(game, others + [errand], from)
  }
}

pub spec fn spending_one(position: Position, item: Id) -> Position {
  Position { ..position, spent: position.spent.plus(item) }
}

pub spec fn is_lost_without(game: Game, position: Position, item: Id) -> Bool {
  not can_win(game, spending_one(position, item))
}

// The item makes the difference between winning and losing, and so does the puzzle that needs it.
pub spec fn is_missed(game: Game, before: Position, puzzle: Id, item: Id, user: Id) -> Bool {
  game.puzzles.get(puzzle) is some(spender)
    and spender.uses_up.has(item)
    and game.puzzles.get(user) is some(needer)
    and needer.needs.has(item)
    and any kept: Position {
      keeps_some(kept, before, after(game, before, :solve(puzzle)))
        and can_win(game, kept)
        and is_lost_without(game, kept, item)
        and decides_the_game(game, kept, :solve(user))
    }
}

// Whether a card tells the truth about a step that left the game unwinnable.
pub spec fn is_fair(cause: Cause, game: Game, before: Position, event: Event) -> Bool {
  if cause is :untraced(_) { return true }
  can_win(game, before) and match cause {
    :spent(puzzle, item, user) =>
      event == :did(:solve(puzzle)) and is_missed(game, before, puzzle, item, user)
    :no_way_back(from, to, undone) => from == before.room
      and event == :did(:go(to))
      and match undone {
        some(errand) => decides_the_crossing(game, before, to, errand.action())
        none => leads_to_no_win(game, from, to)
      }
    :past_helping(from, to) =>
      from == before.room and event == :did(:go(to)) and not can_win_through(game, [], before, to)
    :unexplained_puzzle(puzzle) => event == :did(:solve(puzzle))
    :unexplained_door(from, to) => from == before.room and event == :did(:go(to))
    :from_the_start | :untraced(_) => false
  }
}

pub spec fn is_a_risk_taken(game: Game, before: Position, event: Event) -> Bool {
  event is :did(action) and is_risk(game, before, action)
}

// Whether the player could no longer win after this many steps, and for this cause.
pub spec fn explains(cause: Cause, history: History, steps_taken: Int) -> Bool {
  game = history.game.value
  if not 0 <= steps_taken <= history.steps.size or can_win(game, history.position_at(steps_taken)) {
    return false
  }

  if steps_taken == 0 { return cause is :from_the_start }
  (before, event) = (history.position_at(steps_taken - 1), history.steps[steps_taken - 1].event)
  is_fair(cause, game, before, event)
    and (cause is :untraced(_) or is_a_risk_taken(game, before, event))
}

// The player could get to the errand by walking alone, do it, and still win.
pub spec fn is_at_hand(game: Game, from: Position, errand: Errand) -> Bool {
  any stop: Stop {
    stop.action == errand.action()
      and stop.is_a_walk_away(game, from)
      and can_win(game, stop.after(game, from))
  }
}

// Whether the errand may be called the bottleneck of a player who's stuck here.
pub spec fn holds_up(game: Game, from: Position, errand: Errand) -> Bool {
  is_at_hand(game, from, errand) and decides_the_game(game, from, errand.action())
}

pub spec fn has_held_up(history: History, errand: Errand) -> Bool {
  any count in 0..=history.steps.size {
    holds_up(history.game.value, history.position_at(count), errand)
  }
}

// Works out what's holding up a stuck player. Each errand that they could walk to is taken away, to
// see whether the game could still be won.
import ./chart { Chart }
import ./fairness { can_win_without, holds_up }
import ./play { Action, Errand, Position }
import ./walks { Stop }
import ./what_if { WhatIf }
import ./winning { can_win }

pub type Holdup =
  | errand(Errand)
  | untold  // A search ran out of room before it could tell.

// The game has to be one that can still be won from here. If this takes a search that the chart
// doesn't have yet, it fails with Unsearched, so that the caller can spread the searches over time.
pub fn find(chart: Chart, from: Position) -> Holdup {
  spec game = chart.game.value
  proved require can_win(game, from)
  claim if succeeds and result is :errand(errand) { holds_up(game, from, errand) }

  spec nothing = List<Action>()
  prove can_win_without(game, nothing, from)
  var optional = List<Stop>()
  for stop in walks.errands_nearest_first(chart.game.value, from, (_, _) => true) {
    without = chart.answer(WhatIf { from, barred: [stop.action] })
    if without is :winnable(_) {
      optional.push(stop)
      continue
    }

    match (without, chart.answer(WhatIf { from: stop.after(chart.game.value, from) })) {
      (_, :unwinnable(_)) => continue
      (:unwinnable(_), :winnable(_)) => return :errand(stop.action.as_errand())
      else => return :untold
    }
  }

  choose_among(chart, from, optional)
}

// Nothing at hand is needed, so more and more is taken away, until the game is lost. That starts
// with the furthest, so as to name something near.
fn choose_among(chart: Chart, from: Position, stops: [Stop]) -> Holdup {
  spec game = chart.game.value
  proved require can_win(game, from) and every stop in stops { stop.is_a_walk_away(game, from) }
  claim if succeeds and result is :errand(errand) { holds_up(game, from, errand) }

  var gone = List<Action>()
  for stop in reverse stops {
    invariant can_win_without(game, gone, from)

    if chart.answer(WhatIf { from: stop.after(chart.game.value, from) }) is not :winnable(_) {
      continue
    }

    match chart.answer(WhatIf { from, barred: copy gone + [stop.action] }) {
      :unwinnable(_) => return :errand(stop.action.as_errand())
      :winnable(_) => gone.push(stop.action)
      :unknown(_) => continue
    }
  }

  :untold
}

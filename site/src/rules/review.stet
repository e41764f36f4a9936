// Goes over a player's history with the search, to find where they were held up, and where and why
// they lost the game. It can stop at any step, and carry on later.
import ./causes { Cause }
import ./chart { Chart }
import ./fairness { explains, has_held_up }
import ./history { History }
import ./play { Errand, Position }
import ./player { Player }
import ./winning { can_win }

pub type Review {
  // How many of the player's positions have been searched. The opening is the first.
  searched: Size = 0,
  // How many steps they had taken when they were first in a position that's known to be unwinnable.
  pub readonly lost_after: Size? = none,
  // It's none until the loss has been traced, which can take several more searches.
  pub readonly cause: Cause? = none,
  // The turns that they spent stuck but able to win, by what was holding them up.
  pub readonly waits: Map<Errand, Int> = Map(),
}

// Whether all that the review says is true of this history, and the chart has what it has searched.
pub spec fn Review.is_true_of(self, history: History, chart: Chart) -> Bool {
  @searched <= history.steps.size + 1
    and (every count in 0..@searched { chart.verdict(history.position_at(count)) is not none })
    and (if @lost_after is some(count) {
      count < @searched and not can_win(history.game.value, history.position_at(count))
    } else {
      every count in 0..@searched {
        chart.verdict(history.position_at(count)) is not some(:unwinnable(_))
      }
    })
    and (every errand, _ in @waits { has_held_up(history, errand) })
    and if @cause is some(cause) {
      @lost_after is some(count) and explains(cause, history, count)
    }
}

pub fn Review.new() -> Review { Review {} }

pub fn Review.is_up_to_date(self, player: Player) -> Bool {
  @searched > player.history.steps.size and (@lost_after is none or @cause is not none)
}

// Makes the next search, and returns how much work that took.
pub fn Review.go_on(edit self, player: Player, edit chart: Chart) -> Size {
  proved require identical(chart.game, player.history.game) and @is_true_of(player.history, chart)
  proved require not @is_up_to_date(player)
  claim @is_true_of(player.history, chart)
  claim identical(chart.game, old chart.game) and chart.limits == old chart.limits
  claim every position: Position {
    if (old chart).verdict(position) is not none {
      chart.verdict(position) == (old chart).verdict(position)
    }
  }

  if @lost_after is some(steps_taken) and @cause is none {
    @cause = causes.trace(chart, player.history, steps_taken) catch unsearched {
      return chart.look_into(unsearched)
    }

    return 1
  }

  position = player.history.position_at(@searched)
  work = chart.survey(position)
  verdict = chart.verdict(position) else panic("it has just been surveyed")
  if verdict is :unwinnable(_) and @lost_after is none { @lost_after = @searched }
  if verdict is :winnable(_)
      and player.history.ends_a_turn_at(@searched)
      and player.was_stuck_after_steps(@searched) {
    holdup = chart.holdup(position) else return work + chart.look_for_holdup(position)
    if holdup is :errand(errand) { @waits.get_or_insert(errand, 0) += 1 }
  }

  @searched += 1
  work
}

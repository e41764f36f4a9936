// The groups that have been sent in, each beside the plan that it was started from.
import ./group { Group, carries_on }
import ./plans { Plan }
import ./search { Limits }

// The searches pause for the page to draw after about as much work as trying this many risks, and a
// group that's hurried after this many turns.
pub const work_between_frames = 750
const turns_between_frames = 20

// A group from an earlier visit is hurried to its end, whatever the clock says.
pub type Run { pub readonly plan: Plan, pub readonly group: Group, is_hurried: Bool }
  // The group plays its plan's game, for good, and nothing that its players have done is undone.
  claim identical(@group.chart.game.value, @plan.game) and @group.players.size == @plan.size
  claim every method {
    identical(@plan, old @plan) and carries_on(@group.players, old @group.players)
  }

fn Run.new(take plan: Plan, limits: Limits, is_hurried: Bool) -> Run {
  claim identical(result.plan, old plan)
  claim every player in result.group.players { player.history.steps.is_empty() }

  var group = plan.start(limits)
  _ = group.review(work_between_frames)
  Run { plan, group, is_hurried }
}

pub fn Run.plays_by_the_clock(self) -> Bool { not @is_hurried and @group.is_playing() }

pub fn Run.play_turn(edit self) { @group.play_turn() }

pub fn Run.set_limits(edit self, limits: Limits) { @group.set_limits(limits) }

pub fn Run.needs_work(self) -> Bool {
  not @group.is_reviewed() or (@is_hurried and @group.is_playing())
}

// Returns what's left of the budget.
pub fn Run.work(edit self, budget: Int) -> Int {
  if @is_hurried and @group.is_reviewed() {
    for _ in 0..turns_between_frames { @group.play_turn() }
  }

  @group.review(budget)
}

pub fn start_all(plans: [Plan], limits: Limits) -> List<Run> {
  var runs = List<Run>()
  follow(edit runs, plans, limits)
  runs
}

// Makes the runs match the plans. All but the latest plan's are hurried, if they have to be
// started.
pub fn follow(edit runs: List<Run>, plans: [Plan], limits: Limits) {
  // A group whose plan still stands is left just as it was.
  claim every run in old runs {
    if plans.has(run.plan) {
      any kept in runs { identical(kept, run) }
    }
  }

  claim every run in runs { plans.has(run.plan) }
  claim every plan in plans {
    any run in runs { run.plan.number == plan.number }
  }

  runs.retain(run => plans.has(run.plan))
  for plan in plans {
    if runs.any(run => run.plan.number == plan.number) { continue }
    runs.push(Run(plan, limits, plans.last()?.number != plan.number))
  }

  // A tab that was asleep can hear of several changes at once.
  runs.sort_by(run => plans.find(run.plan) else panic("each run has its plan"))
}

// Which version of the game each group is given. A plan settles all that its group will do.
import json { Json }
import ./flaws
import ./game { Game }
import ./group { Group }
import ./search { Limits }

pub type GroupSize = Int where 1 <= it <= 100
pub type Playable = Game where flaws.first_flaw(it) is none, "isn't fit to play"

pub data Plan is Json { number: u32, version: u32, size: GroupSize, game: Playable }

// The groups that have been sent in since the makers last switched games.
pub type Register { pub readonly plans: List<Plan>, highest_dismissed: u32 = 0 }
  where Set.of(plans.map(plan => plan.number)).size == plans.size, "has two groups with one number"
  // A number that has been given out stays taken. A group's luck comes from its number.
  claim every method {
    every number: u32 {
      if (old self).is_taken(number) { @is_taken(number) }
    }
  }

pub Register is Json

spec fn Register.is_taken(self, number: u32) -> Bool {
  number <= @highest_dismissed or any plan in @plans { number <= plan.number }
}

pub fn Register.new() -> Register { Register { plans: [] } }

pub fn Register.add(edit self, game: Playable, size: GroupSize) {
  claim @plans.last() is some(added)
    and @plans == old @plans + [added]
    and not (old self).is_taken(added.number)
    and @is_taken(added.number)
  claim @plans.last() is some(added) and identical(added.game, game) and added.size == size

  // A game that's the same as an earlier group's has that group's version number.
  claim @plans.last() is some(added)
    and if (old @plans).any(plan => plan.game == game) {
      (old @plans).any(plan => plan.game == game and plan.version == added.version)
    } else {
      every plan in old @plans { plan.version != added.version }
    }

  number = max(@plans.map(plan => plan.number).max() else 0, @highest_dismissed) + 1
  new_version = (@plans.map(plan => plan.version).max() else 0) + 1
  version = @plans.first_where(plan => plan.game == game)?.version else new_version
  @plans.push(Plan { number, version, size, game })
}

pub fn Register.dismiss(edit self, dismissed: Plan) {
  // No other group goes with it, though one may have its number, if another tab has switched
  // games.
  claim every plan in old @plans { plan == dismissed or @plans.has(plan) }
  claim every plan in @plans { (old @plans).has(plan) and plan != dismissed }

  if @plans.has(dismissed) {
    @highest_dismissed = max(@highest_dismissed, dismissed.number)
  }

  @plans.retain(plan => plan != dismissed)
}

// Each group has its own luck. The seeds start at 2, whose crowd shows off both of the sample's
// dead ends.
pub fn Plan.start(self, limits: Limits) -> Group {
  claim identical(result.chart.game.value, @game) and result.players.size == @size
  claim result.chart.limits == limits
  claim every player in result.players { player.history.steps.is_empty() }

  Group(@game, @size, Int(@number) + 1, limits)
}

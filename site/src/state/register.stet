// The plans of the groups that have been sent in. They're all that's saved of a group, since its
// plan is enough to play it again exactly.
import json { Json }
import storage
import ../rules/plans { GroupSize, Plan, Playable }
import ../rules/sample

pub const usual_group_size: GroupSize = 40

data Register is Json { plans: List<Plan> }
  where Set.of(plans.map(plan => plan.number)).size == plans.size, "has two groups with one number"

live saved = storage.slot("groups", Register {
  plans: [plans.next([], sample.last_light(), usual_group_size)],
})

pub live all = @saved.value.plans

pub fn add(game: Playable, size: GroupSize) {
  @saved.change(it => it.plans.push(plans.next(it.plans, game, size)))
}

pub fn remove(plan: Plan) {
  @saved.change(it => it.plans = plans.without(it.plans, plan))
}

pub fn clear() { @saved.set(Register { plans: [] }) }

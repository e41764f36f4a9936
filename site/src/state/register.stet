// The plans of the groups that have been sent in. They're all that's saved of a group, since its
// plan is enough to play it again exactly.
import storage
import ../rules/plans { GroupSize, Plan, Playable, Register }
import ../rules/sample

pub const usual_group_size: GroupSize = 40

live saved = storage.slot("groups", with_the_sample())

pub live all = @saved.value.plans

fn with_the_sample() -> Register {
  var register = Register()
  register.add(sample.last_light(), usual_group_size)
  register
}

pub fn add(game: Playable, size: GroupSize) { @saved.change(it => it.add(game, size)) }

pub fn dismiss(plan: Plan) { @saved.change(it => it.dismiss(plan)) }

pub fn dismiss_all() { @saved.set(Register()) }

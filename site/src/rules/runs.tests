import ./plans
import ./traps

// Each number can stand for one of two plans, as when another tab has switched games, which starts
// the numbers again.
type Slot = vacant | ferry | goat

fn plans_of(slots: [Slot]) -> List<Plan> {
  var found = List<Plan>()
  for at, slot in slots {
    if slot == :vacant { continue }
    game = if slot == :ferry { traps.ferry() } else { traps.goat() }
    found.push(Plan { number: u32(at + 1), version: 1, size: 2, game })
  }

  found
}

test "the runs follow the plans in order, and only a new plan's is started" (
  earlier: [Slot; 3],
  later: [Slot; 3],
) {
  limits = Limits { risks: 20 }
  var runs = start_all(plans_of(earlier), limits)
  for edit run in runs { run.play_turn() }

  follow(edit runs, plans_of(later), limits)
  expect runs.map(run => run.plan) == plans_of(later)
  for run in runs {
    expect run.group.turn() == if plans_of(earlier).has(run.plan) { 1 } else { 0 }
  }
}

test "a group that takes an earlier one's number goes before those that are kept" {
  limits = Limits { risks: 20 }
  var runs = start_all(plans_of([:ferry, :ferry]), limits)
  follow(edit runs, plans_of([:goat, :ferry]), limits)
  expect runs.map(run => Int(run.plan.number)) == [1, 2]
}

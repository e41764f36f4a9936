import ./sample

test "versions are numbered by what's in them, and groups by when they came" {
  var hinted = sample.last_light()
  hinted.items[sample.coin].has_hint = true
  var plans = List<Plan>()
  for game in [sample.last_light(), sample.last_light(), hinted, sample.last_light()] {
    plans.push(next(plans, game, 40))
  }

  expect plans.map(plan => (Int(plan.number), Int(plan.version)))
    == [(1, 1), (2, 1), (3, 2), (4, 1)]
}

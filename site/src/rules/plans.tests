import ./history { Step }
import ./sample

test "versions are numbered by what's in them, and groups by when they came" {
  var hinted = sample.last_light()
  hinted.items[sample.coin].has_hint = true
  var register = Register()
  for game in [sample.last_light(), sample.last_light(), hinted, sample.last_light()] {
    register.add(game, 40)
  }

  expect register.plans.map(plan => (Int(plan.number), Int(plan.version)))
    == [(1, 1), (2, 1), (3, 2), (4, 1)]
}

test "dismissing a group of a game that has been switched from uses up no number" {
  var register = Register()
  register.dismiss(Plan { number: 7, version: 1, size: 40, game: sample.last_light() })
  register.add(sample.last_light(), 40)
  expect register.plans.map(plan => Int(plan.number)) == [1]
}

test "no player in one group repeats the story of any player in another" {
  var register = Register(), stories = List<List<Step>>()
  for _ in 0..30 {
    register.add(sample.last_light(), 8)
    plan = copy register.plans[0]
    register.dismiss(plan)
    var group = plan.start(Limits { risks: 0 })
    while group.is_playing() { group.play_turn() }
    for player in group.players {
      expect not stories.has(player.history.steps)
      stories.push(player.history.steps)
    }
  }
}

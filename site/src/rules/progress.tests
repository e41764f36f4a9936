import ./fixtures { finished_group }
import ./sample

expect percent(5, 40) == 13
  and percent(1, 3) == 33
  and percent(0, 20) == 0
  and percent(20, 20) == 100

test "milestones follow the way to a win, and the cat is beside it" {
  found = course(sample.last_light()).milestones
  expect found.filter(one => one.is_on_the_way).map(one => one.name) == [
    "Buy the rum", "Bribe the boatman", "Rig the rowboat", "Lure the seal", "Unlock the tower",
    "Read the logbook", "Open the sea chest", "Light the lamp",
  ]

  expect found.last() == Milestone { name: "Feed the cat", is_on_the_way: false }
}

test "with no known way to a win, every puzzle counts and the goal is last" {
  var game = sample.last_light()
  game.goal = sample.rig_boat
  game.items[sample.oars].room = none
  found = course(game).milestones
  expect found.all(one => one.is_on_the_way) and found.last()?.name == "Rig the rowboat"
}

test "a puzzle that a version doesn't have has no count, and a group with no winners has no time" {
  var game = sample.last_light()
  game.items[sample.oars].room = none
  group = finished_group(game, 4)
  expect count_solved(group, "Rig the rowboat") == 0 and count_solved(group, "Pet the dog") is none
  expect typical_turns_to_win(group) is none
}

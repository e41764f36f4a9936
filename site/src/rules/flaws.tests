import ./sample

fn flaw_after(change: fn(edit Game)) -> Text {
  var game = sample.last_light()
  change(edit game)
  first_flaw(game) else "none"
}

expect first_flaw(sample.last_light()) is none

test "names have to be there, short, and different within their kind" {
  expect flaw_after(game => game.rooms[sample.cave].name = " \u{a0}") == "Every room needs a name."
  expect flaw_after(game => game.items[sample.oil].name = "RUM") == "Another item is called “RUM”."
  expect flaw_after(game => game.rooms[sample.cave].name = "rum") == "none"
  expect flaw_after(game => game.title = "é".repeat(40)) == "none"
  expect flaw_after(game => game.title = "é".repeat(41)) == "A name can have 40 letters at most."
}

test "nothing may name a room, an item or a puzzle that isn't there" {
  expect flaw_after(game => game.start = 50) != "none"
  expect flaw_after(game => game.goal = 50) != "none"
  expect flaw_after(game => game.doors[0].to = 50) != "none"
  expect flaw_after(game => game.doors[0].opened_by = 50) != "none"
  expect flaw_after(game => game.items[sample.oil].room = 50) != "none"
  expect flaw_after(game => game.puzzles[sample.buy_rum].room = 50) != "none"
  expect flaw_after(game => game.puzzles[sample.buy_rum].needs.push(50)) != "none"
  expect flaw_after(game => game.puzzles[sample.buy_rum].gives.push(50)) != "none"
  expect flaw_after(game => game.puzzles[sample.buy_rum].after.push(50)) != "none"
}

test "rooms don't overlap, doors aren't doubled, and a puzzle only uses up what it needs" {
  expect flaw_after(game => game.rooms[sample.tavern].cell.column = 1)
    == "Two rooms are in the same place."
  expect flaw_after(game => game.doors.push(Door { from: sample.tavern, to: sample.market }))
    != "none"
  expect flaw_after(game => game.doors[0].to = sample.market) != "none"
  expect flaw_after(game => game.puzzles[sample.buy_rum].needs.clear())
    == "“Buy the rum” can only use up what it needs."
}

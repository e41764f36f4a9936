import ./fixtures { finished_group }
import ./sample
import ./search { Limits }

test "each player is counted in their standing, and again there if they've given up" {
  heads = Headcount(finished_group(sample.last_light(), 40, seed: 2))
  expect Standing.all.map(standing => heads.of(standing)) == [5, 0, 23, 12, 0]
  expect Standing.all.map(standing => heads.given_up(standing)) == [0, 0, 23, 12, 0]
}

test "nobody is counted as having given up while they're still playing" {
  heads = Headcount(Group(sample.last_light(), 3, 1, Limits { risks: 20 }))
  expect heads.of(:unknown) == 3 and Standing.all.all(standing => heads.given_up(standing) == 0)
}

// How many of a group's players are in each standing.
import ./group { Group, Standing }

pub type Headcount { standings: List<Standing>, of_leavers: List<Standing> }

pub fn Headcount.new(group: Group) -> Headcount {
  standings = group.standings()
  var of_leavers = List<Standing>()
  for index, player in group.players {
    if player.has_given_up() { of_leavers.push(standings[index]) }
  }

  Headcount { standings, of_leavers }
}

pub fn Headcount.of(self, standing: Standing) -> Int {
  @standings.count(other => other == standing)
}

// How many of those have given up.
pub fn Headcount.given_up(self, standing: Standing) -> Int {
  @of_leavers.count(other => other == standing)
}

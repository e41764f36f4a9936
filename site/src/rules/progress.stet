// How far groups got, in terms that carry over from one version of a game to the next.
import ./group { Group }
import ./play

// A puzzle is known by its name, since a later version may give its id to another.
pub data Milestone { key name: Text, is_on_the_way: Bool }

// The puzzles on the shortest way to a win come first, in its order. If the search found none, they
// all count, and the goal is last.
pub fn milestones(group: Group) -> List<Milestone> {
  game = group.game()
  way = match group.chart.verdict(play.opening(game)) {
    some(:winnable(route)) =>
      route.filter_map(action => if action is :solve(id) { some(id) } else { none })
    else => game.puzzles.keys().sorted_by(id => id == game.goal)
  }

  aside = game.puzzles.keys().filter(id => not way.has(id))
  (way + aside).map(id => Milestone { name: game.puzzles[id].name, is_on_the_way: way.has(id) })
}

// It's none if the group's version has no such puzzle.
pub fn count_solved(group: Group, name: Str) -> Int? {
  game = group.game()
  id = try game.puzzles.keys().first_where(id => game.puzzles[id].name == name)
  group.players.count(player => player.position().solved.has(id))
}

// It's rounded to the nearest whole number.
pub fn percent(count: Int, size: Int) -> Int { (200 * count + size) / (2 * size) }

// The middle one of the winners' turns, or the later of the middle two.
pub fn typical_turns_to_win(group: Group) -> Int? {
  turns =
    group.players.filter(player => player.has_won()).map(player => player.turns_played()).sorted()
  turns.get(turns.size / 2)
}

// How far groups got, in terms that carry over from one version of a game to the next.
import fields
import ./flags { Id }
import ./game { Game }
import ./group { Group }
import ./play { Action }
import ./runs { Run }
import ./ways

// A puzzle is known by its name, since a later version may give its id to another.
pub data Milestone { key name: Text, is_on_the_way: Bool }

// `is_shortest` says whether the way that the milestones are on is known to be the shortest.
pub data Course { milestones: List<Milestone> = [], is_shortest: Bool = false }

// The puzzles on Design's way to a win come first, in its order. If it has none, they all count,
// and the goal is last.
pub fn course(game: Game) -> Course {
  (way, is_shortest) = match ways.audit(game) {
    :winnable(found) => (found.route.filter_map(puzzle_of), found.is_shortest)
    else => (game.puzzles.keys().sorted_by(id => id == game.goal), false)
  }

  aside = game.puzzles.keys().filter(id => not way.has(id))
  milestones =
    (way + aside).map(id => Milestone { name: game.puzzles[id].name, is_on_the_way: way.has(id) })
  Course { milestones, is_shortest }
}

fn puzzle_of(action: Action) -> Id? {
  if action is :solve(id) { id } else { none }
}

// `is_aside` is for a puzzle that the latest version has, off its way.
pub data PuzzleRow is fields.Fields { name: Text, is_aside: Bool }

// The latest version's milestones come first.
pub fn puzzle_rows(runs: [Run], latest: [Milestone]) -> List<PuzzleRow> {
  // No group's figure for any of its puzzles is left out.
  claim every run in runs {
    every _, puzzle in run.plan.game.puzzles { result.any(row => row.name == puzzle.name) }
  }

  var rows = latest.map(one => PuzzleRow { name: one.name, is_aside: not one.is_on_the_way })
  for run in runs {
    for _, puzzle in run.plan.game.puzzles {
      if not rows.any(row => row.name == puzzle.name) {
        rows.push(PuzzleRow { name: puzzle.name, is_aside: false })
      }
    }
  }

  rows
}

// It's none if the group's version has no such puzzle.
pub fn count_solved(group: Group, name: Str) -> Int? {
  spec puzzles = group.chart.game.value.puzzles
  claim (result is none) == every _, puzzle in puzzles { puzzle.name != name }
  claim if result is some(count) {
    any id, puzzle in puzzles {
      puzzle.name == name
        and count == group.players.count(player => player.position().solved.has(id))
    }
  }

  game = group.game()
  id = try game.puzzles.keys().first_where(id => game.puzzles[id].name == name)
  group.players.count(player => player.position().solved.has(id))
}

// It's rounded to the nearest whole number.
pub fn percent(count: Int, size: Int) -> Int {
  claim if 0 <= count <= size {
    0 <= result <= 100 and -size < 2 * (result * size - 100 * count) <= size
  }

  (200 * count + size) / (2 * size)
}

// The middle one of the winners' turns, or the later of the middle two.
pub fn typical_turns_to_win(group: Group) -> Int? {
  spec times = group.players.filter(player => player.has_won()).map(player => player.turns_played())
  claim (result is none) == times.is_empty()
  claim if result is some(typical) {
    times.has(typical)
      and 2 * times.count(time => time < typical) <= times.size
      and 2 * times.count(time => time > typical) < times.size
  }

  turns =
    group.players.filter(player => player.has_won()).map(player => player.turns_played()).sorted()
  proof if not turns.is_empty() { few_are_either_side(turns, turns.size / 2) }
  turns.get(turns.size / 2)
}

proof fn few_are_either_side(sorted: [Int], at: Int) {
  require 0 <= at < sorted.size and every j in 0..sorted.size {
    every i in 0..j { sorted[i] <= sorted[j] }
  }

  spec middle = sorted[at]
  claim sorted.count(time => time < middle) <= at
  claim sorted.count(time => time > middle) < sorted.size - at
}

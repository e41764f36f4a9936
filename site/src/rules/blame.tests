// Checks what each dead end is blamed on, by trying everything one action at a time.
import ./causes { Cause }
import ./findings
import ./fixtures { finished_group, has_a_win }
import ./flags { Id }
import ./game { Game }
import ./group { Group }
import ./play { Action }
import ./referee { State, all_actions, can_win, decides, subsets }
import ./search { Limits }
import ./traps
import ./words

// Each set of errands after which the player could have gone through this door, and still won.
fn ways_to_prepare(game: Game, from: State, to: Id) -> List<List<Action>> {
  actions = all_actions(game)
  var ways = List<List<Action>>(), pending = [(from, List<Action>())].list()
  var seen = Set.of(pending)
  while pending.pop() is some((state, done)) {
    if referee.is_win(game, state) { continue }
    for action in actions {
      reached = referee.next(game, state, action) else continue
      if state.room == from.room and action == :go(to) {
        if can_win(game, reached) { ways.push(done) }
        continue
      }

      errands = actions.filter(one => one is not :go(_) and (one == action or done.has(one)))
      if seen.add((reached, errands)) { pending.push((reached, errands)) }
    }
  }

  ways
}

// Whether anyone who plays the game could take this door and win.
fn is_way_to_a_win(game: Game, from: Id, to: Id) -> Bool {
  fixtures.reachable(game)
    .map(position => referee.state_of(position))
    .any(
      state => state.room == from
        and not referee.is_win(game, state)
        and referee.next(game, state, :go(to)) is some(beyond)
        and can_win(game, beyond)
    )
}

fn expect_fair_blame(game: Game, before: State, fatal: Action, cause: Cause, is_cramped: Bool) {
  match cause {
    :no_way_back(from, to, undone) => {
      expect from == before.room and fatal == :go(to)
      ways = ways_to_prepare(game, before, to)
      expect (undone is none) == ways.is_empty()
      expect referee.next(game, State { ..before, room: to }, :go(from)) is none
      errand = undone?.action() else {
        expect not is_way_to_a_win(game, from, to)
        return
      }

      errands = Set.of(ways.flat_map(way => way)).keys()
      expect decides(errand, errands, done => ways.any(way => way.all(one => done.has(one))))

      // If no win can do without some errand, then what's named is such a one.
      essential = errands.filter(one => ways.all(way => way.has(one)))
      expect is_cramped or essential.is_empty() or essential.has(errand)
    }
    :past_helping(from, to) => {
      expect from == before.room and fatal == :go(to)
      expect ways_to_prepare(game, before, to).is_empty()
    }
    :spent(puzzle, item, needed_for) => {
      expect fatal == :solve(puzzle) and game.puzzles[needed_for].needs.has(item)
      used = game.puzzles[puzzle].uses_up
      expect decides(item, used, kept => can_win(game, keeping(game, before, puzzle, kept)))
      essential = used.filter(
        one => not can_win(game, keeping(game, before, puzzle, used.filter(other => other != one)))
      )
      expect is_cramped or essential.is_empty() or essential.has(item)

      puzzles = game.puzzles.map((id, _) => Action.solve(id))
      expect subsets(used).any(
        kept => kept.has(item)
          and decides(
            Action.solve(needed_for),
            puzzles,
            allowed => can_win(
              game,
              keeping(game, before, puzzle, kept),
              barred: puzzles.filter(one => not allowed.has(one)),
            ),
          )
      )
    }
    :unexplained_puzzle(puzzle) => expect is_cramped and fatal == :solve(puzzle)
    :unexplained_door(from, to) => expect is_cramped and from == before.room and fatal == :go(to)
    :untraced(limit) => expect is_cramped and limit is :too_many_positions
    :from_the_start => panic("this game can be won")
  }
}

// Where the puzzle would have left the player, if it had let them keep these items.
fn keeping(game: Game, before: State, puzzle: Id, kept: [Id]) -> State {
  var kinder = copy game
  kinder.puzzles[puzzle].uses_up.retain(item => not kept.has(item))
  referee.next(kinder, before, :solve(puzzle)) else panic("they did solve it")
}

fn expect_fair_review(game: Game, group: Group, is_cramped: Bool = false) {
  for index, player in group.players {
    cause = findings.cause_of_loss(group, index) else continue
    at = (group.reviews[index].lost_after else panic("they're lost")) - 1
    :did(fatal) = player.history.steps[at].event else panic("only an action can lose the game")
    before = referee.state_of(player.history.position_at(at))
    expect_fair_blame(game, before, fatal, cause, is_cramped)
  }
}

test "a dead end is only ever blamed on something whose lack can cost the game" (seed: Int) {
  set_time_limit(120s)
  for game in [traps.random_trap(seed), fixtures.random_game(seed)] {
    if has_a_win(game) { expect_fair_review(game, finished_group(game, 8, seed)) }
  }
}

test "a search that's short of room may name less, but nothing wrong" (seed: Int, room: u8) {
  set_time_limit(120s)
  game = traps.random_trap(seed)
  if not has_a_win(game) { return }
  var group = finished_group(game, 8, seed)
  group.set_limits(Limits { risks: 20, positions: Int(room) % 8 })
  _ = group.review(Int.max_value())
  expect_fair_review(game, group, is_cramped: true)
}

test "a card speaks of the look-ahead just when that's what hid the mistake" (seed: Int, size: u8) {
  set_time_limit(120s)
  game = traps.random_trap(seed)

  // Of each pair of limits, one is far more than a game of five rooms could reach.
  for limits in [
    Limits { risks: Int(size) % 3 },
    Limits { risks: 4000, positions: Int(size) % 4 },
  ] {
    var group = finished_group(game, 8, seed)
    group.set_limits(limits)
    _ = group.review(Int.max_value())
    for end in findings.dead_ends(group) {
      is_untraced = words.cause_title(game, end.cause) == "Cause not found"
      expect words.cause_detail(game, end.cause).contains("ahead")
        == (is_untraced and limits.risks < 4000)
    }
  }
}

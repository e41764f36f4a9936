// Works out a group's figures again, from nothing but the events in its histories and the referee.
import ./flags { Id }
import ./game { Game }
import ./group { Group, Standing }
import ./play { Action, Errand }
import ./player { Player }
import ./referee { State }

// README.md gives this number.
const turns_until_stuck = 15

// How a player stood at the end of a turn. `obstacle` is none unless they were stuck, with a win in
// sight.
pub data Turn { state: State, is_stuck: Bool, obstacle: Errand? }

pub fn turns_of(group: Group, player: Player) -> List<Turn> {
  game = group.game()
  var turns = List<Turn>(), state = referee.start(game), visited: List<Id> = [game.start], idle = 0
  var obstacles = Map<State, Errand?>()
  for at, step in player.history.steps {
    if step.event is :hinted(_) { continue }
    idle += 1
    if step.event is :did(action) {
      state = referee.next(game, state, action) else panic("the history isn't legal")
      if action is not :go(_) or not visited.has(state.room) { idle = 0 }
      visited.push(state.room)
    }

    is_stuck = idle >= turns_until_stuck
    if is_stuck and not obstacles.has(state) {
      obstacles[state] = obstacle_at(group, state, player.history.position_at(at + 1))
    }

    turns.push(Turn { state, is_stuck, obstacle: if is_stuck { obstacles[state] } else { none } })
  }

  turns
}

// Where there's a choice of ways, several errands may do. So this takes the chart's, once the
// referee has passed it.
fn obstacle_at(group: Group, state: State, position: play.Position) -> Errand? {
  game = group.game()
  if (try referee.risks_to_win(game, state)) > group.chart.limits.risks { return none }
  some(:errand(errand)) = group.chart.holdup(position) else panic("the search had room to tell")
  expect may_hold_up(game, state, errand.action())
  errand
}

// Whether README.md lets this be the bottleneck of a player who's stuck here.
pub fn may_hold_up(game: Game, state: State, action: Action) -> Bool {
  errands = referee.all_actions(game).filter(one => one is not :go(_))
  at_hand = errands_at_hand(game, state, errands)
  if at_hand.first_where(one => not referee.can_win(game, state, barred: [one])) is some(needed) {
    return action == needed
  }

  at_hand.has(action)
    and referee.decides(
      action,
      errands,
      allowed => referee.can_win(game, state, barred: errands.filter(one => not allowed.has(one))),
    )
}

// The nearest come first.
fn errands_at_hand(game: Game, from: State, errands: [Action]) -> List<Action> {
  var found = List<Action>(), ring: List<State> = [from], seen = Set.of(ring)
  while not ring.is_empty() {
    found += errands.filter(
      errand => ring.any(
        state => referee.next(game, state, errand) is some(done) and referee.can_win(game, done)
      )
    )

    var further = List<State>()
    for state in ring {
      for room, _ in game.rooms {
        reached = referee.next(game, state, :go(room)) else continue
        if seen.add(reached) { further.push(reached) }
      }
    }

    ring = further
  }

  found
}

// Each list has an entry for each player.
pub type Recount { game: Game, stories: List<List<Turn>> }

pub fn Recount.new(group: Group) -> Recount {
  Recount { game: group.game(), stories: group.players.map(player => turns_of(group, player)) }
}

fn Recount.last_turns(self) -> List<Turn> {
  unplayed = Turn { state: referee.start(@game), is_stuck: false, obstacle: none }
  @stories.map(turns => turns.last() else unplayed)
}

pub fn Recount.turns_lost(self) -> Map<Errand, Int> {
  var lost = Map<Errand, Int>()
  for turn in @stories.flat_map(turns => turns) {
    if turn.obstacle is some(errand) { lost.get_or_insert(errand, 0) += 1 }
  }

  lost
}

pub fn Recount.stuck_on(self, errand: Errand) -> List<Size> {
  last = @last_turns()
  List.filled_by(last.size, index => Size(index)).filter(index => last[index].obstacle == errand)
}

pub fn Recount.solved(self, puzzle: Id) -> Int {
  @last_turns().count(turn => turn.state.solved.has(puzzle))
}

// These are for a search that has room to finish.
pub fn Recount.standings(self) -> List<Standing> {
  @last_turns().map(turn => if referee.is_win(@game, turn.state) {
    Standing.won
  } else if not referee.can_win(@game, turn.state) {
    :doomed
  } else if turn.is_stuck {
    :stuck
  } else {
    :moving
  })
}

pub fn Recount.typical_win(self) -> Int? {
  var times = @stories
    .filter(turns => turns.any(turn => referee.is_win(@game, turn.state)))
    .map(turns => Int(turns.size))
    .sorted()
  while times.size > 2 { times = times[1..times.size - 1] }

  times.last()
}

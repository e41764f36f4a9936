// A second, plain account of how a game is played, written from README.md, and searches that try
// everything by it. It uses neither play.stet's rules nor Flags, so it can't share their mistakes.
import ./flags { Id, id_count }
import ./game { Game }
import ./play { Action, Position }

// The lists are sorted, so that a state can only be written one way.
pub data State { room: Id, carried: List<Id> = [], used_up: List<Id> = [], solved: List<Id> = [] }

pub fn start(game: Game) -> State { State { room: game.start } }

pub fn is_win(game: Game, state: State) -> Bool { state.solved.has(game.goal) }

// Every action that names something in the game, whether or not it's possible.
pub fn all_actions(game: Game) -> List<Action> {
  game.rooms.map((id, _) => Action.go(id))
    + game.items.map((id, _) => Action.pick_up(id))
    + game.puzzles.map((id, _) => Action.solve(id))
}

// It's none if the action isn't possible.
pub fn next(game: Game, state: State, action: Action) -> State? {
  match action {
    :go(room) => walk(game, state, room)
    :pick_up(item) => pick_up(game, state, item)
    :solve(puzzle) => solve(game, state, puzzle)
  }
}

fn walk(game: Game, state: State, room: Id) -> State? {
  for door in game.doors {
    if door.opened_by is some(puzzle) and not state.solved.has(puzzle) { continue }
    is_forward = (door.from, door.to) == (state.room, room)
    is_backward = (door.to, door.from) == (state.room, room)
    if is_forward or (is_backward and not door.is_one_way) { return State { ..state, room } }
  }

  none
}

fn pick_up(game: Game, state: State, item: Id) -> State? {
  if (try game.items[item].room) != state.room or not is_new(state, item) { return none }
  State { ..state, carried: (state.carried + [item]).sorted() }
}

fn solve(game: Game, state: State, id: Id) -> State? {
  puzzle = game.puzzles[id]
  if puzzle.room != state.room or state.solved.has(id) { return none }
  if puzzle.needs.any(item => not state.carried.has(item)) { return none }
  if puzzle.after.any(earlier => not state.solved.has(earlier)) { return none }
  kept = state.carried.filter(item => not puzzle.uses_up.has(item))
  State {
    room: state.room,
    carried: (kept + puzzle.gives.filter(item => is_new(state, item))).sorted(),
    used_up: (state.used_up + puzzle.uses_up).sorted(),
    solved: (state.solved + [id]).sorted(),
  }
}

fn is_new(state: State, item: Id) -> Bool {
  not state.carried.has(item) and not state.used_up.has(item)
}

// The action has to be possible.
pub fn is_risk(game: Game, state: State, action: Action) -> Bool {
  reached = next(game, state, action) else panic("it isn't possible")
  if action is :go(_) { return walk(game, reached, state.room) is none }
  gone = reached.used_up.filter(item => not state.used_up.has(item))
  action != :solve(game.goal)
    and game.puzzles.any(
      (id, puzzle) => not reached.solved.has(id) and puzzle.needs.any(item => gone.has(item))
    )
}

// What a position says about each id, for comparing with a state.
pub fn state_of(position: Position) -> State {
  ids = List.filled_by(id_count, id => Id(id))
  State {
    room: position.room,
    carried: ids.filter(id => position.holds(id)),
    used_up: ids.filter(id => position.spent.has(id)),
    solved: ids.filter(id => position.solved.has(id)),
  }
}

// It's none if any of the route's actions isn't possible.
pub fn follow(game: Game, from: State, route: [Action]) -> State? {
  var state = copy from
  for action in route { state = try next(game, state, action) }

  state
}

// The fewest walks and puzzles that win, or none if nothing does.
pub fn moves_to_win(game: Game, from: State, barred: [Action] = []) -> Int? {
  fewest_to_win(game, from, barred, (_, action) => action is not :pick_up(_))
}

pub fn risks_to_win(game: Game, from: State) -> Int? {
  fewest_to_win(game, from, [], (state, action) => is_risk(game, state, action))
}

fn fewest_to_win(
  game: Game,
  from: State,
  barred: [Action],
  counts: fn(State, Action) -> Bool,
) -> Int? {
  allowed = all_actions(game).filter(action => not barred.has(action))
  var done = Set<State>(), pending: List<State> = [from], count = 0
  while not pending.is_empty() {
    var further = List<State>()
    while pending.pop() is some(state) {
      if is_win(game, state) { return count }
      if not done.add(state) { continue }
      for action in allowed {
        reached = next(game, state, action) else continue
        if counts(state, action) { further.push(reached) } else { pending.push(reached) }
      }
    }

    pending = further
    count += 1
  }

  none
}

pub fn can_win(game: Game, from: State, barred: [Action] = []) -> Bool {
  moves_to_win(game, from, barred: barred) is not none
}

pub fn subsets<T: Copy>(things: [T]) -> List<List<T>> {
  var all: List<List<T>> = [[]]
  for thing in things { all += all.map(subset => subset + [thing]) }

  all
}

// Whether it ever makes the difference between losing and winning, which a mere shortcut never
// does.
pub fn decides<T: Equal + Copy>(thing: T, things: [T], wins_with: fn([T]) -> Bool) -> Bool {
  subsets(things.filter(other => other != thing))
    .any(others => not wins_with(others) and wins_with(others + [thing]))
}

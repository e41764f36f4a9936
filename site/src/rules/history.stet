// All that has happened to one player, under the version of the game that they started.
import ./flags { Id }
import ./game { Game }
import ./play { Action, Position, after, is_possible }

// Only `did` changes the player's position.
pub type Event =
  | did(Action)
  | hinted(Action)
  | overlooked(item: Id)
  | missed_clue(puzzle: Id)
  | tried(item: Id, puzzle: Id)  // A combination that came to nothing.
  | paced
  | gave_up

// The position is the one that the event led to.
pub data Step { event: Event, turn: Int, position: Position }

// A hint shares its turn with the action that follows it. Every other step is a turn of its own.
fn Step.ends_a_turn(self) -> Bool { @event is not :hinted(_) }

pub type History { pub readonly game: Frozen<Game>, pub readonly steps: List<Step> }
  // Every action was possible when it was done, and every hint named one that was possible then.
  claim every i in 0..@steps.size {
    follows(@game.value, position_after(@game.value, @steps, i), @steps[i])
  }
  // Nothing swaps the game for another version, or rewrites what has happened.
  claim every method {
    identical(@game, old @game) and (old @steps).is_prefix_of(@steps)
  }

spec fn follows(game: Game, before: Position, step: Step) -> Bool {
  match step.event {
    :did(action) =>
      is_possible(game, before, action) and step.position == after(game, before, action)
    :hinted(action) => is_possible(game, before, action) and step.position == before
    else => step.position == before
  }
}

fn position_after(game: Game, steps: [Step], count: Size) -> Position {
  if count == 0 { play.opening(game) } else { steps[count - 1].position }
}

pub fn History.new(take game: Frozen<Game>) -> History {
  claim identical(result.game, old game) and result.steps.is_empty()

  History { game, steps: [] }
}

// Where the player was after the first `count` steps.
pub fn History.position_at(self, count: Size) -> Position {
  claim if count == 0 { result == play.opening(@game.value) }
  claim if count > 0 {
    count <= @steps.size and result == @steps[count - 1].position
  }

  position_after(@game.value, @steps, count)
}

pub fn History.turn_at(self, count: Size) -> Int { @steps[..count].last()?.turn else 0 }

// Whether a turn ended with the last of the first `count` steps.
pub fn History.ends_a_turn_at(self, count: Size) -> Bool {
  @steps[..count].last() is some(step) and step.ends_a_turn()
}

// The last turn that had ended after the first `count` steps.
pub fn History.turn_ended_by(self, count: Size) -> Int {
  @steps[..count].last_where(step => step.ends_a_turn())?.turn else 0
}

pub fn History.position(self) -> Position {
  claim result == (@steps.last()?.position else play.opening(@game.value))

  @position_at(@steps.size)
}

pub fn can_happen(game: Game, position: Position, event: Event) -> Bool {
  match event {
    :did(action) | :hinted(action) => is_possible(game, position, action)
    else => true
  }
}

pub fn History.record(edit self, event: Event, turn: Int) {
  proved require can_happen(@game.value, @position(), event)
  claim @steps == old @steps + [Step { event, turn, position: @position() }]
  claim if event is not :did(_) { @position() == old @position() }

  position = if event is :did(action) {
    after(@game.value, @position(), action)
  } else {
    @position()
  }

  @steps.push(Step { event, turn, position })
}

// One simulated player, from their first turn until they win or give up.
import random
import ./game { Game }
import ./hints
import ./history { Event, History, can_happen }
import ./mind { Mind, Temperament }
import ./play { Position }

// A player who has gone this many turns without progress is stuck, and is offered any hint.
pub const stuck_after = 15

pub type Player {
  pub readonly history: History,
  pub readonly mind: Mind,
  // The turns on which they found a room or an item, or solved a puzzle.
  progress_turns: List<Int> = [],
}
  claim every method {
    identical(@history.game, old @history.game)
      and (old @history.steps).is_prefix_of(@history.steps)
  }

pub fn Player.new(
  take game: Frozen<Game>,
  temperament: Temperament,
  take rng: random.Rng,
) -> Player {
  claim identical(result.history.game, old game) and result.history.steps.is_empty()

  var mind = Mind(temperament, rng)
  mind.look_around(game.value, play.opening(game.value), 0)
  Player { history: History(game), mind }
}

pub fn Player.position(self) -> Position { @history.position() }

pub fn Player.turns_played(self) -> Int { @history.turn_at(@history.steps.size) }

// How long they had gone without progress, at the end of this turn.
pub fn Player.idle_after_turn(self, turn: Int) -> Int {
  turn - (@progress_turns.last_where(progress => progress <= turn) else 0)
}

pub fn Player.was_stuck_after_turn(self, turn: Int) -> Bool {
  @idle_after_turn(turn) >= stuck_after
}

pub fn Player.was_stuck_after_steps(self, steps_taken: Size) -> Bool {
  @was_stuck_after_turn(@history.turn_ended_by(steps_taken))
}

pub fn Player.is_stuck(self) -> Bool { @was_stuck_after_turn(@turns_played()) }

pub fn Player.has_won(self) -> Bool { play.has_won(@history.game.value, @position()) }

pub fn Player.has_given_up(self) -> Bool {
  @history.steps.last() is some(step) and step.event is :gave_up
}

// Giving up is a player's last step.
pub fn Player.had_left_after_steps(self, steps_taken: Size) -> Bool {
  @has_given_up() and steps_taken == @history.steps.size
}

pub fn Player.is_playing(self) -> Bool { not @has_won() and not @has_given_up() }

pub fn Player.take_turn(edit self) {
  if not @is_playing() { return }
  turn = @turns_played() + 1
  if @idle_after_turn(@turns_played()) >= @mind.patience {
    @history.record(:gave_up, turn)
  } else if @is_stuck() and hints.hint_for(@history.game.value, @position()) is some(action) {
    @history.record(:hinted(action), turn)
    @go_through(:did(action), turn)
  } else {
    @go_through(@mind.decide(@history.game.value, @position()), turn)
  }
}

fn Player.go_through(edit self, event: Event, turn: Int) {
  proved require can_happen(@history.game.value, @position(), event)

  @history.record(event, turn)
  match event {
    :did(:go(room)) => if not @mind.has_visited(room) { @progress_turns.push(turn) }
    :did(_) => @progress_turns.push(turn)
    else => {}
  }

  if event is :did(:go(_)) | :did(:solve(_)) | :paced {
    @mind.look_around(@history.game.value, @position(), turn)
  }
}

// A group of players who start together, on one version of the game.
import random
import ./chart { Chart }
import ./game { Game }
import ./mind { Temperament }
import ./play
import ./player { Player }
import ./review { Review }
import ./search { Limit, Limits, can_win_within, is_beyond }
import ./winning { can_win }

pub table Standing | label: Str {
  won              | "Won"
  moving           | "On their way"
  stuck            | "Stuck, can still win"
  doomed           | "Can no longer win"
  unknown          | "Unknown"
}

pub type Group {
  pub readonly chart: Chart,
  pub readonly players: List<Player>,
  pub readonly reviews: List<Review>,
}
  // Everyone plays, and is judged by, the version that the group started on.
  claim every player in @players { identical(player.history.game, @chart.game) }
  claim every method {
    identical(@chart.game, old @chart.game) and carries_on(@players, old @players)
  }
  // Nothing else changes how far its searches look.
  claim every method except [set_limits] { @chart.limits == old @chart.limits }
  // Each review is of its own player.
  claim @reviews.size == @players.size
    and every i in 0..@players.size { @reviews[i].is_true_of(@players[i].history, @chart) }

// They're the same players, and their histories have only been added to.
pub spec fn carries_on(players: [Player], earlier: [Player]) -> Bool {
  players.size == earlier.size and every i in 0..players.size {
    earlier[i].history.steps.is_prefix_of(players[i].history.steps)
  }
}

// Every group has the same mix of temperaments, so that groups can be compared.
pub fn Group.new(take game: Game, size: Size, seed: Int, limits: Limits) -> Group {
  claim identical(result.chart.game.value, old game) and result.players.size == size
  claim result.chart.limits == limits
  claim every player in result.players { player.history.steps.is_empty() }

  shared = Frozen.of(game)
  var players = List<Player>()
  for i in 0..size {
    temperament = Temperament.all[i % Temperament.all.size]
    players.push(Player(shared, temperament, random.stream(seed, i)))
  }

  Group { chart: Chart(shared, limits), players, reviews: List.filled(size, Review()) }
}

pub fn Group.game(self) -> read Game { @chart.game.value }

pub fn Group.turn(self) -> Int { @players.map(player => player.turns_played()).max() else 0 }

pub fn Group.is_playing(self) -> Bool { @players.any(player => player.is_playing()) }

pub fn Group.play_turn(edit self) {
  for edit player in @players { player.take_turn() }
}

pub fn Group.is_reviewed(self) -> Bool {
  for i, review in @reviews {
    if not review.is_up_to_date(@players[i]) { return false }
  }

  true
}

// Searches until every history has been reviewed or the budget is spent, and returns what's left.
pub fn Group.review(edit self, budget: Int) -> Int {
  claim identical(@players, old @players)

  var left = budget
  for i, edit review in @reviews {
    while left > 0 and not review.is_up_to_date(@players[i]) {
      left -= review.go_on(@players[i], edit @chart)
    }
  }

  left
}

// Forgets every verdict, so that the histories are reviewed again within the new limits.
pub fn Group.set_limits(edit self, limits: Limits) {
  claim @chart.limits == limits

  @chart = Chart(@chart.game, limits)
  @reviews.fill(Review())
}

// How a player stood after their first `steps_taken` steps.
pub fn Group.standing_at(self, index: Size, steps_taken: Size) -> Standing {
  require index < @players.size and steps_taken <= @players[index].history.steps.size
  spec started = @players[index].history.game.value
  spec there = @players[index].history.position_at(steps_taken)

  // Nobody is written off who could still win the game that they started.
  claim if result == :doomed { not can_win(started, there) }

  // Nobody who has lost the game is passed off as merely stuck.
  claim if result is :moving | :stuck { can_win(started, there) }

  // And nobody is found able to win by more risks than the search looks ahead.
  claim if result is :moving | :stuck { can_win_within(started, there, @chart.limits.risks) }

  // Once the searches have caught up, a player is only unknown if theirs came to a limit.
  claim if result == :unknown and @is_reviewed() {
    any limit: Limit { is_beyond(limit, started, there, @chart.limits) }
  }

  claim (result == :won) == play.has_won(started, there)

  player = @players[index]
  position = player.history.position_at(steps_taken)
  if play.has_won(@game(), position) { return :won }
  match @chart.verdict(position) {
    some(:winnable(_)) => if player.was_stuck_after_steps(steps_taken) { :stuck } else { :moving }
    some(:unwinnable(_)) => :doomed
    some(:unknown(_)) | none => :unknown
  }
}

// At a hint's line, a player stands as they did just before it.
pub proof fn a_hint_changes_no_standing(group: Group, index: Size, at: Size) {
  require index < group.players.size and at < group.players[index].history.steps.size
  require group.players[index].history.steps[at].event is :hinted(_)
  claim group.standing_at(index, at + 1) == group.standing_at(index, at)
}

pub fn Group.standing(self, index: Size) -> Standing {
  @standing_at(index, @players[index].history.steps.size)
}

pub fn Group.standings(self) -> List<Standing> { List.filled_by(@players.size, i => @standing(i)) }

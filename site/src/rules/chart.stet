// What the searches have learned about one version of the game. A crowd passes through the same
// positions again and again, so each is searched only once.
import ./game { Game }
import ./holdups { Holdup }
import ./play { Position }
import ./search { Limits, Verdict, is_beyond, is_true_of }
import ./what_if { WhatIf }

pub data Unsearched { question: WhatIf }

pub type Chart {
  pub readonly game: Frozen<Game>,
  pub readonly limits: Limits,
  verdicts: Map<Position, Verdict>,
  answers: Map<WhatIf, Verdict> = Map(),
  holdups: Map<Position, Holdup> = Map(),
}
  claim every position, verdict in @verdicts { is_true_of(verdict, @game.value, position) }
  claim every position, verdict in @verdicts {
    if verdict is :unknown(limit) { is_beyond(limit, @game.value, position, @limits) }
  }
  claim every question, verdict in @answers { question.has_answer(@game.value, verdict) }
  claim every method { identical(@game, old @game) and @limits == old @limits }
  // No verdict is ever forgotten or changed.
  claim every method {
    every position, verdict in old @verdicts { @verdicts.get(position) == verdict }
  }

pub fn Chart.new(take game: Frozen<Game>, limits: Limits) -> Chart {
  claim identical(result.game, old game) and result.limits == limits

  Chart { game, limits, verdicts: Map() }
}

// It's none for a position that hasn't been searched.
pub fn Chart.verdict(self, position: Position) -> read Verdict? {
  claim if result is some(verdict) { is_true_of(verdict, @game.value, position) }
  claim if result is some(:unknown(limit)) { is_beyond(limit, @game.value, position, @limits) }

  @verdicts.get(position)
}

// Returns how much work it took.
pub fn Chart.survey(edit self, position: Position) -> Size {
  claim @verdict(position) is not none

  if @verdicts.has(position) { return 1 }
  report = search.search(@game.value, position, @limits)
  @verdicts[position] = report.verdict
  report.work
}

pub fn Chart.answer(self, question: WhatIf) -> Verdict {
  claim if succeeds { question.has_answer(@game.value, result) }

  @answers.get(question) else fail Unsearched { question }
}

// Returns how much work it took.
pub fn Chart.look_into(edit self, question: WhatIf) -> Size {
  report = question.search(@game.value, @limits.positions)
  @answers[question] = report.verdict
  report.work
}

// It's none until `look_for_holdup` has found it.
pub fn Chart.holdup(self, position: Position) -> Holdup? { @holdups.get(position) }

// Makes the next search that telling the holdup takes, and returns how much work that took.
pub fn Chart.look_for_holdup(edit self, position: Position) -> Size {
  holdup = holdups.find(self, position) catch unsearched { return @look_into(unsearched.question) }
  @holdups[position] = holdup
  1
}

// What the searches have learned about one version of the game. A crowd passes through the same
// positions again and again, and safe actions lead from most of them to the same few. So each of
// those is searched only once.
import ./fairness { holds_up }
import ./game { Game }
import ./holdups { Holdup }
import ./play { Action, Position }
import ./reach { Reach }
import ./search { Limits, Report, Verdict, is_true_of, keeps_to, settles, what_it_settles }
import ./terms { Terms }
import ./what_if { WhatIf, its_terms_ask_the_same }
import ./winning { can_win }

// What these take, against trying one risk.
const work_of_a_start = 5
const work_of_an_action = 3

pub type Unsearched = answer(WhatIf) | route(WhatIf)

data Inquiry { terms: Terms, start: Reach, limits: Limits }

pub type Chart {
  pub readonly game: Frozen<Game>,
  pub readonly limits: Limits,
  searched: Map<Inquiry, Verdict> = Map(),
  verdicts: Map<Position, Verdict> = Map(),
  answers: Map<WhatIf, Verdict> = Map(),
  routes: Map<WhatIf, List<Action>> = Map(),
  holdups: Map<Position, Holdup> = Map(),
}
  claim every inquiry, verdict in @searched {
    settles(verdict, @game.value, inquiry.terms, inquiry.start, inquiry.limits)
  }
  claim every position, verdict in @verdicts {
    is_true_of(verdict, @game.value, position) and keeps_to(verdict, @game.value, position, @limits)
  }
  claim every question, verdict in @answers { question.has_answer(@game.value, verdict) }
  claim every question, route in @routes { question.is_won_by(@game.value, route) }
  claim every position, holdup in @holdups {
    if holdup is :errand(errand) { holds_up(@game.value, position, errand) }
  }
  claim every method { identical(@game, old @game) and @limits == old @limits }
  // No verdict is ever forgotten or changed.
  claim every method {
    every position, verdict in old @verdicts { @verdicts.get(position) == verdict }
  }

pub fn Chart.new(take game: Frozen<Game>, limits: Limits) -> Chart {
  claim identical(result.game, old game) and result.limits == limits

  Chart { game, limits }
}

// It's none for a position that hasn't been searched.
pub fn Chart.verdict(self, position: Position) -> read Verdict? {
  claim if result is some(verdict) { is_true_of(verdict, @game.value, position) }
  claim if result is some(verdict) { keeps_to(verdict, @game.value, position, @limits) }

  @verdicts.get(position)
}

// Returns how much work it took.
pub fn Chart.survey(edit self, position: Position) -> Size {
  claim @verdict(position) is not none

  if @verdicts.has(position) { return 1 }
  report = @search(Terms {}, position, copy @limits)
  proof what_it_settles(report.verdict, @game.value, Terms {}, position, @limits)
  @verdicts[position] = report.verdict
  report.work
}

pub fn Chart.answer(self, question: WhatIf) -> Verdict {
  claim if succeeds { question.has_answer(@game.value, result) }

  @answers.get(question) else fail Unsearched.answer(question)
}

// It's only to be asked for a question that the search can find a win for.
pub fn Chart.route(self, question: WhatIf) -> List<Action> {
  claim if succeeds { question.is_won_by(@game.value, result) }

  @routes.get(question) else fail Unsearched.route(question)
}

// Returns how much work it took.
pub fn Chart.look_into(edit self, unsearched: Unsearched) -> Size {
  :answer(question) | :route(question) = unsearched

  // Doing without something may take more risks, so this looks as far as it has room for.
  limits = search.any_distance(@limits.positions)
  report = @search(question.terms(), question.from, limits)
  proof what_it_settles(report.verdict, @game.value, question.terms(), question.from, limits)
  proof its_terms_ask_the_same(question, @game.value)
  @answers[question] = report.verdict
  if unsearched is :answer(_) { return report.work }

  :winnable(risks) = report.verdict else panic("only a win has a route")
  route = question.route(@game.value, risks)
  @routes[question] = route
  report.work + work_of_an_action * route.size
}

// It's none until `look_for_holdup` has found it.
pub fn Chart.holdup(self, position: Position) -> Holdup? {
  claim if result is some(:errand(errand)) { holds_up(@game.value, position, errand) }

  @holdups.get(position)
}

// Makes the next search that telling the holdup takes, and returns how much work that took.
pub fn Chart.look_for_holdup(edit self, position: Position) -> Size {
  proved require can_win(@game.value, position)

  holdup = holdups.find(self, position) catch unsearched {
    return work_of_a_start + @look_into(unsearched)
  }

  @holdups[position] = holdup
  work_of_a_start
}

fn Chart.search(edit self, terms: Terms, from: Position, limits: Limits) -> Report {
  claim settles(result.verdict, @game.value, terms, reach.around(@game.value, terms, from), limits)

  inquiry = Inquiry { terms, start: reach.around(@game.value, terms, from), limits }
  if @searched.get(inquiry) is some(verdict) { return Report { verdict, work: work_of_a_start } }
  report = search.search(@game.value, terms, inquiry.start, limits)
  @searched[inquiry] = report.verdict
  Report { ..report, work: work_of_a_start + report.work }
}

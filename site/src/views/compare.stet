// How far each group got, beside what was changed for it.
import icons { Icon }
import extra/data_table
import ../rules/changes
import ../rules/group { Standing }
import ../rules/headcount { Headcount }
import ../rules/luck { Comparison }
import ../rules/progress { Course }
import ../rules/runs { Run }
import ../state/lab
import ./funnel { Funnel, color_of }

pub view Compare() {
  // This takes a search, so it isn't worked out again at each turn.
  live course = lab.latest_game.map(game => progress.course(game)) else Course {}

  <div class="workspace">
    <div class="panel comparison">
      <header>
        <h2>"How far each group got"</h2>
        <ul class="legend">
          for run in lab.runs key run.plan.number {
            <li class={color_of(run)}>"Group {run.plan.number}"</li>
          }
        </ul>
      </header>
      <div class="chart">
        <Funnel milestones={@course.milestones.filter(one => one.is_on_the_way)}/>
      </div>
      <Figures course={@course}/>
    </div>
    <aside class="panel side">
      <div class="scrolls">
        for i, run in reverse lab.runs key run.plan.number {
          <Summary run={run} earlier={if i > 0 { lab.runs[i - 1] } else { none }}/>
        }
      </div>
      <footer>
        <p>
          "Each group has its own luck, so two on the same version can differ. Larger groups differ less."
        </p>
      </footer>
    </aside>
  </div>
}

view Figures(course: Course) {
  live numbers = lab.runs.map(run => run.plan.number)
  live columns = [data_table.column("name", "Puzzle solved", sortable: false)] + @numbers.map(
    number => data_table.column("{number}", "Group {number}", numeric: true, has_data: false)
  )
  live rows = progress.puzzle_rows(lab.runs, course.milestones)
  live table = data_table.table(@rows, row => row.name, @columns, is_paged: false)

  <data_table.Table table={@table} label="Puzzles solved" cards={false} class="figures pin-first">
    view cell(row, field) {
      if lab.runs.first_where(run => "{run.plan.number}" == field) is some(run) {
        <Share count={progress.count_solved(run.group, row.name)} size={run.plan.size}/>
      } else {
        {row.name}
        if row.is_aside {
          <small>" (off the {if course.is_shortest { "shortest way" } else { "way" }})"</small>
        }
      }
    }
  </data_table.Table>
}

view Share(count: Int?, size: Int) {
  if count is some(solved) {
    "{progress.percent(solved, size)}%" <small class="of">" {solved} of {size}"</small>
  } else {
    <small>"not in this version"</small>
  }
}

view Summary(run: Run, earlier: Run?) {
  live heads = Headcount(run.group)
  live changed = earlier.map(other => changes.between(other.plan.game, run.plan.game)) else []

  <article class={color_of(run)}>
    <header>
      <h3>"Group {run.plan.number}"</h3>
      <small>
        "version {run.plan.version}{if run.group.is_playing() { ", still playing" } else { "" }}"
      </small>
      <button
        class="ghost icon small"
        aria-label="Dismiss group {run.plan.number}"
        data-tip="Dismiss this group"
        on.click={await lab.dismiss(run.plan)}
      >
        <Icon name={icons.trash_2}/>
      </button>
    </header>
    <dl>
      for (standing, label) in [
        (Standing.won, "won"),
        (Standing.stuck, "stuck"),
        (Standing.doomed, "can’t win"),
        (Standing.unknown, "unknown"),
      ]
          key standing {
        <div class="is-{standing.name}">
          <dt>{label}</dt>
          <dd>"{progress.percent(@heads.of(standing), run.plan.size)}%"</dd>
        </div>
      }
    </dl>
    if earlier is some(other) and luck.compare(other, run) is some(comparison) {
      <Luck comparison={comparison} earlier_number={other.plan.number}/>
    }
    if progress.typical_turns_to_win(run.group) is some(turns) {
      <p>"A typical win took {turns.with_noun("turn", "turns")}."</p>
    }
    if earlier?.plan is some(plan) {
      <p>
        if @changed.is_empty() {
          "The same game as group {plan.number}’s."
        } else {
          "Changed since group {plan.number}:"
        }
      </p>
      <ul>
        for i, change in @changed key i { <li>{change}</li> }
      </ul>
    }
  </article>
}

view Luck(comparison: Comparison, earlier_number: u32) {
  now = progress.percent(comparison.later.won, comparison.later.size)
  before = progress.percent(comparison.earlier.won, comparison.earlier.size)

  <p class="luck">
    "{now}% won, against {before}% of group {earlier_number}. "
    match comparison.difference {
      :same_version => "They played the same version, so any difference is luck."
      :same_play => "Nothing that affects play changed, so any difference is luck."
      :could_be_luck => "This could be luck, and larger groups would tell better."
      :more_won => "More won, and this is unlikely to be luck."
      :fewer_won => "Fewer won, and this is unlikely to be luck."
    }
  </p>
}

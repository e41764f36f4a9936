// The groups that are playing, and the clock that they play by.
import widgets/dialog
import ../rules/changes
import ../rules/findings
import ../rules/group { Group }
import ../rules/plans { GroupSize, Plan }
import ../rules/search { Limits }
import ./spotlight
import ./workshop

// The searches pause for the page to draw after about this many positions.
const work_between_frames = 3000

const usual_look_ahead = 40
pub const furthest_look_ahead = 120
pub const usual_group_size: GroupSize = 40

pub table Speed | label: Str | turn_ms: Int {
  slow          | "1×"       | 800
  normal        | "3×"       | 270
  fast          | "20×"      | 40
}

pub data Run { plan: Plan, group: Group }

pub var look_ahead: Size = usual_look_ahead
pub var runs: List<Run> = [start(plans.next([], workshop.draft, usual_group_size))]
pub var is_paused = false
pub var speed = Speed.normal
var chosen_number: u32? = none

pub live watched = @runs.first_where(run => run.plan.number == @chosen_number) else @runs.last()
pub live dead_ends = if @watched is some(run) { findings.dead_ends(run.group) } else { [] }
pub live bottlenecks = if @watched is some(run) { findings.bottlenecks(run.group) } else { [] }
pub live is_playing = @runs.any(run => run.group.is_playing())
live is_searching = @runs.any(run => not run.group.is_reviewed())
live latest_game = @runs.last()?.plan.game

// What the next group will find different from the latest.
pub live unplayed_changes = @latest_game.map(game => changes.between(game, workshop.draft)) else []

fn start(take plan: Plan) -> Run {
  var group = plan.start(Limits { moves: @look_ahead })
  _ = group.review(work_between_frames)
  Run { plan, group }
}

pub fn send_group(size: GroupSize) {
  plan = plans.next(@runs.map(run => run.plan), workshop.draft, size)
  watch(plan.number)
  @runs.push(start(plan))
  @is_paused = false
}

pub fn dismiss(number: u32) {
  detail = "Its results will be gone. The game that you’re working on stays as it is."
  if not await dialog.confirm(
    "Dismiss group {number}?",
    detail: detail,
    accept: "Dismiss",
    is_destructive: true,
  ) {
    return
  }

  spotlight.clear()
  @runs.retain(run => run.plan.number != number)
}

pub fn watch(number: u32) {
  if @watched?.plan.number != number { spotlight.clear() }
  @chosen_number = number
}

pub fn toggle_pause() { @is_paused = not @is_paused }

pub fn set_speed(chosen: Speed) { @speed = chosen }

pub fn set_look_ahead(moves: Size) {
  @look_ahead = moves
  for edit run in @runs { run.group.set_limits(Limits { moves }) }
  search_a_while()
}

pub fn step() {
  @is_paused = true
  play_turn()
}

// Play waits for the searches, so that it can't run ahead of them in a large game.
fn play_turn() {
  if @is_searching { return }
  for index in 0..@runs.size {
    if @runs[index].group.is_playing() { @runs[index].group.play_turn() }
  }

  search_a_while()
}

// The newest group goes first, since it's the likeliest to be watched.
fn search_a_while() {
  var budget = work_between_frames
  for index in reverse 0..@runs.size {
    if not @runs[index].group.is_reviewed() { budget = @runs[index].group.review(budget) }
  }
}

task keep_playing {
  run while @is_playing and not @is_paused
  restart on @speed

  loop {
    await sleep(Duration.from_ms(@speed.turn_ms))
    play_turn()
  }
}

task keep_searching {
  run while @is_searching

  loop {
    await sleep(10ms)
    search_a_while()
  }
}

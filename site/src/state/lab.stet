// The groups that are playing, and the clock that they play by.
import storage
import widgets/dialog
import ../rules/changes
import ../rules/findings
import ../rules/group { Group }
import ../rules/plans { GroupSize, Plan }
import ../rules/search { Limits }
import ./register
import ./spotlight
import ./workshop

// The searches pause for the page to draw after about this many positions, and a group that's
// hurried after this many turns.
const work_between_frames = 3000
const turns_between_frames = 20

const usual_look_ahead: LookAhead = 40
pub const furthest_look_ahead = 120

pub type LookAhead = Int where 0 <= it <= furthest_look_ahead

pub table Speed | label: Str | turn_ms: Int {
  slow          | "1×"       | 800
  normal        | "3×"       | 270
  fast          | "20×"      | 40
}

// A group from an earlier visit is hurried to its end, whatever the clock says.
pub data Run { plan: Plan, group: Group, is_hurried: Bool }

live saved_look_ahead =
  storage.slot("look-ahead", usual_look_ahead, on.outside_change: search_again())

pub live look_ahead = @saved_look_ahead.value

pub var runs: List<Run> = register.all.map(plan => start(plan))
pub var is_paused = false
pub var speed = Speed.normal
var chosen_number: u32? = none

pub live watched = @runs.first_where(run => run.plan.number == @chosen_number) else @runs.last()
pub live dead_ends = if @watched is some(run) { findings.dead_ends(run.group) } else { [] }
pub live bottlenecks = if @watched is some(run) { findings.bottlenecks(run.group) } else { [] }
pub live is_playing = @runs.any(run => run.group.is_playing())
live is_busy = @runs.any(run => needs_work(run))
live latest_game = @runs.last()?.plan.game

// What the next group will find different from the latest.
pub live unplayed_changes = @latest_game.map(game => changes.between(game, workshop.draft)) else []

fn start(take plan: Plan) -> Run {
  var group = plan.start(Limits { moves: @look_ahead })
  _ = group.review(work_between_frames)
  is_hurried = register.all.last()?.number != plan.number
  Run { plan, group, is_hurried }
}

// Makes the runs match the register, which another tab may have changed too.
fn follow_register() {
  watched_plan = copy @watched?.plan
  @runs.retain(run => register.all.has(run.plan))
  for plan in register.all {
    if not @runs.any(run => run.plan.number == plan.number) { @runs.push(start(plan)) }
  }

  if @watched?.plan != watched_plan { spotlight.clear() }
}

task keep_following_register {
  restart on register.all

  follow_register()
}

pub fn send_group(size: GroupSize) {
  register.add(workshop.draft, size)
  follow_register()
  @chosen_number = none
  spotlight.clear()
  @is_paused = false
}

pub fn dismiss(number: u32) {
  detail = "Its results will be gone. The game that you’re working on stays as it is."
  if not await dialog.confirm(
    "Dismiss group {number}?",
    detail: detail,
    accept: "Dismiss",
    is_destructive: true,
  ) {
    return
  }

  register.remove(number)
}

pub fn dismiss_all() {
  register.clear()
  follow_register()
}

pub fn watch(number: u32) {
  if @watched?.plan.number != number { spotlight.clear() }
  @chosen_number = number
}

pub fn toggle_pause() { @is_paused = not @is_paused }

pub fn set_speed(chosen: Speed) { @speed = chosen }

pub fn set_look_ahead(moves: LookAhead) {
  @saved_look_ahead.set(moves)
  search_again()
}

fn search_again() {
  moves = @look_ahead
  for edit run in @runs { run.group.set_limits(Limits { moves }) }
  work_a_while()
}

pub fn step() {
  @is_paused = true
  play_turn()
}

// Play waits for the searches, so that it can't run ahead of them in a large game.
fn play_turn() {
  if @is_busy { return }
  for index in 0..@runs.size {
    if @runs[index].group.is_playing() { @runs[index].group.play_turn() }
  }

  work_a_while()
}

// The newest group goes first, since it's the likeliest to be watched.
fn work_a_while() {
  var budget = work_between_frames
  for index in reverse 0..@runs.size {
    if budget <= 0 or not needs_work(@runs[index]) { continue }
    edit run = @runs[index]
    if run.is_hurried and run.group.is_reviewed() {
      for _ in 0..turns_between_frames { run.group.play_turn() }
    }

    budget = run.group.review(budget)
  }
}

fn needs_work(run: Run) -> Bool {
  not run.group.is_reviewed() or (run.is_hurried and run.group.is_playing())
}

task keep_playing {
  run while @is_playing and not @is_paused
  restart on @speed

  loop {
    await sleep(Duration.from_ms(@speed.turn_ms))
    play_turn()
  }
}

task keep_working {
  run while @is_busy

  loop {
    await sleep(10ms)
    work_a_while()
  }
}

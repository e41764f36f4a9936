// The groups that are playing, and the clock that they play by.
import storage
import widgets/dialog
import ../rules/changes
import ../rules/findings
import ../rules/plans { GroupSize, Plan }
import ../rules/runs { Run, follow, start_all, work_between_frames }
import ../rules/search { Limits }
import ./register
import ./spotlight
import ./workshop

const usual_look_ahead: LookAhead = 20
pub const furthest_look_ahead = 40

pub type LookAhead = Int where 0 <= it <= furthest_look_ahead

pub table Speed | label: Str | turn_ms: Int {
  slow          | "1×"       | 800
  normal        | "3×"       | 270
  fast          | "20×"      | 40
}

// "look-ahead" was the key of one that counted moves.
live saved_look_ahead =
  storage.slot("risks-ahead", usual_look_ahead, on.outside_change: search_again())

pub live look_ahead = @saved_look_ahead.value

pub var runs: List<Run> = start_all(register.all, Limits { risks: @look_ahead })
pub var is_paused = false
pub var speed = Speed.normal
var chosen_number: u32? = none

pub live watched = @runs.first_where(run => run.plan.number == @chosen_number) else @runs.last()
pub live dead_ends = if @watched is some(run) { findings.dead_ends(run.group) } else { [] }
pub live bottlenecks = if @watched is some(run) { findings.bottlenecks(run.group) } else { [] }
pub live is_playing = @runs.any(run => run.group.is_playing())
live is_busy = @runs.any(run => run.needs_work())
pub live latest_game = @runs.last()?.plan.game

// There's a group for each plan in the register, and no other.
tested claim @runs.map(run => run.plan) == register.all

// What the next group will find different from the latest.
pub live unplayed_changes = @latest_game.map(game => changes.between(game, workshop.draft)) else []

// Makes the runs match the register, which another tab may have changed too.
fn follow_register() {
  watched_plan = copy @watched?.plan
  follow(edit @runs, register.all, Limits { risks: @look_ahead })
  if @watched?.plan != watched_plan { spotlight.clear() }
}

task keep_following_register {
  restart on register.all

  follow_register()
}

pub fn send_group(size: GroupSize) {
  register.add(workshop.draft, size)
  follow_register()
  @chosen_number = none
  spotlight.clear()
  @is_paused = false
}

pub fn dismiss(take plan: Plan) {
  detail = "Its results will be gone. The game that you’re working on stays as it is."
  if not await dialog.confirm(
    "Dismiss group {plan.number}?",
    detail: detail,
    accept: "Dismiss",
    is_destructive: true,
  ) {
    return
  }

  register.dismiss(plan)
}

pub fn dismiss_all() {
  register.dismiss_all()
  follow_register()
}

pub fn watch(number: u32) {
  if @watched?.plan.number != number { spotlight.clear() }
  @chosen_number = number
}

pub fn toggle_pause() { @is_paused = not @is_paused }

pub fn set_speed(chosen: Speed) { @speed = chosen }

pub fn set_look_ahead(risks: LookAhead) {
  @saved_look_ahead.set(risks)
  search_again()
}

fn search_again() {
  risks = @look_ahead
  for edit run in @runs { run.set_limits(Limits { risks }) }
  work_a_while()
}

pub fn step() {
  @is_paused = true
  play_turn()
}

// Play waits for its own groups' searches, so that it can't run ahead of them in a large game.
fn play_turn() {
  if @runs.any(run => run.plays_by_the_clock() and run.needs_work()) { return }
  for index in 0..@runs.size {
    if @runs[index].plays_by_the_clock() { @runs[index].play_turn() }
  }

  work_a_while()
}

// The groups that play waits for go first, and then the newest, which is the likeliest to be
// watched.
fn work_a_while() {
  var budget = work_between_frames
  order = List
    .filled_by(@runs.size, index => index)
    .sorted_by(index => (@runs[index].plays_by_the_clock(), index))
  for index in reverse order {
    if budget > 0 and @runs[index].needs_work() { budget = @runs[index].work(budget) }
  }
}

task keep_playing {
  run while @is_playing and not @is_paused
  restart on @speed

  loop {
    await sleep(Duration.from_ms(@speed.turn_ms))
    play_turn()
  }
}

task keep_working {
  run while @is_busy

  loop {
    await sleep(10ms)
    work_a_while()
  }
}

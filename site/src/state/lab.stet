// The groups that are playing, and the clock that they play by.
import ../rules/findings
import ../rules/group { Group }
import ../rules/sample
import ../rules/search { Limits }

// The searches pause for the page to draw after about this many positions.
const work_between_frames = 3000

pub table Speed | label: Str | turn_ms: Int {
  slow          | "1×"       | 800
  normal        | "3×"       | 270
  fast          | "20×"      | 40
}

pub const furthest_look_ahead = 120
const usual_look_ahead = 40

pub var look_ahead: Size = usual_look_ahead
pub var group = first_group()
pub var is_paused = false
pub var speed = Speed.normal

pub live is_playing = @group.is_playing()
pub live is_searching = not @group.is_reviewed()
pub live dead_ends = findings.dead_ends(@group)
pub live bottlenecks = findings.bottlenecks(@group)

fn first_group() -> Group {
  var first = Group(sample.last_light(), 40, 2, Limits { moves: usual_look_ahead })
  _ = first.review(work_between_frames)
  first
}

pub fn toggle_pause() { @is_paused = not @is_paused }

pub fn set_speed(chosen: Speed) { @speed = chosen }

pub fn set_look_ahead(moves: Size) {
  @look_ahead = moves
  @group.set_limits(Limits { moves })
  search_a_while()
}

pub fn step() {
  @is_paused = true
  play_turn()
}

// Play waits for the searches, so that it can't run ahead of them in a large game.
fn play_turn() {
  if @is_searching { return }
  @group.play_turn()
  search_a_while()
}

fn search_a_while() { _ = @group.review(work_between_frames) }

task keep_playing {
  run while @is_playing and not @is_paused
  restart on @speed

  loop {
    await sleep(Duration.from_ms(@speed.turn_ms))
    play_turn()
  }
}

task keep_searching {
  run while @is_searching

  loop {
    await sleep(10ms)
    search_a_while()
  }
}

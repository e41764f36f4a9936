// A group's version of the game, with its players wandering about in it.
import icons { Icon }
import extra/zoomable { Zoomable }
import ../rules/game { Door }
import ../rules/group { Group }
import ../rules/play { Action }
import ../state/lab
import ./layout
import ./map { GameMap, RoomCard }
import ./walkers { Walkers }

pub view Crowd(group: Group) {
  live game = group.chart.game
  live frame = layout.frame_around(@game.value)

  <div
    class="crowd"
    style.--shape="{@frame.width() / @frame.height()}"
    style.--stride="{min(lab.speed.turn_ms, 500)}ms"
  >
    <Zoomable label="Map of {@game.title}" most={4.0}>
      <GameMap game={@game.value} frame={@frame}>
        for id, _ in @game.rooms key id {
          <RoomCard game={@game.value} frame={@frame} id={id}>
            view note(thing) { <Trouble thing={thing}/> }
          </RoomCard>
        }
        for door in @game.doors key (door.from, door.to) {
          lost = lost_at_door(door)
          if lost == 0 { continue }
          middle = map.passage_of(@game.value, @frame, door).middle
          <span class="at-door" style.left="{middle.x}em" style.top="{middle.y}em">
            <Lost count={lost}/>
          </span>
        }
        <Walkers group={group} frame={@frame}/>
      </GameMap>
    </Zoomable>
    <Key/>
  </div>
}

// How many players an item or a puzzle has lost the game for, and how many it's holding up.
view Trouble(thing: Action) {
  live lost = lab.dead_ends
    .filter(
      end => end.cause is :spent(puzzle, _, _) | :unexplained_puzzle(puzzle)
        and thing == :solve(puzzle)
    )
    .sum(end => end.players.size)
  live stuck = lab.bottlenecks.first_where(found => found.action == thing)?.players.size else 0

  if @lost > 0 { <Lost count={@lost}/> }
  if @stuck > 0 {
    <b class="trouble is-stuck" data-tip="{@stuck} stuck on this">
      <Icon name={icons.hourglass}/>"{@stuck}"
    </b>
  }
}

fn lost_at_door(door: Door) -> Int {
  lab.dead_ends
    .filter(
      end => end.cause is :no_way_back(from, to, _)
          | :past_helping(from, to)
          | :unexplained_door(from, to)
        and door.joins(from, to)
    )
    .sum(end => end.players.size)
}

view Lost(count: Int) {
  <b class="trouble is-doomed" data-tip="{count} lost the game here">
    <Icon name={icons.skull}/>"{count}"
  </b>
}

view Key() {
  <ul class="key" aria-label="Key">
    <li><Icon name={icons.puzzle}/>"puzzle"</li>
    <li><Icon name={icons.package}/>"item"</li>
    <li><Icon name={icons.eye_off}/>"easy to miss"</li>
    <li><Icon name={icons.lock}/>"locked"</li>
    <li><Icon name={icons.arrow_right}/>"one way"</li>
    <li><Icon name={icons.lightbulb}/>"has a hint"</li>
  </ul>
}

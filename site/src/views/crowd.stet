// A group's version of the game, with its players wandering about in it.
import icons { Icon }
import extra/zoomable { Zoomable }
import widgets/tooltips
import ../rules/game { Door, Game }
import ../rules/group { Group }
import ../rules/play { Errand }
import ../state/lab
import ./layout { Frame, Point }
import ./map { ErrandLabel, GameMap, RoomCard }
import ./walkers { Walkers }

pub view Crowd(group: Group) {
  live game = group.chart.game
  live frame = layout.frame_around(@game.value)

  <div
    class="crowd"
    style.--shape="{@frame.width() / @frame.height()}"
    style.--stride="{min(lab.speed.turn_ms, 500)}ms"
  >
    <Zoomable label="Map of {@game.title}" most={4.0}>
      <GameMap game={@game.value} frame={@frame}>
        for id, _ in @game.rooms key id {
          <RoomCard game={@game.value} frame={@frame} id={id}>
            view note(errand) { <Trouble errands={[errand]}/> }
            view rest(errands) { <Unlisted game={@game.value} errands={errands}/> }
          </RoomCard>
        }
        for i, skull in door_skulls(@game.value, @frame) key i {
          <span class="at-door" style.left="{skull.spot.x}em" style.top="{skull.spot.y}em">
            <Lost count={skull.count}/>
          </span>
        }
        <Walkers group={group} frame={@frame}/>
      </GameMap>
    </Zoomable>
    <Key/>
  </div>
}

// The errands that a room has no space to list. Their trouble is added up on its last line.
view Unlisted(game: Game, errands: [Errand]) {
  <tooltips.HoverCard popup_class="unlisted-card" delay={300ms}>
    view label() {
      <span class="summary" tabindex="0">
        {map.and_more(errands)}
        <Trouble errands={errands} has_tips={false}/>
      </span>
    }
    // It takes the focus, so that the keyboard can scroll a long one.
    <ul class="unlisted" tabindex="0" aria-label="Also in this room">
      for errand in errands key errand {
        <li>
          <ErrandLabel game={game} errand={errand}/><Trouble errands={[errand]} has_tips={false}/>
        </li>
      }
    </ul>
  </tooltips.HoverCard>
}

// How many players these items and puzzles have lost the game for, and how many they're holding up.
view Trouble(errands: [Errand], has_tips: Bool = true) {
  live lost = lab.dead_ends
    .filter(end => end.cause.site() is :puzzle(id) and errands.has(:solve(id)))
    .sum(end => end.players.size)
  live stuck =
    lab.bottlenecks.filter(found => errands.has(found.errand)).sum(found => found.players.size)

  if @lost > 0 { <Lost count={@lost} has_tip={has_tips}/> }
  if @stuck > 0 {
    <Badge
      class="is-stuck"
      icon={icons.hourglass}
      count={@stuck}
      words="stuck on this"
      has_tip={has_tips}
    />
  }
}

data Skull { spot: Point, count: Int }

// Doors whose signs are in one place, as where two cross, share a skull.
fn door_skulls(game: Game, frame: Frame) -> List<Skull> {
  var skulls = List<Skull>()
  for door in game.doors {
    count = lost_at_door(door)
    if count == 0 { continue }
    spot = map.passage_of(game, frame, door).badge_spot()
    if skulls.find_where(skull => skull.spot == spot) is some(shared) {
      skulls[shared].count += count
    } else {
      skulls.push(Skull { spot, count })
    }
  }

  skulls
}

fn lost_at_door(door: Door) -> Int {
  lab.dead_ends
    .filter(end => end.cause.site() is :door(from, to) and door.joins(from, to))
    .sum(end => end.players.size)
}

view Lost(count: Int, has_tip: Bool = true) {
  <Badge
    class="is-doomed"
    icon={icons.skull}
    count={count}
    words="lost the game here"
    has_tip={has_tip}
  />
}

view Badge(icon: icons.Drawing, count: Int, words: Str, has_tip: Bool, ...b) {
  live label = "{count} {words}"

  <b
    class="trouble"
    role="img"
    aria-label={@label}
    data-tip={if has_tip { @label } else { none }}
    ...
  >
    <Icon name={icon}/>"{count}"
  </b>
}

view Key() {
  <ul class="key" aria-label="Key">
    <li><Icon name={icons.puzzle}/>"puzzle"</li>
    <li><Icon name={icons.package}/>"item"</li>
    <li><Icon name={icons.eye_off}/>"easy to miss"</li>
    <li><Icon name={icons.lock}/>"locked"</li>
    <li><Icon name={icons.arrow_right}/>"one way"</li>
    <li><Icon name={icons.lightbulb}/>"has a hint"</li>
  </ul>
}

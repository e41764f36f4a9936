// Draws a game's rooms and doors. The console puts a crowd on top.
import icons { Icon }
import ../rules/flags { Id }
import ../rules/game { Door, Game, Scenery }
import ../rules/hints
import ../rules/play { Errand }
import ./layout { Frame }

// A room has space for this many lines under its name.
const lines_in_a_room = 3

pub fn scenery_icon(scenery: Scenery) -> icons.Drawing {
  match scenery {
    :house => icons.house
    :market => icons.store
    :tavern => icons.beer
    :chapel => icons.church
    :woods => icons.trees
    :harbor => icons.anchor
    :boat => icons.sailboat
    :shore => icons.shell
    :cave => icons.gem
    :hills => icons.mountain
    :tower => icons.castle
    :fire => icons.flame
  }
}

pub view GameMap(game: Game, frame: Frame, children: view(), ...div) {
  <div class="map" style.aspect-ratio="{frame.width()} / {frame.height()}" ...>
    <div class="ground" style.font-size="{100.0 / frame.width()}cqw">
      <svg class="passages" viewBox="0 0 {frame.width()} {frame.height()}" aria-hidden="true">
        for door in game.doors key (door.from, door.to) {
          points = passage_of(game, frame, door).points.map(point => "{point.x},{point.y}")
          <polyline class="casing" points={points.join(" ")}/>
          <polyline
            class="passage"
            class.locked={door.opened_by is not none}
            points={points.join(" ")}
          />
        }
      </svg>
      for door in game.doors key (door.from, door.to) {
        if door.is_one_way or door.opened_by is not none {
          <DoorSign game={game} frame={frame} door={door}/>
        }
      }
      children()
    </div>
  </div>
}

pub fn passage_of(game: Game, frame: Frame, door: Door) -> layout.Passage {
  frame.passage(game.rooms[door.from].cell, game.rooms[door.to].cell)
}

view DoorSign(game: Game, frame: Frame, door: Door) {
  live passage = passage_of(game, frame, door)
  live way = if door.is_one_way { "One way, from" } else { "Between" }
  live ends = "{game.rooms[door.from].name} {if door.is_one_way { "to" } else { "and" }} {game.rooms[door.to].name}"
  live lock = door.opened_by.map(puzzle => ", opened by “{game.puzzles[puzzle].name}”") else ""

  <span
    class="door-sign"
    class.one-way={door.is_one_way}
    role="img"
    tabindex="0"
    aria-label="{@way} {@ends}{@lock}"
    data-tip="{@way} {@ends}{@lock}"
    style.--x="{@passage.middle.x}em"
    style.--y="{@passage.middle.y}em"
  >
    if door.opened_by is not none { <Icon name={icons.lock}/> }
    if door.is_one_way {
      <Icon name={icons.arrow_right} style.rotate="{@passage.heading}deg"/>
    }
  </span>
}

// `note` draws whatever goes beside an item or a puzzle, and `rest` the line that stands for those
// that don't fit.
pub view RoomCard(
  game: Game,
  frame: Frame,
  id: Id,
  note: view(Errand),
  rest: view([Errand]),
  children: view(),
  ...div,
) {
  live room = game.rooms[id]
  live center = frame.center_of(@room.cell)
  live errands = errands_in(game, id)
  live shown = if @errands.size > lines_in_a_room { lines_in_a_room - 1 } else { @errands.size }

  <div
    class="room scenery-{@room.scenery.name}"
    style.left="{@center.x}em"
    style.top="{@center.y}em"
    style.width="{layout.room_width}em"
    style.height="{layout.room_height}em"
    ...
  >
    <Icon name={scenery_icon(@room.scenery)} class="watermark"/>
    <p class="room-name">
      <span>{@room.name}</span>
      if id == game.start { <small>"start"</small> }
    </p>
    children()
    <ul>
      for errand in @errands[..@shown] key errand {
        <li><ErrandLabel game={game} errand={errand}/>note(errand)</li>
      }
      if @errands.size > @shown { <li class="more">rest(@errands[@shown..])</li> }
    </ul>
  </div>
}

fn errands_in(game: Game, room: Id) -> List<Errand> {
  game.puzzles.filter((_, puzzle) => puzzle.room == room).map((id, _) => Errand.solve(id))
    + game.items.filter((_, item) => item.room == room).map((id, _) => Errand.pick_up(id))
}

pub fn and_more(errands: [Errand]) -> Text { "and {errands.size} more" }

pub view ErrandLabel(game: Game, errand: Errand) {
  match errand {
    :solve(id) => {
      <Icon name={if id == game.goal { icons.trophy } else { icons.puzzle }}/>
      <span class="puzzle">{game.puzzles[id].name}</span>
    }
    :pick_up(id) => {
      <Icon name={if game.items[id].visibility == :plain { icons.package } else { icons.eye_off }}/>
      <span>{game.items[id].name}</span>
    }
  }

  if hints.has_hint(game, errand.action()) {
    <span class="hinted" role="img" aria-label="Has a hint"><Icon name={icons.lightbulb}/></span>
  }
}

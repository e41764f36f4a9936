// The map of the draft. Its rooms can be added, opened and dragged about.
import icons { Icon }
import page
import ../rules/edits
import ../rules/flags { Id }
import ../rules/game { Cell, Game }
import ../rules/play { Errand }
import ../rules/words
import ../state/selection { Part }
import ../state/workshop
import ./layout { Frame }
import ./map { GameMap, RoomCard }

// How far a room has been dragged, in pixels.
data Drag { room: Id, dx: F64 = 0.0, dy: F64 = 0.0 }

pub view Blueprint(game: Game) {
  var drag: Drag? = none
  live frame = layout.frame_with_space(game)

  fn follow(event: PointerEvent) {
    if edit @drag is some(held) {
      held.dx += event.dx
      held.dy += event.dy
    }
  }

  fn drop(event: PointerEvent) {
    held = @drag.take() else return
    area = page.rect("#blueprint") else return
    cell = @frame.cell_at(
      (event.client_x - area.x) / area.width,
      (event.client_y - area.y) / area.height,
    ) else return
    workshop.revise(draft => if draft.rooms.has(held.room) {
      edits.move_room(edit draft, held.room, cell)
    })
  }

  <div class="scroller">
    <div class="blueprint" style.min-width="{@frame.columns * 9}rem">
      <GameMap id="blueprint" game={game} frame={@frame}>
        for cell in @frame.cells() key cell {
          if edits.room_at(game, cell) is none { <Vacancy frame={@frame} cell={cell}/> }
        }
        for id, room in game.rooms key id {
          held = if @drag?.room == id { @drag } else { none }
          <RoomCard
            game={game}
            frame={@frame}
            id={id}
            class="movable"
            class.chosen={selection.current == :room(id)}
            class.held={held is not none}
            style.transform="translate({held?.dx else 0.0}px, {held?.dy else 0.0}px)"
          >
            <button
              class="plain cover"
              aria-label="Edit {room.name}"
              on.click={selection.open(:room(id))}
              on.pointerdown={if event.button == 0 { @drag = Drag { room: id } }}
              on.pointermove={follow(event)}
              on.pointerup={drop(event)}
              on.pointercancel={@drag = none}
              on.keydown.escape={@drag = none}
            ></button>
            view note(errand) { <ErrandButton game={game} errand={errand}/> }
            view rest(errands) { {map.and_more(errands)} }
          </RoomCard>
        }
      </GameMap>
    </div>
  </div>
}

view Vacancy(frame: Frame, cell: Cell) {
  center = frame.center_of(cell)

  <button
    class="plain vacancy"
    aria-label="Add a room in column {cell.column + 1}, row {cell.row + 1}"
    style.left="{center.x}em"
    style.top="{center.y}em"
    style.width="{layout.room_width}em"
    style.height="{layout.room_height}em"
    on.click={selection.add_room(cell)}
  >
    <Icon name={icons.plus}/>"Add a room"
  </button>
}

view ErrandButton(game: Game, errand: Errand) {
  (part, name): (Part, Text) = match errand {
    :pick_up(id) => (:item(id), words.item(game, id))
    :solve(id) => (:puzzle(id), words.puzzle(game, id))
  }

  <button
    class="plain cover errand"
    class.chosen={selection.current == part}
    aria-label="Edit {name}"
    on.click={selection.open(part)}
  ></button>
}

// The editor for a room and its doors.
import icons { Icon }
import unicode
import widgets/combobox
import ../rules/edits
import ../rules/flags { Id }
import ../rules/game { Cell, Column, Door, Game, Row, Scenery }
import ../state/workshop
import ./contents { Contents }
import ./controls { Choice, EditorHeader, NameField, Picker, puzzle_choices, room_choices }
import ./map { scenery_icon }

table Way | label: Str {
  both    | "Both ways"
  out     | "Only out"
  back    | "Only in"
}

table Direction | across: Int | down: Int {
  west          | -1          | 0
  north         | 0           | -1
  south         | 0           | 1
  east          | 1           | 0
}

pub view RoomEditor(game: Game, id: Id) {
  room = game.rooms.get(id) else return

  <EditorHeader
    kind={if id == game.start { "Starting room" } else { "Room" }}
    can_delete={id != game.start}
    on.delete={workshop.revise(draft => edits.remove_room(edit draft, id))}
  />
  <NameField label="Name" part={:room(id)} name={room.name}/>
  <Contents game={game} room={id}/>
  <Doors game={game} id={id}/>
  <section>
    <h3>"On the map"</h3>
    <div class="sceneries" role="group" aria-label="Scenery">
      for scenery in Scenery.all {
        <button
          class="ghost icon"
          aria-label={scenery.name}
          aria-pressed={room.scenery == scenery}
          on.click={workshop.revise(draft => draft.rooms[id].scenery = scenery)}
        >
          <Icon name={scenery_icon(scenery)}/>
        </button>
      }
    </div>
    <div class="row moves">
      "Move"
      for direction in Direction.all {
        target = next_cell(room.cell, direction)
        <button
          class="small"
          aria-label="Move {direction.name}"
          disabled={target is none}
          on.click={
            if target is some(cell) {
              workshop.revise(draft => edits.move_room(edit draft, id, cell))
            }
          }
        >
          {direction.name}
        </button>
      }
    </div>
  </section>
}

fn next_cell(cell: Cell, direction: Direction) -> Cell? {
  Cell {
    column: try Column.of(cell.column + direction.across),
    row: try Row.of(cell.row + direction.down),
  }
}

view Doors(game: Game, id: Id) {
  live unjoined = room_choices(game)
    .filter(other => other.id != id and not game.doors.any(door => door.joins(id, other.id)))

  <section>
    <h3>"Doors"</h3>
    for index, door in game.doors key (min(door.from, door.to), max(door.from, door.to)) {
      if door.from == id or door.to == id {
        <DoorEditor game={game} index={index} door={door} here={id}/>
      }
    }
    if not @unjoined.is_empty() { <AddDoor from={id} rooms={@unjoined}/> }
  </section>
}

// A <select> won't do here, since it picks each room that the keys pass on their way.
view AddDoor(from: Id, rooms: [Choice]) {
  var query = ""
  live typed = unicode.name_key(@query)

  // Enter takes the first, so the room with just that name leads, and then those that start so.
  live matching = rooms
    .filter(room => unicode.name_key(room.name).contains(@typed))
    .sorted_by(room => {
      name = unicode.name_key(room.name)
      (name != @typed, not name.starts_with(@typed))
    })

  <combobox.Combobox
    aria-label="Add a door"
    placeholder="Add a door to…"
    mode={:auto_highlight}
    text={@query}
    options={@matching}
    no_options="There’s no room by that name to add a door to."
    on.input={@query = value}
    on.blur={@query = ""}
    on.pick={
      @query = ""
      workshop.revise(draft => draft.doors.push(Door { from, to: value.id }))
    }
  >
    view row(room) { {room.name} }
  </combobox.Combobox>
}

view DoorEditor(game: Game, index: Size, door: Door, here: Id) {
  live there = if door.from == here { door.to } else { door.from }
  live way: Way = if not door.is_one_way { :both } else if door.from == here { :out } else { :back }

  fn set_way(chosen: Way) {
    changed = match chosen {
      :both => Door { ..door, is_one_way: false }
      :out => Door { ..door, from: here, to: @there, is_one_way: true }
      :back => Door { ..door, from: @there, to: here, is_one_way: true }
    }

    workshop.revise(draft => draft.doors[index] = changed)
  }

  name = game.rooms[@there].name

  <div class="door">
    <b>{name}</b>
    <select aria-label="Way to {name}" value={@way} on.change={set_way(value)}>
      for choice in Way.all { <option value={choice.name}>{choice.label}</option> }
    </select>
    <button
      class="ghost icon"
      aria-label="Remove the door to {name}"
      on.click={workshop.revise(draft => { _ = draft.doors.remove(index) })}
    >
      <Icon name={icons.x}/>
    </button>
    <label>
      "Opened by"
      <Picker
        aria-label="What opens the door to {name}"
        choices={puzzle_choices(game)}
        chosen={door.opened_by}
        nothing="Nothing: it’s always open"
        on.pick={workshop.revise(draft => draft.doors[index].opened_by = value)}
      />
    </label>
  </div>
}

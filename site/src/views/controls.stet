// Controls that the editors share.
import icons { Icon }
import unicode
import ../rules/flags { Id }
import ../rules/game { Game }
import ../state/selection { Part }
import ../state/workshop

pub view EditorHeader(kind: Str, can_delete: Bool, on.delete) {
  <header>
    <button
      class="ghost icon"
      aria-label="Back to the whole game"
      data-tip="Back to the whole game"
      on.click={selection.open(:whole_game)}
    >
      <Icon name={icons.arrow_left}/>
    </button>
    <h2>{kind}</h2>
    <button class="ghost small" disabled={not can_delete} on.click={on.delete()}>
      <Icon name={icons.trash_2}/>"Delete"
    </button>
  </header>
}

fn rename(edit game: Game, part: Part, name: Str) {
  match part {
    :whole_game => game.title = name
    :room(id) => game.rooms[id].name = name
    :item(id) => game.items[id].name = name
    :puzzle(id) => game.puzzles[id].name = name
  }
}

// The draft follows each keystroke. While what's typed can't be used, it keeps the old name.
pub view NameField(label: Str, part: Part, name: Str) {
  var typed: Text? = none
  var problem: Text? = none

  fn type_name(text: Str) {
    @typed = text
    @problem = workshop.retype(game => rename(edit game, part, unicode.trim(text)))
  }

  // A field that's removed while it has the focus hears no blur, so the next one does this too.
  fn finish() {
    @typed = none
    @problem = none
    workshop.finish_typing()
  }

  <label>
    {label}
    <input
      id="name-field"
      aria-label={label}
      autocomplete="off"
      value={@typed else name}
      aria-invalid={@problem is not none}
      on.input={type_name(value)}
      on.focus={finish()}
      on.blur={finish()}
    />
    if @problem is some(text) { <small class="danger" role="alert">{text}</small> }
  </label>
}

pub view HintSwitch(is_on: Bool, on.switch: Bool) {
  <div class="hint">
    <label>
      <input type="checkbox" role="switch" checked={is_on} on.change={on.switch(checked)}/>
      "Give a hint"
    </label>
    <small>"A stuck player who could do this is told the next step toward it."</small>
  </div>
}

pub data Choice { key id: Id, name: Text }

pub fn room_choices(game: Game) -> List<Choice> {
  game.rooms.map((id, room) => Choice { id, name: room.name })
}

pub fn item_choices(game: Game) -> List<Choice> {
  game.items.map((id, item) => Choice { id, name: item.name })
}

pub fn puzzle_choices(game: Game) -> List<Choice> {
  game.puzzles.map((id, puzzle) => Choice { id, name: puzzle.name })
}

// If `nothing` is given, it's the label of an option that picks none of the choices.
pub view Picker(choices: [Choice], chosen: Id?, nothing: Str? = none, on.pick: Id?, ...select) {
  <select value={chosen.map(id => "{id}") else ""} on.change={on.pick(id_from(value))} ...>
    if nothing is some(label) { <option value="">{label}</option> }
    for choice in choices { <option value="{choice.id}">{choice.name}</option> }
  </select>
}

pub fn id_from(text: Str) -> Id? { Id.of(try text.to_int()) }

// The editor for a puzzle: where it is, what it takes and what it gives.
import unicode
import widgets/combobox
import ../rules/edits
import ../rules/flags { Id }
import ../rules/game { Clue, Game, Puzzle }
import ../rules/words
import ../state/workshop
import ./controls { Choice, EditorHeader, HintSwitch, NameField, Picker }

pub view PuzzleEditor(game: Game, id: Id) {
  live items = controls.item_choices(game)
  live other_puzzles = controls.puzzle_choices(game).filter(other => other.id != id)
  live doors = game.doors
    .filter(door => door.opened_by == id)
    .map(door => "{words.room(game, door.from)} to {words.room(game, door.to)}")

  puzzle = game.puzzles.get(id) else return

  <EditorHeader
    kind={if id == game.goal { "Winning puzzle" } else { "Puzzle" }}
    can_delete={id != game.goal}
    on.delete={workshop.revise(draft => edits.remove_puzzle(edit draft, id))}
  />
  <NameField label="Name" part={:puzzle(id)} name={puzzle.name}/>
  <div class="pair">
    <label>
      "Solved in"
      <Picker
        choices={controls.room_choices(game)}
        chosen={puzzle.room}
        on.pick={if value is some(room) { revise(id, changed => changed.room = room) }}
      />
    </label>
    <label>
      "Clue"
      <select value={puzzle.clue} on.change={revise(id, changed => changed.clue = value)}>
        for choice in Clue.all { <option value={choice.name}>{choice.label}</option> }
      </select>
    </label>
  </div>
  <div class="needs">
    <Several
      label="Needs these items"
      choices={@items}
      chosen={puzzle.needs}
      on.pick={revise(id, changed => edits.set_needs(edit changed, value))}
    />
    for item in puzzle.needs {
      <label>
        <input
          type="checkbox"
          checked={puzzle.uses_up.has(item)}
          on.change={revise(id, changed => edits.set_uses_up(edit changed, item, checked))}
        />
        "Uses up {words.item(game, item)}"
      </label>
    }
  </div>
  <Several
    label="Comes after these puzzles"
    choices={@other_puzzles}
    chosen={puzzle.after}
    on.pick={revise(id, changed => changed.after = value)}
  />
  <Several
    label="Gives these items"
    choices={@items}
    chosen={puzzle.gives}
    on.pick={revise(id, changed => changed.gives = value)}
  />
  <HintSwitch is_on={puzzle.has_hint} on.switch={revise(id, changed => changed.has_hint = value)}/>
  <p class="muted relations">
    if @doors.is_empty() {
      "It opens no door. To lock one with it, edit that door’s room."
    } else {
      "It opens the way from {@doors.join(", and from ")}."
    }
  </p>
}

fn revise(id: Id, change: fn(edit Puzzle)) {
  workshop.revise(draft => change(edit draft.puzzles[id]))
}

view Several(label: Str, choices: [Choice], chosen: [Id], on.pick: List<Id>) {
  var query = ""
  live matching = choices
    .filter(choice => unicode.lower(choice.name).contains(unicode.lower(@query)))
    .map(option_for)
  live picked =
    chosen.filter_map(id => choices.first_where(choice => choice.id == id)).map(option_for)

  <div class="several">
    <span>{label}</span>
    <combobox.MultiSelect
      aria-label={label}
      chosen={@picked}
      options={@matching}
      placeholder="Add…"
      no_options="There’s none by that name."
      on.search={@query = value}
      on.change={on.pick(value.filter_map(option => controls.id_from(option.value)))}
    />
  </div>
}

fn option_for(choice: Choice) -> combobox.Option {
  combobox.Option { value: "{choice.id}", label: choice.name }
}

// The editor for an item.
import ../rules/edits
import ../rules/flags { Id }
import ../rules/game { Game, Puzzle, Visibility }
import ../rules/supply
import ../rules/words
import ../state/workshop
import ./controls { EditorHeader, HintSwitch, NameField, Picker, room_choices }

pub view ItemEditor(game: Game, id: Id) {
  live sources = names_of(game, puzzle => puzzle.gives.has(id))
  live uses = names_of(game, puzzle => puzzle.needs.has(id))

  item = game.items.get(id) else return

  <EditorHeader
    kind="Item"
    can_delete={true}
    on.delete={workshop.revise(draft => edits.remove_item(edit draft, id))}
  />
  <NameField label="Name" part={:item(id)} name={item.name}/>
  <label>
    "Lies in"
    <Picker
      choices={room_choices(game)}
      chosen={item.room}
      nothing="No room: a puzzle gives it"
      on.pick={workshop.revise(draft => draft.items[id].room = value)}
    />
  </label>
  if item.room is not none {
    <label>
      "How easy to spot"
      <select
        value={item.visibility}
        on.change={workshop.revise(draft => draft.items[id].visibility = value)}
      >
        for choice in Visibility.all { <option value={choice.name}>{choice.label}</option> }
      </select>
    </label>
    <HintSwitch
      is_on={item.has_hint}
      on.switch={workshop.revise(draft => draft.items[id].has_hint = value)}
    />
  } else if @sources.is_empty() {
    <p class="alert warning">
      "Nobody can get this, since it’s in no room and no puzzle gives it."
    </p>
  }
  if supply.seems_to_come_back(game, id) {
    <p class="alert warning used-up">{words.never_comes_back(game, [id])}</p>
  }
  <p class="muted relations">
    if not @sources.is_empty() { "It’s given by {@sources}. " }
    if @uses.is_empty() { "No puzzle needs it." } else { "It’s needed for {@uses}." }
  </p>
}

fn names_of(game: Game, is_wanted: fn(Puzzle) -> Bool) -> Text {
  game.puzzles.values().filter(is_wanted).map(puzzle => "“{puzzle.name}”").join(", ")
}

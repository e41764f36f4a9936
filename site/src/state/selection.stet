// The part of the draft that's open in the editor.
import browser
import widgets/toasts
import ../rules/edits
import ../rules/flags { Id, id_count }
import ../rules/game { Cell, Game }
import ./workshop

pub type Part = whole_game | room(Id) | item(Id) | puzzle(Id)

var chosen = Part.whole_game

// An undo or a deletion can take away what was chosen.
pub live current: Part = if is_in(workshop.draft, @chosen) { @chosen } else { :whole_game }

fn is_in(game: Game, part: Part) -> Bool {
  match part {
    :whole_game => true
    :room(id) => game.rooms.has(id)
    :item(id) => game.items.has(id)
    :puzzle(id) => game.puzzles.has(id)
  }
}

pub fn open(part: Part) { @chosen = part }

pub fn add_room(cell: Cell) {
  id = edits.free_id(workshop.draft.rooms) else return say_full("rooms")
  beside: Id? = if @current is :room(room) { room } else { none }
  if workshop.revise(game => edits.add_room(edit game, id, cell, beside)) {
    open_to_name(:room(id))
  }
}

pub fn add_item(room: Id) {
  id = edits.free_id(workshop.draft.items) else return say_full("items")
  if workshop.revise(game => edits.add_item(edit game, id, room)) { open_to_name(:item(id)) }
}

pub fn add_puzzle(room: Id) {
  id = edits.free_id(workshop.draft.puzzles) else return say_full("puzzles")
  if workshop.revise(game => edits.add_puzzle(edit game, id, room)) { open_to_name(:puzzle(id)) }
}

// The new part's name is selected, so that typing replaces it.
action open_to_name(part: Part) {
  restart if running

  open(part)
  await next_draw()
  Window.focus("name-field")
  if document.get_element_by_id("name-field")?.as<HTMLInputElement>() is some(field) {
    field.select()
  }
}

fn say_full(things: Str) {
  toasts.show("A game can have {id_count} {things} at most.", kind: :error)
}

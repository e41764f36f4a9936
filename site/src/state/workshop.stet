// The draft that the makers are working on. No group plays it until a new one is sent in.
import json { Json }
import storage
import extra/undo
import widgets/toasts
import ../rules/flaws
import ../rules/game { Game }
import ../rules/plans { Playable }
import ../rules/sample

data Draft is Json { game: Playable }

// After another tab has changed the draft, an undo here would erase that tab's work.
live saved =
  storage.slot("draft", Draft { game: sample.last_light() }, on.outside_change: forget_history())

pub live draft = @saved.value.game
var history = undo.History<Playable>.new(max_steps: 200)

// Whether the latest step in the history is a name that's still being typed.
var is_typing = false

pub live can_undo = @history.can_undo()
pub live can_redo = @history.can_redo()

// An edit that would leave a flaw is refused, and the makers are told why.
pub fn revise(change: fn(edit Game)) {
  finish_typing()
  if try_to_revise(change) is :refused(flaw) { toasts.show(flaw, kind: :error) }
}

// Each keystroke takes the place of the one before, so that a whole name is one step to undo. It
// returns the flaw, if the name is refused.
pub fn retype(change: fn(edit Game)) -> Text? {
  if @is_typing { undo_edit() }
  outcome = try_to_revise(change)
  @is_typing = outcome is :made
  if outcome is :refused(flaw) { flaw } else { none }
}

pub fn finish_typing() { @is_typing = false }

type Outcome = made | no_change | refused(flaw: Text)

fn try_to_revise(change: fn(edit Game)) -> Outcome {
  var revised: Game = copy @draft
  change(edit revised)
  if flaws.first_flaw(revised) is some(flaw) { return :refused(flaw) }
  if revised == @draft { return :no_change }
  @history.record(@draft)
  @saved.set(Draft { game: revised })
  :made
}

pub fn undo_edit() {
  finish_typing()
  var game: Playable = copy @draft
  if @history.undo(edit game) { @saved.set(Draft { game }) }
}

pub fn redo_edit() {
  finish_typing()
  var game: Playable = copy @draft
  if @history.redo(edit game) { @saved.set(Draft { game }) }
}

fn forget_history() {
  finish_typing()
  @history.clear()
}

// The draft that the makers are working on. No group plays it until a new one is sent in.
import extra/undo
import widgets/toasts
import ../rules/flaws
import ../rules/game { Game }
import ../rules/plans { Playable }
import ../rules/sample

pub var draft: Playable = sample.last_light()
var history = undo.History<Playable>.new(max_steps: 200)

pub live can_undo = @history.can_undo()
pub live can_redo = @history.can_redo()

// Every edit comes through here. One that would leave a flaw is refused, and the makers are told.
pub fn revise(change: fn(edit Game)) {
  var revised: Game = copy @draft
  change(edit revised)
  if flaws.first_flaw(revised) is some(flaw) { return toasts.show(flaw, kind: :error) }
  if revised == @draft { return }
  @history.record(@draft)
  @draft = revised
}

pub fn undo_edit() { @history.undo(edit @draft) }

pub fn redo_edit() { @history.redo(edit @draft) }

// The draft that the makers are working on. No group plays it until a new one is sent in.
import json { Json }
import storage
import extra/undo
import widgets/toasts
import ../rules/flaws
import ../rules/game { Game }
import ../rules/plans { Playable }
import ../rules/sample

data Draft is Json { game: Playable }

// After another tab has changed the draft, an undo here would erase that tab's work.
live saved =
  storage.slot("draft", Draft { game: sample.last_light() }, on.outside_change: forget_history())

pub live draft = @saved.value.game
var history = undo.History<Playable>.new(max_steps: 200)

// Whether the latest step in the history is a name that's still being typed.
var is_typing = false

pub live can_undo = @history.can_undo()
pub live can_redo = @history.can_redo()

const missed_a_save = "Another tab had changed the draft, so that wasn’t done. This is the latest."

// An edit that would leave a flaw is refused, and the makers are told why. Then it returns false.
pub fn revise(change: fn(edit Game)) -> ignorable Bool {
  finish_typing()
  :refused(reason) = try_to_revise(change) else return true
  toasts.show(reason, kind: :error)
  false
}

// Each keystroke takes the place of the one before, so that a whole name is one step to undo. It
// returns the reason, if the name is refused.
pub fn retype(change: fn(edit Game)) -> Text? {
  if @is_typing and not step_back() { return missed_a_save }
  outcome = try_to_revise(change)
  @is_typing = outcome is :made
  if outcome is :refused(reason) { reason } else { none }
}

pub fn finish_typing() { @is_typing = false }

type Outcome = made | no_change | refused(reason: Text)

fn try_to_revise(change: fn(edit Game)) -> Outcome {
  before = copy @draft
  var revised: Game = copy before
  change(edit revised)
  if flaws.first_flaw(revised) is some(flaw) { return :refused(flaw) }
  if not save(revised) { return :refused(missed_a_save) }
  if @draft == before { return :no_change }
  @history.record(before)
  :made
}

pub fn undo_edit() {
  if not step_back() { toasts.show(missed_a_save, kind: :error) }
}

fn step_back() -> Bool {
  finish_typing()
  var game: Playable = copy @draft
  @history.undo(edit game)
  save(game)
}

pub fn redo_edit() {
  finish_typing()
  var game: Playable = copy @draft
  @history.redo(edit game)
  if not save(game) { toasts.show(missed_a_save, kind: :error) }
}

// A tab that's asleep misses what another saves. If this one has, it takes up that draft instead,
// and returns false. The edit can't be made to that one, whose ids may stand for other things.
fn save(take game: Playable) -> Bool {
  shown = copy @draft
  is_saved = @saved.change(it => {
    if it.game != shown { return false }
    it.game = game
    true
  })

  if not is_saved { forget_history() }
  is_saved
}

fn forget_history() {
  finish_typing()
  @history.clear()
}

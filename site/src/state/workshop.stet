// The draft that the makers are working on. No group plays it until a new one is sent in.
import json { Json }
import storage
import extra/undo
import widgets/toasts
import ../rules/flaws
import ../rules/game { Game }
import ../rules/plans { Playable }
import ../rules/sample

pub const draft_key = "draft"

data Draft is Json { game: Playable }

// After another tab has changed the draft, an undo here would erase that tab's work.
live saved =
  storage.slot(draft_key, Draft { game: sample.last_light() }, on.outside_change: forget_history())

pub live draft = @saved.value.game
var history = undo.History<Playable>.new(max_steps: 200)

// The draft as it was before the name that's being typed, which joins the history once it's
// finished.
var before_typing: Playable? = none
live has_typed = @before_typing is some(before) and before != @draft

pub live can_undo = @has_typed or @history.can_undo()
pub live can_redo = not @has_typed and @history.can_redo()

const missed_a_save = "Another tab had changed the draft, so that wasn’t done. This is the latest."

// An edit that would leave a flaw is refused, and the makers are told why. Then it returns false.
pub fn revise(change: fn(edit Game)) -> ignorable Bool {
  finish_typing()
  refusal = retype(change)
  finish_typing()
  if refusal is some(reason) { toasts.show(reason, kind: :error) }
  refusal is none
}

// Each keystroke takes the place of the one before, so that a whole name is one step to undo. It
// returns the reason, if the name is refused.
pub fn retype(change: fn(edit Game)) -> Text? {
  before: Playable = copy (@before_typing else @draft)
  var revised: Game = copy before
  change(edit revised)
  flaw = flaws.first_flaw(revised)
  if flaw is not none { revised = before }
  if not save(revised) { return missed_a_save }
  @before_typing = before
  flaw
}

pub fn finish_typing() {
  if @before_typing.take() is some(before) and before != @draft { @history.record(before) }
}

pub fn undo_edit() {
  finish_typing()
  var game: Playable = copy @draft
  if @history.undo(edit game) and not save(game) { toasts.show(missed_a_save, kind: :error) }
}

pub fn redo_edit() {
  finish_typing()
  var game: Playable = copy @draft
  if @history.redo(edit game) and not save(game) { toasts.show(missed_a_save, kind: :error) }
}

// A tab that's asleep misses what another saves. If this one has, it takes up that draft instead,
// and returns false. The edit can't be made to that one, whose ids may stand for other things.
fn save(take game: Playable) -> Bool {
  shown = copy @draft
  @saved.read_again()
  if @saved.found is some(latest) and latest.game != shown { return false }
  @saved.set(Draft { game })
  true
}

pub fn can_read(text: Str) -> Bool { json.try_decode<Draft>(text) is not none }

// The text goes first, since it may be what left no room for the draft that's shown.
pub fn save_over_unreadable() {
  shown = Draft { game: @draft }
  _ = Storage.set(:local, draft_key, none)
  @saved.set(shown)
}

fn forget_history() {
  @before_typing = none
  @history.clear()
}

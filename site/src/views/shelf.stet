// Buttons to start another game, and to pass one between the makers as a file.
import browser
import icons { Icon }
import json
import uploads
import widgets/dialog
import widgets/toasts
import ../rules/edits
import ../rules/flaws
import ../rules/game { Game }
import ../rules/plans { Playable }
import ../rules/sample
import ../state/lab
import ../state/register
import ../state/selection
import ../state/workshop

// The largest game that the editor can make is well under this.
const largest_file = 2_000_000

pub view Shelf() {
  <div class="row" style.--gap="0.1rem">
    <button class="ghost small" on.click={await switch_to(edits.blank_game(), sends_group: false)}>
      <Icon name={icons.file_plus}/>"New game"
    </button>
    <button class="ghost small" on.click={await switch_to(sample.last_light())}>
      <Icon name={icons.rotate_ccw}/>"Sample"
    </button>
    <uploads.FileButton
      class="ghost small"
      accept=".json,application/json"
      multiple={false}
      on.files={for file in value { open_file(file) }}
    >
      <Icon name={icons.folder_open}/>"Open"
    </uploads.FileButton>
    <button class="ghost small" on.click={download()}>
      <Icon name={icons.download}/>"Download"
    </button>
  </div>
}

// Groups that played another game can't be compared with this one's, so they're dismissed.
fn switch_to(game: Playable, sends_group: Bool = true) {
  detail =
    "Every group will be dismissed. Download “{workshop.draft.title}” first if you want to keep it."
  if not await dialog.confirm(
    "Switch to “{game.title}”?",
    detail: detail,
    accept: "Switch",
    is_destructive: true,
  ) {
    return
  }

  if not workshop.revise(draft => draft = game) { return }
  selection.open(:whole_game)
  lab.dismiss_all()
  if sends_group { lab.send_group(register.usual_group_size) }
}

action open_file(file: File) {
  queue if running

  if Files.size(file) > largest_file { return refuse("It’s too large to be a game.") }
  text = await Files.read_text(file) else return refuse("It isn’t text.")
  game =
    json.try_decode<Game>(text) else return refuse("It isn’t a game that was downloaded from here.")
  if flaws.first_flaw(game) is some(flaw) { return refuse(flaw) }
  await switch_to(game)
}

fn refuse(reason: Str) {
  toasts.show("That file can’t be opened. {reason}", kind: :error)
}

fn download() {
  Files.download(File([json.pretty(json.encode(workshop.draft))], "{workshop.draft.title}.json"))
}

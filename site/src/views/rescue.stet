// Says that a saved draft couldn't be read, and offers its text.
import browser
import icons { Icon }
import ../state/unread

pub view Rescue() {
  if unread.texts.is_empty() { return }

  <div class="rescue">
    for i, text in unread.texts key text {
      <div class="alert warning unread" role="alert">
        <p>
          <b>"A saved draft couldn’t be read."</b>
          " The sample stands in for it, unless you’ve saved another since."
          if unread.texts.size > 1 { " ({i + 1} of {unread.texts.size})" }
        </p>
        <button class="small" on.click={Files.download(File([text], "Unreadable draft.txt"))}>
          <Icon name={icons.download}/>"Download the saved text"
        </button>
        <button class="small" on.click={await unread.discard(text)}>
          <Icon name={icons.trash_2}/>"Discard it"
        </button>
      </div>
    }
  </div>
}

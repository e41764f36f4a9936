// The saved drafts that couldn't be read, which are kept until the makers discard them.
//
// Such a text stays under the draft's own key until the next save. The slot then copies it to
// "draft.unread", or "draft.unread.2" and so on, and won't save if there's no room for the copy.
import storage
import widgets/dialog
import ./workshop

pub var texts = find_texts()

// Another tab may discard one.
live other_tabs = storage.watch(workshop.draft_key, on.outside_change: forget_discarded())

fn keys_of_copies() -> List<Text> {
  Storage.keys(:local).filter(key => key.starts_with("{workshop.draft_key}.unread"))
}

fn find_texts() -> List<Text> {
  var found = Set.of(keys_of_copies().filter_map(key => Storage.get(:local, key)))
  if Storage.get(:local, workshop.draft_key) is some(text) and not workshop.can_read(text) {
    _ = found.add(text)
  }

  found.keys()
}

fn forget_discarded() {
  if @texts.is_empty() { return }
  kept = find_texts()
  @texts.retain(text => kept.has(text))
}

pub fn discard(take text: Text) {
  if await dialog.confirm(
    "Discard the draft that couldn’t be read?",
    detail: "Its text will be gone for good, unless you’ve downloaded it. The game that you’re working on stays as it is.",
    accept: "Discard",
    is_destructive: true,
  ) {
    erase(text)
  }
}

// It goes by the text, since another tab may have moved it or put another in its place.
fn erase(text: Str) {
  if Storage.get(:local, workshop.draft_key) == text { workshop.save_over_unreadable() }
  for key in keys_of_copies() {
    if Storage.get(:local, key) == text { _ = Storage.set(:local, key, none) }
  }

  forget_discarded()
}

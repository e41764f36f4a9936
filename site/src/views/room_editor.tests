import test_tabs { BrowserTab, css, role }
import ../pages { audit, open_design }

with test_tabs

fn lamp_room_editor() -> BrowserTab {
  tab = open_design()
  tab.press_in("Edit Lamp Room", "enter")
  tab
}

fn doors(tab: BrowserTab) -> List<Text> { tab.texts(css(".door b")) }

fn tab_to_add_a_door(tab: BrowserTab) {
  tab.press_in("What opens the door to Tower", "tab")
  expect tab.is_focused("Add a door")
}

test "a room that's typed and confirmed gets the only new door, in one edit" {
  tab = lamp_room_editor()
  tab_to_add_a_door(tab)
  for letter in "cottage".chars { tab.press("{letter}") }
  tab.press("enter")
  expect doors(tab) == ["Tower", "Cottage"]
  expect audit(tab) == "It can be won, in 23 moves at best."
  tab.click("1 change for the next group")
  expect tab.texts(css(".pending li")) == ["Added the door Lamp Room – Cottage"]

  tab.press("escape")
  tab.click("Undo")
  expect audit(tab) == "It can be won, in 27 moves at best."
  expect tab.is_visible("No changes since the last group")
}

test "arrowing past rooms and leaving adds nothing" {
  tab = lamp_room_editor()
  tab_to_add_a_door(tab)
  for _ in 0..3 { tab.press("down") }
  tab.press("tab")
  expect doors(tab) == ["Tower"] and tab.is_visible("No changes since the last group")
}

test "a room is confirmed by Enter after the arrows, or by a click, and only once" {
  tab = lamp_room_editor()
  if each(true, false) {
    tab_to_add_a_door(tab)
    for _ in 0..3 { tab.press("down") }
    tab.press("enter")
  } else {
    tab.click("Add a door")
    tab.click(role(:option, "Graveyard"))
  }

  expect tab.is_focused("Add a door") and tab.value("Add a door") == ""
  tab.press("enter")
  expect doors(tab) == ["Tower", "Graveyard"]
}

test "a name that's left unconfirmed, or that no room on offer has, adds nothing" {
  tab = lamp_room_editor()
  (typed, key) = each(("Cottage", "escape"), ("Cottage", "tab"), ("Tower", "enter"), ("", "enter"))
  tab.type("Add a door", typed)
  tab.press(key)
  tab.focus("Name")
  expect doors(tab) == ["Tower"] and tab.value("Add a door") == ""
}

test "a whole name means that room, though earlier rooms' names have it too" {
  tab = open_design()
  for (was, name) in [("Market", "Old Cottage"), ("Tavern", "Cottage Garden")] {
    tab.press_in("Edit {was}", "enter")
    tab.type("Name", name)
  }

  tab.press_in("Edit Lamp Room", "enter")
  tab.type("Add a door", "cottage")
  expect tab.texts(css("[role=option]")) == ["Cottage", "Cottage Garden", "Old Cottage"]
  tab.press("enter")
  expect doors(tab) == ["Tower", "Cottage"]
}

test "the rooms whose names start with what's typed come before those that only contain it" {
  tab = lamp_room_editor()
  tab.type("Add a door", "c")
  expect tab.texts(css("[role=option]"))
    == ["Chapel", "Cliff Path", "Cottage", "Island Beach", "Sea Cave"]
}

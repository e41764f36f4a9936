import test_tabs { css, open_tab, wait }
import ../pages { is_inside, open_design }

with test_tabs

test "a player is drawn in the room that their history has brought them to" {
  set_time_limit(120s)
  tab = open_tab("/")
  bram = `.walker[aria-label^="Bram,"]`
  expect is_inside(tab, bram, ".room.scenery-market")

  // He picks up two things in the market, and then walks to the jetty.
  for _ in 0..3 { tab.click("Play one turn") }
  expect test_tabs.becomes_true(5s, () => is_inside(tab, bram, ".room.scenery-harbor"))
}

test "a one-way door's sign says which way it goes, and points that way" {
  set_time_limit(120s)
  tab = open_design()
  expect tab.attribute(css(".one-way"), "aria-label")
    == "One way, from Jetty to Island Beach, opened by “Rig the rowboat”"
  expect tab.attribute(css(".one-way svg:last-child"), "style") == "rotate: 0deg;"

  tab.press_in("Edit Jetty", "enter")
  tab.type("Way to Island Beach", "Only in")
  tab.type("What opens the door to Island Beach", "Nothing: it’s always open")
  expect tab.attribute(css(".one-way"), "aria-label") == "One way, from Island Beach to Jetty"
  expect tab.attribute(css(".one-way svg"), "style") == "rotate: 180deg;"
}

test "a crowded room says how much more is in it" {
  tab = open_design()
  for _ in 0..2 {
    tab.click("Add an item")
    wait(1s)
    tab.click("Back to the whole game")
  }

  expect tab.texts(css(".scenery-market li")) == ["herring", "rubber chicken", "and 2 more"]
}

test "the keyboard can find out what opens a door in a group's version" {
  set_time_limit(120s)
  tab = open_tab("/")
  tab.click("Pause")
  sign = "Between Cliff Path and Tower, opened by “Unlock the tower”"
  for _ in 0..40 {
    if not tab.is_focused(css(`.door-sign[aria-label="` + sign + `"]`)) { tab.press("tab") }
  }

  wait(1s)
  expect tab.texts(css("[role=tooltip]")) == [sign]
}

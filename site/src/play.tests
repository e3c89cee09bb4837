import test_tabs { css, open_tab, wait }
import ./helpers { make_moves, sky_says, turns_left }

with test_tabs

test "a move shifts the rogue, advances the moons and spends a turn" {
  tab = open_tab("/?sky=2")
  expect turns_left(tab) == "5 turns left" and tab.is_visible("Par 3")
  make_moves(tab, ["Inward"])
  expect turns_left(tab) == "4 turns left" and tab.count(css(".pips .spent")) == 1
  expect sky_says(tab, "You're in lane 2 at 1 o'clock")
  expect sky_says(tab, "Beryl is in lane 1 at 6 o'clock")
  expect sky_says(tab, "Amber is in lane 3 at 10 o'clock")
}

test "the aim goes back to Stay, and a move out of bounds can't be chosen" {
  tab = open_tab("/?sky=2")
  make_moves(tab, ["Inward"])
  expect tab.attribute("Stay", "aria-pressed") == "true"
  expect tab.is_disabled("Inward") and tab.is_enabled("Outward")
}

test "Undo takes back one turn at a time, even while the moons are moving" {
  tab = open_tab("/?sky=2")
  expect tab.is_disabled("Undo") and tab.is_disabled("Restart")
  make_moves(tab, ["Inward", "Outward"])
  wait(300ms)
  tab.click("Undo")
  expect turns_left(tab) == "4 turns left" and sky_says(tab, "You're in lane 2 at 1 o'clock")
  tab.click("Undo")
  expect sky_says(tab, "You're in lane 3 at 4 o'clock") and tab.is_disabled("Undo")
}

test "a restart can be undone" {
  tab = open_tab("/?sky=2")
  make_moves(tab, ["Inward", "Outward"])
  tab.click("Restart")
  expect turns_left(tab) == "5 turns left" and sky_says(tab, "You're in lane 3 at 4 o'clock")
  tab.click("Undo")
  expect turns_left(tab) == "3 turns left"
}

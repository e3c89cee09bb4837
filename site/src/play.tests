import test_tabs { css, open_tab, wait }
import ./helpers { make_moves, sky_says, turns_left }

with test_tabs

test "a move shifts the rogue, advances the moons and spends a turn" {
  tab = open_tab("/?sky=2")
  expect turns_left(tab) == "5 turns left" and tab.is_visible("Par 3")
  expect tab.count(css(".pips span")) == 5 and tab.count(css(".pips .spare")) == 2
  make_moves(tab, ["Inward"])
  expect turns_left(tab) == "4 turns left" and tab.count(css(".pips .spent")) == 1
  expect sky_says(tab, "You're in lane 2 at 1 o'clock")
  expect sky_says(tab, "Beryl is in lane 1 at 6 o'clock")
  expect sky_says(tab, "Amber is in lane 3 at 10 o'clock")
}

test "the aim goes back to Stay, and a move out of bounds can't be chosen" {
  tab = open_tab("/?sky=2")
  make_moves(tab, ["Inward"])
  expect tab.attribute("Stay", "aria-pressed") == "true"
  expect tab.is_disabled("Inward") and tab.is_enabled("Outward")
}

test "Undo takes back one turn at a time, even while the moons are moving" {
  tab = open_tab("/?sky=2")
  expect tab.is_disabled("Undo") and tab.is_disabled("Restart")
  make_moves(tab, ["Inward", "Outward"])
  wait(300ms)
  tab.click("Undo")
  expect turns_left(tab) == "4 turns left" and sky_says(tab, "You're in lane 2 at 1 o'clock")
  tab.click("Undo")
  expect sky_says(tab, "You're in lane 3 at 4 o'clock") and tab.is_disabled("Undo")
}

test "a restart can be undone" {
  tab = open_tab("/?sky=2")
  make_moves(tab, ["Inward", "Outward"])
  tab.click("Restart")
  expect turns_left(tab) == "5 turns left" and sky_says(tab, "You're in lane 3 at 4 o'clock")
  tab.click("Undo")
  expect turns_left(tab) == "3 turns left"
}

test "a hint aims the right move without making it, and goes when the aim changes" {
  tab = open_tab("/?sky=2")
  tab.click("Hint")
  expect tab.texts(css(".outcome")) == ["Try Inward: Beryl drops."]
  expect tab.attribute("Inward", "aria-pressed") == "true" and turns_left(tab) == "5 turns left"
  tab.click("Stay")
  expect tab.texts(css(".outcome")) == ["Stay: you meet no moons."]
}

test "hints alone win the last level at par" {
  tab = open_tab("/?sky=24")
  for _ in 0..7 { make_moves(tab, ["Hint"]) }
  wait(1400ms)
  expect tab.is_visible("7 turns. It can't be done in fewer.") and tab.is_disabled("Hint")
  tab.click("Try a random sky")
  expect tab.texts(css("h2")) == ["An Uncharted Sky"]
}

// Level 24 has just one solution, which goes outward and then inward.
test "a hint at a dead end says how far back to go" {
  tab = open_tab("/?sky=24")
  make_moves(tab, ["Hint", "Stay", "Stay"])
  tab.click("Hint")
  expect tab.texts(css(".outcome")) == ["There's no eclipse from here. Undo 2 turns."]
  tab.click("Undo")
  expect tab.count(css(".hint")) == 0
}

import test_tabs { css, open_tab }
import ./helpers {
  is_in_sight, largest_code, make_moves, resize_to, shows_hint_used, small_phone, stars_won,
  turns_left, wait_out_turn,
}

with test_tabs

test "a hint that only says how far to undo counts, and Undo leaves its mark" {
  tab = open_tab("/?sky=5")
  make_moves(tab, ["Stay"])
  expect not shows_hint_used(tab)
  tab.click("Hint")
  expect tab.is_visible("There's no eclipse from here. Undo 1 turn.")
  tab.click("Undo")
  expect shows_hint_used(tab)
  make_moves(tab, ["Inward", "Outward", "Stay", "Inward"])
  expect stars_won(tab) == 2
}

test "Restart begins a game that isn't hinted, even with no turns played" {
  tab = open_tab("/?sky=2")
  tab.click("Hint")
  expect shows_hint_used(tab) and tab.is_disabled("Undo")
  tab.click("Restart")
  expect not shows_hint_used(tab) and tab.is_disabled("Restart") and tab.count(css(".hint")) == 0
  make_moves(tab, ["Inward", "Stay", "Stay"])
  expect stars_won(tab) == 3
}

test "Try again begins a game that isn't hinted" {
  tab = open_tab("/?sky=1")
  tab.click("Hint")
  make_moves(tab, ["Outward", "Stay", "Stay", "Stay"])
  wait_out_turn()
  expect shows_hint_used(tab)
  tab.click("Try again")
  expect not shows_hint_used(tab)
  make_moves(tab, ["Stay", "Stay"])
  expect stars_won(tab) == 3
}

test "undoing a restart brings back a hinted game, whichever side of it the hint was" {
  tab = open_tab("/?sky=2")
  make_moves(tab, ["Inward"])
  for label in each(["Hint", "Restart", "Undo"], ["Restart", "Hint", "Undo"]) { tab.click(label) }
  expect turns_left(tab) == "4 turns left" and shows_hint_used(tab)
  make_moves(tab, ["Stay", "Stay"])
  expect stars_won(tab) == 2
}

test "H costs nothing once the game is over" {
  tab = open_tab("/?sky=5")
  make_moves(tab, List.filled(6, "Stay"))
  tab.press("h")
  for _ in 0..6 {
    expect not shows_hint_used(tab)
    tab.click("Undo")
  }

  expect not shows_hint_used(tab)
  make_moves(tab, ["Inward", "Outward", "Stay", "Inward"])
  expect stars_won(tab) == 3
}

test "a screen reader is told that a hint was used" {
  tab = open_tab("/?sky=2")
  tab.press("h")
  expect tab.texts(css(".par [aria-live]")) == ["Hint used"]
  expect tab.count(css("[aria-hidden] .hinted")) == 0
}

test "the mark fits by the longest par on a phone, and doesn't move Advance" {
  set_time_limit(120s)
  tab = open_tab("/?sky={largest_code}")
  phone = each(small_phone, small_phone.sideways())
  resize_to(tab, phone)
  advance = tab.bounding_box("Advance")
  tab.press("h")
  (mark, par) = (tab.bounding_box(css(".hinted")), tab.bounding_box(css("p", text: "Par 8")))
  expect shows_hint_used(tab) and tab.bounding_box("Advance") == advance
  expect mark.x + mark.width <= F64(phone.width) and is_in_sight(tab, phone, css(".hinted"))
  expect mark.x == par.x and 0.0 <= mark.y - (par.y + par.height) <= 4.0
  expect not tab.overflows_horizontally(css("html, .turns, .pips, .hinted"))
}

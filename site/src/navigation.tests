import test_tabs { css, open_blank_tab, open_tab }
import ./helpers {
  choose_level, drafted, edit_this_sky, made_code, make_a_sky, make_moves, shows_hint_used,
  title_of, turns_left, verdict_of,
}

with test_tabs

test "the address chooses the puzzle, and a bad one opens the usual level" {
  expect title_of(open_tab("/?sky=7")) == "Going Up"
  expect title_of(open_tab("/?sky=99")) == "First Contact"
}

test "a bad address says so, as it opens the usual level" {
  tab = open_blank_tab()
  tab.store(:local, "wrong-way-moon", `{"best":{"1":3}}`)
  unwinnable = drafted("............ <........... ............ A.B.........").code()
  for code in ["25", "r", "2027-02-30", "%", "%20", unwinnable] {
    tab.visit("/?sky={code}")
    expect tab.is_visible("That link isn't a sky") and tab.address() == "/?sky=2"
  }
}

test "a made sky's link is a bad address wherever it's cut" {
  set_time_limit(120s)
  tab = open_blank_tab()
  for size in 1..made_code.size {
    tab.visit("/?sky={made_code[..size]}")
    expect tab.is_visible("That link isn't a sky") and title_of(tab) == "First Contact"
  }
}

test "a good address says nothing, and nor does one with no sky in it" {
  tab = open_blank_tab()
  for address in ["/", "/?sky=", "/?from=friend", "/?sky=7", "/?sky=07", "/?sky={made_code}"] {
    tab.visit(address)
    expect tab.count(css(".toast")) == 0
  }
}

test "an address that spells a puzzle another way is tidied, with no message" {
  (query, words, code) =
    each(("07", "Going Up", "7"), ("7&from=friend", "Going Up", "7"), ("r007", "No. 7", "r7"))
  tab = open_tab("/?sky={query}")
  expect tab.is_visible(words) and tab.address() == "/?sky={code}" and tab.count(css(".toast")) == 0
}

// Addresses that differ only after a # share one page, which isn't loaded again between them.
test "Back and Forward open the puzzle that the address names, after a link with a #" {
  tab = open_tab("/?sky=2")
  tab.visit("/?sky=2#x")
  choose_level(tab, 5)
  make_moves(tab, ["Inward"])
  tab.back()
  expect tab.address() == "/?sky=2" and title_of(tab) == "Changing Lanes"
  expect turns_left(tab) == "5 turns left"
  tab.forward()
  expect tab.address() == "/?sky=5" and title_of(tab) == "Catching Up"
  expect turns_left(tab) == "5 turns left" and tab.is_enabled("Undo")
}

test "the workshop stays open if Back keeps the puzzle, and gives way to another" {
  tab = open_tab("/?sky=2")
  tab.visit("/?sky=2#x")
  level = each(2, 5)
  choose_level(tab, level)
  make_a_sky(tab)
  tab.store(:local, "wrong-way-moon-draft", made_code)
  tab.back()
  expect title_of(tab) == if level == 2 { "The Workshop" } else { "Changing Lanes" }
  if level != 2 { make_a_sky(tab) }
  expect verdict_of(tab) == "Par 3, 3 ways" and tab.address() == "/?sky=2"
}

test "Back and Forward take up the kept game even between two steps with one address" {
  tab = open_tab("/?sky=2")
  tab.visit("/?sky=2#x")
  for level in [5, 2] { choose_level(tab, level) }
  make_moves(open_tab("/?sky=2"), ["Inward"])
  expect tab.address() == "/?sky=2" and turns_left(tab) == "5 turns left"
  tab.back()
  expect tab.address() == "/?sky=2" and turns_left(tab) == "4 turns left"
  make_moves(open_tab("/?sky=2"), ["Outward"])
  tab.forward()
  expect tab.address() == "/?sky=2" and turns_left(tab) == "3 turns left"
}

test "a link that only adds a # opens the puzzle again, and so does Back from it" {
  tab = open_tab("/?sky=2")
  make_moves(tab, ["Inward"])
  tab.click("Hint")
  expect tab.texts(css(".outcome")) == ["Try Stay: you meet no moons."]
  tab.visit("/?sky=2#x")
  expect turns_left(tab) == "4 turns left" and shows_hint_used(tab) and tab.address() == "/?sky=2#x"
  expect tab.texts(css(".outcome")) == ["Stay: you meet no moons."]
  tab.click("Restart")
  expect tab.is_enabled("Undo")
  tab.back()
  expect turns_left(tab) == "5 turns left" and not shows_hint_used(tab) and tab.is_disabled("Undo")
}

test "Back opens a game afresh if there was no room to keep it" {
  tab = open_tab("/?sky=2")
  tab.visit("/?sky=2#x")
  tab.set_storage_full(true)
  make_moves(tab, ["Inward"])
  expect turns_left(tab) == "4 turns left"
  tab.back()
  expect turns_left(tab) == "5 turns left" and tab.is_disabled("Undo")
}

test "a workshop that stays open through Back drops its last message" {
  tab = open_tab("/?sky=2")
  tab.visit("/?sky=2#x")
  edit_this_sky(tab)
  tab.click("Save")
  expect tab.is_visible("Saved to Your skies, in Levels.")
  tab.back()
  expect tab.is_visible("Choose a piece, and then a slot on the dial.")
}

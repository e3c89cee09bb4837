import test_tabs { BrowserTab, css, open_blank_tab, open_tab, role, wait }
import ./helpers {
  Screen, choose_level, common_phones, drafted, edit_this_sky, is_in_sight, largest_code, made_code,
  make_a_sky, make_moves, resize_to, shows_hint_used, sky_of, sky_says, small_phone, title_of,
  turns_left, verdict_of, wait_out_turn,
}
import ./levels

with test_tabs

test "the page opens on the first level, and describes its sky" {
  tab = open_tab("/")
  expect title_of(tab) == "First Contact"
  expect sky_of(tab)
    == "4 lanes. You're in lane 3 at 3 o'clock. A plain moon is in lane 1 at 5 o'clock. "
      + "A plain moon is in lane 2 at 7 o'clock. Beryl is in lane 3 at 11 o'clock. "
      + "Amber is in lane 4 at 2 o'clock."
}

test "the address chooses the puzzle, and a bad one opens the usual level" {
  expect title_of(open_tab("/?sky=7")) == "Going Up"
  expect title_of(open_tab("/?sky=99")) == "First Contact"
}

test "a bad address says so, as it opens the usual level" {
  tab = open_blank_tab()
  tab.store(:local, "wrong-way-moon", `{"best":{"1":3}}`)
  unwinnable = drafted("............ <........... ............ A.B.........").code()
  for code in ["25", "r", "2027-02-30", "%", "%20", unwinnable] {
    tab.visit("/?sky={code}")
    expect tab.is_visible("That link isn't a sky") and tab.address() == "/?sky=2"
  }
}

test "a made sky's link is a bad address wherever it's cut" {
  set_time_limit(120s)
  tab = open_blank_tab()
  for size in 1..made_code.size {
    tab.visit("/?sky={made_code[..size]}")
    expect tab.is_visible("That link isn't a sky") and title_of(tab) == "First Contact"
  }
}

test "a good address says nothing, and nor does one with no sky in it" {
  tab = open_blank_tab()
  for address in ["/", "/?sky=", "/?from=friend", "/?sky=7", "/?sky=07", "/?sky={made_code}"] {
    tab.visit(address)
    expect tab.count(css(".toast")) == 0
  }
}

test "an address that spells a puzzle another way is tidied, with no message" {
  (query, words, code) =
    each(("07", "Going Up", "7"), ("7&from=friend", "Going Up", "7"), ("r007", "No. 7", "r7"))
  tab = open_tab("/?sky={query}")
  expect tab.is_visible(words) and tab.address() == "/?sky={code}" and tab.count(css(".toast")) == 0
}

// Addresses that differ only after a # share one page, which isn't loaded again between them.
test "Back and Forward open the puzzle that the address names, after a link with a #" {
  tab = open_tab("/?sky=2")
  tab.visit("/?sky=2#x")
  choose_level(tab, 5)
  make_moves(tab, ["Inward"])
  tab.back()
  expect tab.address() == "/?sky=2" and title_of(tab) == "Changing Lanes"
  expect turns_left(tab) == "5 turns left"
  tab.forward()
  expect tab.address() == "/?sky=5" and title_of(tab) == "Catching Up"
  expect turns_left(tab) == "5 turns left" and tab.is_enabled("Undo")
}

test "the workshop stays open if Back keeps the puzzle, and gives way to another" {
  tab = open_tab("/?sky=2")
  tab.visit("/?sky=2#x")
  level = each(2, 5)
  choose_level(tab, level)
  make_a_sky(tab)
  tab.store(:local, "wrong-way-moon-draft", made_code)
  tab.back()
  expect title_of(tab) == if level == 2 { "The Workshop" } else { "Changing Lanes" }
  if level != 2 { make_a_sky(tab) }
  expect verdict_of(tab) == "Par 3, 3 ways" and tab.address() == "/?sky=2"
}

test "Back and Forward take up the kept game even between two steps with one address" {
  tab = open_tab("/?sky=2")
  tab.visit("/?sky=2#x")
  for level in [5, 2] { choose_level(tab, level) }
  make_moves(open_tab("/?sky=2"), ["Inward"])
  expect tab.address() == "/?sky=2" and turns_left(tab) == "5 turns left"
  tab.back()
  expect tab.address() == "/?sky=2" and turns_left(tab) == "4 turns left"
  make_moves(open_tab("/?sky=2"), ["Outward"])
  tab.forward()
  expect tab.address() == "/?sky=2" and turns_left(tab) == "3 turns left"
}

test "a link that only adds a # opens the puzzle again, and so does Back from it" {
  tab = open_tab("/?sky=2")
  make_moves(tab, ["Inward"])
  tab.click("Hint")
  expect tab.texts(css(".outcome")) == ["Try Stay: you meet no moons."]
  tab.visit("/?sky=2#x")
  expect turns_left(tab) == "4 turns left" and shows_hint_used(tab) and tab.address() == "/?sky=2#x"
  expect tab.texts(css(".outcome")) == ["Stay: you meet no moons."]
  tab.click("Restart")
  expect tab.is_enabled("Undo")
  tab.back()
  expect turns_left(tab) == "5 turns left" and not shows_hint_used(tab) and tab.is_disabled("Undo")
}

test "Back opens a game afresh if there was no room to keep it" {
  tab = open_tab("/?sky=2")
  tab.visit("/?sky=2#x")
  tab.set_storage_full(true)
  make_moves(tab, ["Inward"])
  expect turns_left(tab) == "4 turns left"
  tab.back()
  expect turns_left(tab) == "5 turns left" and tab.is_disabled("Undo")
}

test "a workshop that stays open through Back drops its last message" {
  tab = open_tab("/?sky=2")
  tab.visit("/?sky=2#x")
  edit_this_sky(tab)
  tab.click("Save")
  expect tab.is_visible("Saved to Your skies, in Levels.")
  tab.back()
  expect tab.is_visible("Choose a piece, and then a slot on the dial.")
}

// choice.tests pins this sky too, but the browser runs the generator as JavaScript.
test "a daily link opens the sky that it always has" {
  tab = open_tab("/?sky=2027-01-10")
  expect tab.texts(css(".caption")) == ["2027-01-10"] and tab.is_visible("Par 4")
  expect sky_says(tab, "4 lanes. You're in lane 2 at 6 o'clock.")
  expect sky_says(
    tab,
    "Amber is in lane 2 at 4 o'clock. Beryl is in lane 3 at 9 o'clock. Cobalt is in lane 1 at 2 o'clock.",
  )
}

test "a level's link opens the sky that it always has, with the same solution" {
  tab = open_tab("/?sky=15")
  expect sky_of(tab)
    == "4 lanes. You're in lane 3 at 2 o'clock. A plain moon is in lane 1 at 11 o'clock. "
      + "Beryl is in lane 2 at 4 o'clock. Amber is in lane 2 at 7 o'clock. "
      + "A plain moon is in lane 3 at 9 o'clock. A plain moon is in lane 4 at 1 o'clock."
  expect tab.is_visible("Get Amber, Beryl and yourself onto one spoke.")
  make_moves(tab, ["Outward", "Inward", "Inward", "Stay"])
  wait_out_turn()
  expect tab.is_visible(role(:img, "3 of 3 stars"))
}

test "the arrow keys aim, advance and undo" {
  tab = open_tab("/?sky=2")
  for key in ["up", "up", "down", "down"] { tab.press(key) }
  expect tab.attribute("Inward", "aria-pressed") == "true"
  tab.press("right")
  expect sky_says(tab, "You're in lane 2 at 1 o'clock")
  tab.press("up")
  tab.press("space")
  expect sky_says(tab, "You're in lane 3 at 11 o'clock")
  tab.press("left")
  expect turns_left(tab) == "4 turns left"
  tab.press("r")
  tab.press("h")
  expect turns_left(tab) == "5 turns left" and tab.is_visible("Try Inward: Beryl drops.")
}

test "a key that's held down makes one move" {
  tab = open_tab("/?sky=2")
  tab.key_down("right")
  tab.key_repeat("right")
  tab.key_up("right")
  expect turns_left(tab) == "4 turns left"
}

test "keys don't reach the game through a dialog" {
  tab = open_tab("/")
  (key, name) = each(("?", "How to play"), ("l", "Levels"))
  tab.press(key)
  expect tab.is_visible(role(:dialog, name))
  tab.press("right")
  tab.press("escape")
  expect not tab.is_visible(role(:dialog)) and turns_left(tab) == "4 turns left"
}

test "How to play says what a hint costs" {
  tab = open_tab("/")
  tab.click("How to play")
  expect tab.has_text(role(:dialog), "A hint costs the third star")
}

test "the sound stays off once it's been turned off" {
  tab = open_tab("/")
  tab.click("Turn sound off")
  tab.reload()
  tab.click("Turn sound on")
  expect tab.is_visible("Turn sound off")
}

test "the goal names every marked moon" {
  expect open_tab("/?sky=1").is_visible("Get Amber and Beryl onto one spoke.")
  expect open_tab("/?sky=16").is_visible("Get Amber, Beryl, Cobalt and yourself onto one spoke.")
}

test "Enter makes one move when it's held on Advance" {
  tab = open_tab("/?sky=2")
  tab.focus("Advance")
  tab.key_down("enter")
  tab.key_repeat("enter")
  tab.key_up("enter")
  expect turns_left(tab) == "4 turns left"
}

fn shows_dial_and_advance(tab: BrowserTab, screen: Screen) -> Bool {
  is_in_sight(tab, screen, css(".board")) and is_in_sight(tab, screen, "Advance")
}

test "the largest puzzles fit on a phone, either way up, and on a small laptop" {
  set_time_limit(120s)
  tab = open_tab("/?sky={each("24", largest_code)}")
  screen = each(
    Screen { width: 360, height: 740 },
    Screen { width: 667, height: 375 },
    Screen { width: 820, height: 1180 },
    Screen { width: 1366, height: 640 },
  )
  resize_to(tab, screen)
  wait(100ms)
  board = tab.bounding_box(css(".board"))
  expect not tab.overflows_horizontally(css("html, .almanac, .turns, .moves button"))
  expect not board.overlaps(tab.bounding_box("Advance")) and board.width >= 280.0
  expect shows_dial_and_advance(tab, screen)
}

test "the dial and Advance are both in sight on a 640 by 360 phone" {
  (tab, phone) = (open_tab("/"), small_phone.sideways())
  resize_to(tab, phone)
  wait(100ms)
  expect shows_dial_and_advance(tab, phone)
}

// The heading's height depends on the puzzle's goal and advice.
test "every puzzle's dial and Advance are in sight together on common phones" {
  set_time_limit(240s)
  tab = open_blank_tab()
  var cut_off = List<Text>()
  longest_goal = drafted(levels.level(24).chart).code()
  for code in List.filled_by(24, i => "{i + 1}")
      + ["2027-01-10", "r8", largest_code, longest_goal] {
    tab.visit("/?sky={code}")
    for phone in common_phones {
      resize_to(tab, phone)
      fits = shows_dial_and_advance(tab, phone)
        and tab.bounding_box(css(".board")).width >= 256.0
        and not tab.overflows_horizontally(css("html"))
      if not fits { cut_off.push("{code} at {phone.width} by {phone.height}") }
    }
  }

  expect cut_off == []
}

test "nothing breaks under random use" {
  set_time_limit(120s)
  tab = open_tab("/?sky=12")
  tab.set_frame_rate(10)
  tab.run_random_steps(80)
}

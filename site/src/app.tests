import test_tabs { BrowserTab, css, open_blank_tab, open_tab, role, wait }
import ./helpers {
  Screen, common_phones, drafted, is_in_sight, largest_code, make_moves, resize_to, sky_of,
  sky_says, small_phone, title_of, turns_left, wait_out_turn,
}
import ./levels

with test_tabs

test "the page opens on the first level, and describes its sky" {
  tab = open_tab("/")
  expect title_of(tab) == "First Contact"
  expect sky_of(tab)
    == "4 lanes. You're in lane 3 at 3 o'clock. A plain moon is in lane 1 at 5 o'clock. "
      + "A plain moon is in lane 2 at 7 o'clock. Beryl is in lane 3 at 11 o'clock. "
      + "Amber is in lane 4 at 2 o'clock."
}

// choice.tests pins this sky too, but the browser runs the generator as JavaScript.
test "a daily link opens the sky that it always has" {
  tab = open_tab("/?sky=2027-01-10")
  expect tab.texts(css(".caption")) == ["2027-01-10"] and tab.is_visible("Par 4")
  expect sky_says(tab, "4 lanes. You're in lane 2 at 6 o'clock.")
  expect sky_says(
    tab,
    "Amber is in lane 2 at 4 o'clock. Beryl is in lane 3 at 9 o'clock. Cobalt is in lane 1 at 2 o'clock.",
  )
}

test "a level's link opens the sky that it always has, with the same solution" {
  tab = open_tab("/?sky=15")
  expect sky_of(tab)
    == "4 lanes. You're in lane 3 at 2 o'clock. A plain moon is in lane 1 at 11 o'clock. "
      + "Beryl is in lane 2 at 4 o'clock. Amber is in lane 2 at 7 o'clock. "
      + "A plain moon is in lane 3 at 9 o'clock. A plain moon is in lane 4 at 1 o'clock."
  expect tab.is_visible("Get Amber, Beryl and yourself onto one spoke.")
  make_moves(tab, ["Outward", "Inward", "Inward", "Stay"])
  wait_out_turn()
  expect tab.is_visible(role(:img, "3 of 3 stars"))
}

test "the arrow keys aim, advance and undo" {
  tab = open_tab("/?sky=2")
  for key in ["up", "up", "down", "down"] { tab.press(key) }
  expect tab.attribute("Inward", "aria-pressed") == "true"
  tab.press("right")
  expect sky_says(tab, "You're in lane 2 at 1 o'clock")
  tab.press("up")
  tab.press("space")
  expect sky_says(tab, "You're in lane 3 at 11 o'clock")
  tab.press("left")
  expect turns_left(tab) == "4 turns left"
  tab.press("r")
  tab.press("h")
  expect turns_left(tab) == "5 turns left" and tab.is_visible("Try Inward: Beryl drops.")
}

test "a key that's held down makes one move" {
  tab = open_tab("/?sky=2")
  tab.key_down("right")
  tab.key_repeat("right")
  tab.key_up("right")
  expect turns_left(tab) == "4 turns left"
}

test "keys don't reach the game through a dialog" {
  tab = open_tab("/")
  (key, name) = each(("?", "How to play"), ("l", "Levels"))
  tab.press(key)
  expect tab.is_visible(role(:dialog, name))
  tab.press("right")
  tab.press("escape")
  expect not tab.is_visible(role(:dialog)) and turns_left(tab) == "4 turns left"
}

test "How to play says what a hint costs" {
  tab = open_tab("/")
  tab.click("How to play")
  expect tab.has_text(role(:dialog), "A hint costs the third star")
}

test "the sound stays off once it's been turned off" {
  tab = open_tab("/")
  tab.click("Turn sound off")
  tab.reload()
  tab.click("Turn sound on")
  expect tab.is_visible("Turn sound off")
}

test "the goal names every marked moon" {
  expect open_tab("/?sky=1").is_visible("Get Amber and Beryl onto one spoke.")
  expect open_tab("/?sky=16").is_visible("Get Amber, Beryl, Cobalt and yourself onto one spoke.")
}

test "Enter makes one move when it's held on Advance" {
  tab = open_tab("/?sky=2")
  tab.focus("Advance")
  tab.key_down("enter")
  tab.key_repeat("enter")
  tab.key_up("enter")
  expect turns_left(tab) == "4 turns left"
}

fn shows_dial_and_advance(tab: BrowserTab, screen: Screen) -> Bool {
  is_in_sight(tab, screen, css(".board")) and is_in_sight(tab, screen, "Advance")
}

test "the largest puzzles fit on a phone, either way up, and on a small laptop" {
  set_time_limit(120s)
  tab = open_tab("/?sky={each("24", largest_code)}")
  screen = each(
    Screen { width: 360, height: 740 },
    Screen { width: 667, height: 375 },
    Screen { width: 820, height: 1180 },
    Screen { width: 1366, height: 640 },
  )
  resize_to(tab, screen)
  wait(100ms)
  board = tab.bounding_box(css(".board"))
  expect not tab.overflows_horizontally(css("html, .almanac, .turns, .moves button"))
  expect not board.overlaps(tab.bounding_box("Advance")) and board.width >= 280.0
  expect shows_dial_and_advance(tab, screen)
}

test "the dial and Advance are both in sight on a 640 by 360 phone" {
  (tab, phone) = (open_tab("/"), small_phone.sideways())
  resize_to(tab, phone)
  wait(100ms)
  expect shows_dial_and_advance(tab, phone)
}

// The heading's height depends on the puzzle's goal and advice.
test "every puzzle's dial and Advance are in sight together on common phones" {
  set_time_limit(240s)
  tab = open_blank_tab()
  var cut_off = List<Text>()
  longest_goal = drafted(levels.level(24).chart).code()
  for code in List.filled_by(24, i => "{i + 1}")
      + ["2027-01-10", "r8", largest_code, longest_goal] {
    tab.visit("/?sky={code}")
    for phone in common_phones {
      resize_to(tab, phone)
      fits = shows_dial_and_advance(tab, phone)
        and tab.bounding_box(css(".board")).width >= 256.0
        and not tab.overflows_horizontally(css("html"))
      if not fits { cut_off.push("{code} at {phone.width} by {phone.height}") }
    }
  }

  expect cut_off == []
}

test "nothing breaks under random use" {
  set_time_limit(120s)
  tab = open_tab("/?sky=12")
  tab.set_frame_rate(10)
  tab.run_random_steps(80)
}

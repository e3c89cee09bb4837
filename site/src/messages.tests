import test_tabs { BrowserTab, css, open_blank_tab, wait }
import ./helpers { make_moves, turns_left }

with test_tabs

const copied = "Your result and a link were copied."
const bad_link = "That link isn't a sky"

// The smallest phone, either way up.
fn open_on_phone(address: Str) -> BrowserTab {
  tab = open_blank_tab()
  tab.add_touch_screen()
  (width, height) = each((360, 640), (640, 360))
  tab.resize(width, height)
  tab.visit(address)
  tab
}

// A test's finger scrolls a button clear of what covers it, so this checks first that nothing does.
fn tap_clear_of(tab: BrowserTab, words: Str, button: Str) {
  expect not tab.bounding_box(css(".toast", showing: words)).overlaps(tab.bounding_box(button))
  tab.tap(button)
}

test "on a phone, Next level can be tapped while Share's message shows" {
  tab = open_on_phone("/?sky=1")
  tab.set_reduced_motion(true)
  make_moves(tab, ["Stay", "Stay"])
  tab.tap("Share")
  wait(600ms)
  tap_clear_of(tab, copied, "Next level")
  expect tab.texts(css("h2")) == ["Changing Lanes"]
}

test "on a phone, Advance can be tapped while a bad link's message shows" {
  tab = open_on_phone("/?sky=99")
  tap_clear_of(tab, bad_link, "Advance")
  expect tab.texts(css("h2")) == ["First Contact"] and turns_left(tab) == "3 turns left"
}

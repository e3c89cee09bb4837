import test_tabs { BoundingBox, BrowserTab, css, wait }
import ./copier { Copier }
import ./helpers {
  RefusingClipboard, Screen, edit_this_sky, follow_hints, is_in_sight, largest_code, make_moves,
  open_on, small_phone, title_of, turns_left,
}

with test_tabs

const copied = "Your result and a link were copied."
const bad_link = "That link isn't a sky"
const uncopied = "This browser wouldn't copy it. The link is"
const unsaved = "Your changes couldn't be saved on this device."

// The smallest phone, either way up.
fn open_on_phone(address: Str) -> (BrowserTab, Screen) {
  phone = each(small_phone, small_phone.sideways())
  (open_on(phone, address, has_touch: true, has_reduced_motion: true), phone)
}

// A test's finger scrolls a button clear of what covers it, so this checks first that nothing does.
fn tap_clear_of(tab: BrowserTab, words: Str, button: Str) {
  expect not tab.bounding_box(css(".toast", showing: words)).overlaps(tab.bounding_box(button))
  tab.tap(button)
}

test "on a phone, Next level can be tapped while Share's message shows" {
  (tab, _) = open_on_phone("/?sky=1")
  make_moves(tab, ["Stay", "Stay"])
  tab.tap("Share")
  wait(600ms)
  tap_clear_of(tab, copied, "Next level")
  expect title_of(tab) == "Changing Lanes"
}

test "on a phone, Advance can be tapped while a bad link's message shows" {
  (tab, _) = open_on_phone("/?sky=99")
  tap_clear_of(tab, bad_link, "Advance")
  expect title_of(tab) == "First Contact" and turns_left(tab) == "3 turns left"
}

const message = ":is(.toast, [role=alert], .uncopied)"

fn boxes_of(tab: BrowserTab, target: Str) -> List<BoundingBox> {
  if tab.is_visible(target) { tab.bounding_boxes(target) } else { [] }
}

fn holds(outer: BoundingBox, inner: BoundingBox) -> Bool {
  outer.x <= inner.x
    and outer.y <= inner.y
    and inner.x + inner.width <= outer.x + outer.width
    and inner.y + inner.height <= outer.y + outer.height
}

// The dial counts as a button. Only a dialog's own can be pressed while it's open, and only a
// popover can lie over those.
fn expect_no_button_covered(tab: BrowserTab) {
  (messages, buttons) = if tab.is_visible(css("dialog")) {
    (":popover-open {message}", "dialog button")
  } else {
    (message, ":is(button, input, .board)")
  }

  covers = boxes_of(tab, css(messages))
  for button in tab.bounding_boxes(css("{buttons}:not({message} *)")) {
    expect covers.filter(cover => cover.overlaps(button)) == []
  }
}

// The message is all in sight and announced, and covers no button however the page is scrolled.
fn expect_shown_well(tab: BrowserTab, phone: Screen, words: Str) {
  wait(300ms)
  window = BoundingBox { ..tab.bounding_box(css("html")), y: 0.0, height: F64(phone.height) }
  boxes = tab.bounding_boxes(css(message, showing: words))
  expect boxes.all(box => holds(window, box))
  expect boxes_of(tab, css("{message} span")).all(part => boxes.any(box => holds(box, part)))
  expect tab.is_visible(css(":is([aria-live], [role=alert], :focus)", showing: words))
  for distance in [0.0, 100.0, 1000.0, -1000.0] {
    tab.scroll_by(css("html"), 0.0, distance)
    expect_no_button_covered(tab)
  }
}

// A message can outlast the screen that it was shown on.
fn expect_none_covered_on_other_screens(tab: BrowserTab) {
  for key in ["r", "l"] {
    tab.press(key)
    expect_no_button_covered(tab)
  }

  tab.click("Make a sky")
  expect_no_button_covered(tab)
}

test "a bad link's message shows well, over a game that's under way or out of turns" {
  set_time_limit(120s)
  (tab, phone) = open_on_phone("/?sky=1")
  if each(true, false) { make_moves(tab, ["Outward", "Stay", "Stay", "Stay"]) }
  tab.visit("/?sky=99")
  expect_shown_well(tab, phone, bad_link)
  expect_none_covered_on_other_screens(tab)
}

// The page is scrolled as far as it can be with Share in sight, or else not at all.
fn share_twice(tab: BrowserTab) {
  follow_hints(tab)
  tab.scroll_by(css("html"), 0.0, -1000.0)
  if each(true, false) { tab.scroll_by(css("html"), 0.0, tab.bounding_box("Share").y) }
  for _ in 0..2 { tab.tap("Share") }
}

test "Share's message shows well" {
  set_time_limit(120s)
  (tab, phone) = open_on_phone("/?sky=1")
  share_twice(tab)
  expect_shown_well(tab, phone, copied)
  expect_none_covered_on_other_screens(tab)
}

test "the longest link shows well, when Share can't copy it" with Copier = RefusingClipboard {} {
  set_time_limit(120s)
  (tab, phone) = open_on_phone("/?sky={largest_code}")
  share_twice(tab)
  expect_shown_well(tab, phone, uncopied)
  expect_none_covered_on_other_screens(tab)
}

test "the message that a star or a switch couldn't be saved shows well" {
  set_time_limit(120s)
  (tab, phone) = open_on_phone("/?sky=1")
  tab.set_storage_full(true)
  if each(true, false) {
    tab.scroll_by(css("html"), 0.0, 100.0)
    make_moves(tab, ["Stay", "Stay"])
  } else {
    tab.click("Turn sound off")
  }

  expect_shown_well(tab, phone, unsaved)
  expect_none_covered_on_other_screens(tab)
}

test "the message about full storage can be dismissed, on a phone and in a large window" {
  tab = open_on(each(small_phone, Screen { width: 1280, height: 800 }), "/?sky=1")
  tab.set_storage_full(true)
  tab.click("Turn sound off")
  expect tab.has_text(css(message), unsaved)
  tab.click("Dismiss")
  expect not tab.is_visible(css(message)) and tab.bounding_box(css("h1")).width > 100.0
}

test "the workshop's messages show well, and leave the page unscrolled and its buttons in sight"
    with Copier = RefusingClipboard {} {
  set_time_limit(120s)
  (tab, phone) = open_on_phone("/?sky={largest_code}")
  edit_this_sky(tab)
  (control, words) = each(("Save", "Saved to"), ("Lane 5", "can't be"), ("Copy link", uncopied))
  tab.click(control)
  expect tab.bounding_box(css(".masthead")).y == 0.0 and is_in_sight(tab, phone, css(".offers"))
  expect_shown_well(tab, phone, words)
}

test "an earlier message doesn't hold back a later one" {
  (tab, _) = open_on_phone("/?sky=99")
  make_moves(tab, ["Stay", "Stay"])
  expect tab.is_visible(bad_link)
  tab.tap("Share")
  expect tab.is_visible(copied)
}

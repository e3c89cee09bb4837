import random
import test_tabs { BrowserTab, TestColor, css, open_tab, wait }
import ./helpers { make_moves, sky_says, spot, turns_left, wait_out_turn }

with test_tabs

type Hue = red | amber | green | gray | dark

// This looks a little off the middle of the slot, to miss its socket or a moon's letter.
fn hue_at(tab: BrowserTab, lane: F64, hour: F64, lanes: Int = 4) -> Hue {
  (x, y) = spot(tab, lane, hour, lanes: lanes)
  color = tab.color_at(css(".board"), x - 11.0, y - 6.0)
  if max(color.r, color.g) < 130 { return :dark }
  if color.g > color.r + 40 { return :green }
  if color.r < color.b + 30 { return :gray }
  if color.r > color.g + 70 { :red } else { :amber }
}

test "each moon is drawn in its slot, before a turn and after it" {
  tab = open_tab("/?sky=2")
  wait(100ms)
  expect hue_at(tab, 3.0, 4.0) == :red and hue_at(tab, 3.0, 8.0) == :amber
  expect hue_at(tab, 2.0, 3.0) == :green and hue_at(tab, 1.0, 9.0) == :gray

  make_moves(tab, ["Inward"])
  wait(100ms)
  expect hue_at(tab, 3.0, 8.0) == :amber and hue_at(tab, 3.0, 10.0) == :dark
  wait_out_turn()
  expect hue_at(tab, 2.0, 1.0) == :red and hue_at(tab, 3.0, 10.0) == :amber
  expect hue_at(tab, 1.0, 6.0) == :green and hue_at(tab, 1.0, 1.0) == :gray
  expect hue_at(tab, 3.0, 8.0) == :dark and hue_at(tab, 2.0, 3.0) == :dark
}

test "Undo runs the last turn backward" {
  tab = open_tab("/?sky=2")
  make_moves(tab, ["Inward", "Stay"])
  wait_out_turn()
  tab.click("Undo")
  wait(40ms)
  expect hue_at(tab, 3.0, 12.0) == :amber and hue_at(tab, 3.0, 10.0) == :dark
  wait(360ms)
  expect hue_at(tab, 3.0, 10.0) == :amber and hue_at(tab, 1.0, 6.0) == :green
}

test "a restart in the middle of a turn shows the start at once" {
  tab = open_tab("/?sky=2")
  make_moves(tab, ["Inward"])
  wait(700ms)
  tab.click("Restart")
  wait(100ms)
  expect hue_at(tab, 3.0, 4.0) == :red and hue_at(tab, 2.0, 3.0) == :green
}

fn point_at(tab: BrowserTab, lane: F64, hour: F64, lanes: Int = 4) {
  (x, y) = spot(tab, lane, hour, lanes: lanes)
  tab.point_at(css(".board"), x, y)
}

fn click_at(tab: BrowserTab, lane: F64, hour: F64, lanes: Int = 4) {
  point_at(tab, lane, hour, lanes: lanes)
  tab.pointer_down()
  tab.pointer_up()
}

fn touch(tab: BrowserTab, lane: F64, hour: F64) {
  (x, y) = spot(tab, lane, hour)
  tab.finger_down(css(".board"), x, y)
}

fn tap_at(tab: BrowserTab, lane: F64, hour: F64) {
  touch(tab, lane, hour)
  tab.finger_up()
}

// The mark of an encounter is the only thing on a lane that's nearly white.
fn has_star(tab: BrowserTab, lane: F64, hour: F64) -> Bool {
  wait(50ms)
  (x, y) = spot(tab, lane, hour)
  color = tab.color_at(css(".board"), x, y)
  color.r > 240 and color.g > 220
}

test "hovering over a lane previews its move, until the mouse leaves" {
  tab = open_tab("/?sky=2")
  point_at(tab, 2.0, 10.0)
  expect tab.texts(css(".outcome")) == ["Inward: Beryl drops."] and has_star(tab, 2.0, 3.5)
  tab.hover("Advance")
  expect tab.texts(css(".outcome")) == ["Stay: you meet no moons."] and not has_star(tab, 2.0, 3.5)
  expect turns_left(tab) == "5 turns left"
}

test "the preview rings the slot where a knocked moon will land" {
  tab = open_tab("/?sky=2")
  tab.click("Inward")
  wait(50ms)
  (x, y) = spot(tab, 1.0, 6.0)
  inside = tab.color_at(css(".board"), x - 7.0, y)
  expect inside.g > 55 and inside.g > inside.r + 25
}

test "a click moves to a lane within reach, and does nothing elsewhere" {
  tab = open_tab("/?sky=2")
  click_at(tab, 1.0, 2.0)
  click_at(tab, 0.0, 2.0)
  click_at(tab, 4.8, 2.0)
  expect turns_left(tab) == "5 turns left"
  click_at(tab, 2.0, 10.0)
  expect sky_says(tab, "You're in lane 2 at 1 o'clock")
  click_at(tab, 4.0, 10.0)
  expect turns_left(tab) == "4 turns left"
}

test "a finger's first tap on a lane previews it, and its second moves" {
  tab = open_tab("/?sky=2")
  touch(tab, 2.0, 10.0)
  tab.finger_up()
  expect turns_left(tab) == "5 turns left" and has_star(tab, 2.0, 3.5)
  touch(tab, 2.0, 10.0)
  tab.cancel_touch()
  expect turns_left(tab) == "5 turns left"
  touch(tab, 2.0, 10.0)
  tab.finger_up()
  expect sky_says(tab, "You're in lane 2 at 1 o'clock")
}

test "a finger's first tap on its own lane doesn't spend a turn either" {
  tab = open_tab("/?sky=2")
  tap_at(tab, 3.0, 12.0)
  expect turns_left(tab) == "5 turns left"
  tap_at(tab, 3.0, 12.0)
  expect turns_left(tab) == "4 turns left"
}

// Level 2 starts in lane 3 of 4. Opening a tab is slow, so this is one long session.
test "a finger plays a lane only by tapping it twice, whatever came before" {
  set_time_limit(120s)
  tab = open_tab("/?sky=2")
  tab.set_frame_rate(4)
  var rng = random.new(1), lanes: List<Int> = [3], looked_at: Int? = none
  for _ in 0..60 {
    tapped = 1 + rng.below(4)
    tap_at(tab, F64(tapped), 12.0)
    if looked_at == tapped {
      lanes.push(tapped)
      looked_at = none
    } else if tapped > 1 and (tapped - lanes[lanes.size - 1]).abs() <= 1 {
      looked_at = tapped
    }

    expect turns_left(tab) == "{6 - lanes.size} turns left"
    expect sky_says(tab, "You're in lane {lanes[lanes.size - 1]} ")

    // No game of this level ends within two turns, so undoing the second keeps it going.
    if lanes.size == 3 {
      tab.click("Undo")
      _ = lanes.pop()
    }
  }
}

test "the sun comes round to the spoke of the eclipse, and goes if that's undone" {
  tab = open_tab("/")
  tab.set_frame_rate(10)
  make_moves(tab, ["Stay", "Stay"])
  wait(3s)
  (x, y) = spot(tab, 4.8, 4.0)
  expect tab.color_at(css(".board"), x, y + 17.0).b > 220
  tab.click("Undo")
  wait(1s)
  expect tab.color_at(css(".board"), x, y + 17.0).b < 120
}

fn color_at(tab: BrowserTab, lane: F64, hour: F64) -> TestColor {
  (x, y) = spot(tab, lane, hour)
  tab.color_at(css(".board"), x, y)
}

test "each marked moon's hand points to its hour on the rim" {
  tab = open_tab("/?sky=2")
  wait(100ms)
  expect color_at(tab, 4.45, 8.0) == TestColor { r: 255, g: 196, b: 77, a: 255 }
  expect color_at(tab, 4.45, 3.0) == TestColor { r: 88, g: 224, b: 176, a: 255 }
  expect color_at(tab, 4.45, 4.0).r < 130
}

test "the rogue's path is previewed in the lane that's aimed at" {
  tab = open_tab("/?sky=2")
  tab.click("Outward")
  wait(50ms)
  expect color_at(tab, 4.0, 3.5).r > 200 and color_at(tab, 3.0, 3.0).r < 130
}

// A test can't read a numeral, but it can tell which are two digits wide.
test "the rim has 10, 11 and 12 where a clock does" {
  tab = open_tab("/?sky=2")
  wait(100ms)
  var wide = List<Int>()
  for hour in [1, 9, 10, 11, 12] {
    (x, y) = spot(tab, 4.806, F64(hour))
    column = List.filled_by(17, i => tab.color_at(css(".board"), x + 8.0, y + F64(i - 8)))
    if column.any(color => color.r > 110) { wide.push(hour) }
  }

  expect wide == [10, 11, 12]
}

// Counts the brass marks just outside a lane's track, between 11 and 12 o'clock.
fn count_arrows(tab: BrowserTab, lane: F64) -> Int {
  var count = 0, was_lit = false
  for step in 0..50 {
    is_lit = color_at(tab, lane + 0.04, 11.3 + 0.008 * F64(step)).r > 55
    if is_lit and not was_lit { count += 1 }
    was_lit = is_lit
  }

  count
}

test "a lane has an arrow for each spoke of its speed" {
  tab = open_tab("/?sky=2")
  wait(100ms)
  expect count_arrows(tab, 4.0) == 1 and count_arrows(tab, 2.0) == 3
}

test "a dial of five lanes is drawn and clicked by its own, narrower lanes" {
  tab = open_tab("/?sky=17")
  wait(100ms)
  expect hue_at(tab, 5.0, 10.0, lanes: 5) == :red and hue_at(tab, 4.0, 6.0, lanes: 5) == :amber
  expect hue_at(tab, 2.0, 4.0, lanes: 5) == :green and hue_at(tab, 3.0, 1.0, lanes: 5) == :gray
  click_at(tab, 3.7, 2.0, lanes: 5)
  expect sky_says(tab, "You're in lane 4 at 8 o'clock")
  click_at(tab, 4.7, 2.0, lanes: 5)
  expect sky_says(tab, "You're in lane 5 at 7 o'clock")
}

test "a marked rogue has a hand too" {
  tab = open_tab("/?sky=13")
  wait(100ms)
  expect color_at(tab, 4.45, 11.0) == TestColor { r: 255, g: 84, b: 74, a: 255 }
}

test "a mouse that rests on a lane doesn't overrule the keys, or aim the next turn" {
  tab = open_tab("/?sky=2")
  point_at(tab, 4.0, 10.0)
  tab.press("down")
  expect tab.attribute("Stay", "aria-pressed") == "true"
  point_at(tab, 2.0, 10.0)
  tab.press("right")
  expect sky_says(tab, "You're in lane 2 at 1 o'clock")
  expect tab.attribute("Stay", "aria-pressed") == "true"
}

test "no move is previewed once the turns have run out" {
  tab = open_tab("/?sky=2")
  tab.set_reduced_motion(true)
  make_moves(tab, ["Stay", "Stay", "Stay", "Stay"])
  wait(100ms)
  expect sky_says(tab, "You're in lane 3 at 8 o'clock") and color_at(tab, 3.0, 7.5).r > 200
  make_moves(tab, ["Stay"])
  wait(100ms)
  expect sky_says(tab, "You're in lane 3 at 6 o'clock") and color_at(tab, 3.0, 5.5).r < 130
}

test "the dial is redrawn sharply when the window moves to a finer screen" {
  tab = open_tab("/")
  wait(100ms)
  expect tab.attribute(css(".board"), "width") == "712"
  tab.resize(1280, 800, pixel_ratio: 2.0)
  wait(100ms)
  expect tab.attribute(css(".board"), "width") == "1424"
}

test "the canvas has one pixel for each of the screen's, after any change of size or screen" {
  tab = open_tab("/")
  for (height, ratio) in [(800, 1.5), (800, 3.0), (600, 3.0), (600, 1.0), (700, 2.0), (700, 1.25)] {
    tab.resize(1280, height, pixel_ratio: ratio)
    wait(100ms)
    width = tab.bounding_box(css(".board")).width
    expect tab.attribute(css(".board"), "width") == "{(width * ratio).round()}"
  }
}

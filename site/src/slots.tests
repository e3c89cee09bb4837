import test_tabs { css, open_tab, wait }
import ./helpers { make_a_sky, open_on, put, sky_of, sky_says, slot_button, small_phone, spot }

with test_tabs

test "a sky can be made with the keyboard alone" {
  tab = open_tab("/")
  tab.press("l")
  tab.press_in("Make a sky", "enter")
  for key in ["tab", "tab"] { tab.press(key) }
  expect tab.is_focused("Me, lane 3 at 12 o'clock")

  // The arrows go round past 12, and stop at the outer and inner lanes.
  for key in ["left", "up", "up", "enter"] { tab.press(key) }
  for key in ["tab", "right", "shift+tab"] { tab.press(key) }
  for key in ["right", "right", "down", "down", "down", "down", "space"] { tab.press(key) }
  for key in ["tab", "tab", "space"] { tab.press(key) }
  expect sky_of(tab)
    == "4 lanes. You're in lane 3 at 12 o'clock. Beryl is in lane 1 at 1 o'clock. "
      + "Amber is in lane 4 at 11 o'clock."
  expect tab.is_checked("Mark me")
}

test "Tab still reaches the dial once the lane that it was in has gone" {
  tab = open_tab("/")
  make_a_sky(tab)
  tab.click("Lane 5")
  tab.focus(slot_button(5, 4))
  tab.click("Lane 5")
  tab.press_in("Close the workshop", "tab")
  expect tab.is_focused(slot_button(4, 4))
}

test "a finger places a piece in the nearest slot, on a phone" {
  set_time_limit(120s)
  tab = open_on(small_phone, "/", has_touch: true)
  make_a_sky(tab)
  tab.tap("Lane 5")
  tab.tap("Dahlia")
  for lane in 1..=5 {
    // The finger lands off the slot's middle by these parts of an hour and of a lane.
    for (hour, aside, outward) in [
      (1, 0.35, 0.3), (6, -0.35, -0.3), (8, 0.0, 0.0), (11, 0.35, -0.3),
    ] {
      (x, y) = spot(tab, F64(lane) + outward, F64(hour) + aside, lanes: 5)
      tab.finger_down(css(".dial"), x, y)
      tab.finger_up()
      expect sky_says(tab, "Dahlia is in lane {lane} at {hour} o'clock")
    }
  }
}

test "a moon is painted under its slot's button, until it's erased" {
  tab = open_tab("/")
  make_a_sky(tab)
  (board, slot) = (tab.bounding_box(css(".board")), tab.bounding_box(slot_button(2, 4)))
  (x, y) = (slot.x + slot.width / 2.0 - board.x - 11.0, slot.y + slot.height / 2.0 - board.y - 6.0)
  put(tab, "Beryl", 2, 4)
  wait(50ms)
  color = tab.color_at(css(".board"), x, y)
  expect color.g > 200 and color.g > color.r + 40
  put(tab, "Eraser", 2, 4)
  wait(50ms)
  expect tab.color_at(css(".board"), x, y).g < 130
}

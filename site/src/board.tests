import test_tabs { BrowserTab, css, open_tab, wait }
import ./helpers { make_moves }

with test_tabs

// Where a slot of a four-lane dial is on the canvas, with lanes and hours as a player counts them.
fn spot(tab: BrowserTab, lane: F64, hour: F64) -> (F64, F64) {
  width = tab.bounding_box(css(".board")).width
  radius = (41.5 + 85.0 * lane) / 1000.0 * width
  angle = (hour * 30.0).to_radians()
  (width / 2.0 + radius * angle.sin(), width / 2.0 - radius * angle.cos())
}

type Hue = red | amber | green | gray | dark

// This looks a little off the middle of the slot, to miss its socket or a moon's letter.
fn hue_at(tab: BrowserTab, lane: F64, hour: F64) -> Hue {
  (x, y) = spot(tab, lane, hour)
  color = tab.color_at(css(".board"), x - 11.0, y - 6.0)
  if max(color.r, color.g) < 130 { return :dark }
  if color.g > color.r + 40 { return :green }
  if color.r < color.b + 30 { return :gray }
  if color.r > color.g + 70 { :red } else { :amber }
}

test "each moon is drawn in its slot, before a turn and after it" {
  tab = open_tab("/?sky=2")
  wait(100ms)
  expect hue_at(tab, 3.0, 4.0) == :red and hue_at(tab, 3.0, 8.0) == :amber
  expect hue_at(tab, 2.0, 3.0) == :green and hue_at(tab, 1.0, 9.0) == :gray

  make_moves(tab, ["Inward"])
  wait(100ms)
  expect hue_at(tab, 3.0, 8.0) == :amber and hue_at(tab, 3.0, 10.0) == :dark
  wait(1400ms)
  expect hue_at(tab, 2.0, 1.0) == :red and hue_at(tab, 3.0, 10.0) == :amber
  expect hue_at(tab, 1.0, 6.0) == :green and hue_at(tab, 1.0, 1.0) == :gray
  expect hue_at(tab, 3.0, 8.0) == :dark and hue_at(tab, 2.0, 3.0) == :dark
}

test "a restart in the middle of a turn shows the start at once" {
  tab = open_tab("/?sky=2")
  make_moves(tab, ["Inward"])
  wait(700ms)
  tab.click("Restart")
  wait(100ms)
  expect hue_at(tab, 3.0, 4.0) == :red and hue_at(tab, 2.0, 3.0) == :green
}

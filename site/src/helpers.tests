import test_tabs { BrowserTab, css, open_blank_tab, wait }
import ./chart
import ./copier { Copier }
import ./draft { Draft }
import ./levels
import ./sky { LaneCount, Mark, Moon, Sky, Slot, Spoke }

// A sky as a chart, with a space between lanes. A moon hides the rogue if they share a slot.
pub fn charted(sky: Sky) -> Text {
  List
    .filled_by(sky.lanes, row => {
      List.filled_by(12, spoke => symbol(sky, Slot { lane: sky.lanes - 1 - row, spoke })).join("")
    })
    .join(" ")
}

fn symbol(sky: Sky, slot: Slot) -> Text {
  if sky.moons.first_where(moon => moon.slot == slot) is some(moon) {
    return "{moon.mark?.letter else 'o'}"
  }

  if sky.rogue != slot { "." } else if sky.is_rogue_marked { "*" } else { "<" }
}

// Plain values for a test to generate, from which `scattered` makes a sky.
pub data Scatter { lanes: LaneCount, rogue: Slot, is_rogue_marked: Bool, slots: List<Slot> }

// The first two moons are marked, so that eclipses aren't too rare to be tried.
pub fn scattered(scatter: Scatter) -> Sky {
  var moons = List<Moon>()
  for wanted in scatter.slots {
    slot = Slot { ..wanted, lane: wanted.lane % scatter.lanes }
    if moons.any(moon => moon.slot == slot) { continue }
    moons.push(Moon { slot, mark: if moons.size < 2 { Mark.all[moons.size] } else { none } })
  }

  rogue = Slot { ..scatter.rogue, lane: 1 + scatter.rogue.lane % (scatter.lanes - 1) }
  Sky.of(scatter.lanes, rogue, scatter.is_rogue_marked, moons) else panic("the sky is valid")
}

// A slot as a player counts it, such as lane 3 at 12 o'clock.
pub fn slot_of(lane: Int, hour: Int) -> Slot { Slot { lane: lane - 1, spoke: hour % 12 } }

pub fn drafted(text: Str) -> Draft { Draft.of(chart.sky(text)) else panic("{text} isn't a draft") }

// You're in lane 3 at 3, Amber is in lane 4 at 3 and Beryl is in lane 3 at 11. Its par is 3.
pub const made_code = "m4n000000000000000000000000000r0000000b000a00000000"

// Five lanes and all 16 moons, with a par of 8.
pub const largest_code = "m5nc000000000000000p0pp0a00rb0000p0p00p000000p0p00p00ppp000d000"

// The size of a browser's window, in CSS pixels.
pub data Screen { width: Int, height: Int }

pub fn Screen.sideways(self) -> Screen { Screen { width: @height, height: @width } }

// The smallest window that the page is meant to fit.
pub const small_phone = Screen { width: 360, height: 640 }

const larger_phone = Screen { width: 375, height: 667 }

pub const common_phones = [
  small_phone,
  small_phone.sideways(),
  larger_phone,
  larger_phone.sideways(),
]

// The window is set up before the page loads, as a touch screen has to be.
pub fn open_on(
  screen: Screen,
  address: Str,
  has_touch: Bool = false,
  has_reduced_motion: Bool = false,
) -> BrowserTab {
  tab = open_blank_tab()
  if has_touch { tab.add_touch_screen() }
  if has_reduced_motion { tab.set_reduced_motion(true) }
  resize_to(tab, screen)
  tab.visit(address)
  tab
}

pub fn resize_to(tab: BrowserTab, screen: Screen) { tab.resize(screen.width, screen.height) }

// Whether all of the target's height is in the window, as the page is now scrolled.
pub fn is_in_sight(tab: BrowserTab, screen: Screen, target: Str) -> Bool {
  box = tab.bounding_box(target)
  0.0 <= box.y and box.y + box.height <= F64(screen.height)
}

// The title of the puzzle that's open, or of the workshop.
pub fn title_of(tab: BrowserTab) -> Text {
  titles = tab.texts(css("h2"))
  expect titles.size == 1
  titles[0]
}

pub fn turns_left(tab: BrowserTab) -> Text { tab.texts(css(".turns-left")).join("") }

// Presses each of these move buttons, with Advance after it.
pub fn make_moves(tab: BrowserTab, labels: [Str]) {
  for label in labels {
    tab.click(label)
    tab.click("Advance")
  }
}

// Opens a level from the Levels dialog.
pub fn choose_level(tab: BrowserTab, number: Int) {
  tab.click("Levels")
  tab.click(css(".tile", showing: "{number}. {levels.level(number).title}"))
}

pub fn total(tab: BrowserTab) -> Text {
  tab.click("Levels")
  text = tab.texts(css(".total")).join("")
  tab.click("Close")
  text
}

pub fn follow_hints(tab: BrowserTab) {
  while tab.is_enabled("Hint") { make_moves(tab, ["Hint"]) }
}

pub fn shows_hint_used(tab: BrowserTab) -> Bool { tab.is_visible("Hint used") }

// The moons take a second and a quarter to show a turn, and an ending is held back until they have.
pub fn wait_out_turn() { wait(1400ms) }

pub fn stars_won(tab: BrowserTab) -> Int {
  wait_out_turn()
  tab.count(css(".ending .earned"))
}

// The tests' own measures of the dial, as shares of its width. They're apart from geometry.stet on
// purpose, so that a slip there shows.
const hub_radius = 0.084
const rim_radius = 0.424
const degrees_an_hour = 30.0

// Where a slot is on the canvas, with lanes and hours as a player counts them. A whole number is
// the middle of a lane, and the lanes share the room between the hub and the rim.
pub fn spot(tab: BrowserTab, lane: F64, hour: F64, lanes: Int = 4) -> (F64, F64) {
  width = tab.bounding_box(css(".board")).width
  lane_width = (rim_radius - hub_radius) / F64(lanes)
  radius = (hub_radius + (lane - 0.5) * lane_width) * width
  angle = (hour * degrees_an_hour).to_radians()
  (width / 2.0 + radius * angle.sin(), width / 2.0 - radius * angle.cos())
}

pub fn make_a_sky(tab: BrowserTab) {
  tab.click("Levels")
  tab.click("Make a sky")
}

pub fn edit_this_sky(tab: BrowserTab) {
  tab.click("Levels")
  tab.click("Edit this sky")
}

pub fn slot_button(lane: Int, hour: Int) -> Text { css("#slot-{lane - 1}-{hour % 12}") }

// Chooses a piece in the workshop, and then a slot.
pub fn put(tab: BrowserTab, piece: Str, lane: Int, hour: Int) {
  tab.click(piece)
  tab.click(slot_button(lane, hour))
}

pub fn verdict_of(tab: BrowserTab) -> Text { tab.texts(css(".verdict")).join("") }

// What the dial shows, in words.
pub fn sky_of(tab: BrowserTab) -> Text { tab.name_of(css(".board")) }

pub fn sky_says(tab: BrowserTab, words: Str) -> Bool { sky_of(tab).contains(words) }

pub data RefusingClipboard {}

pub RefusingClipboard is Copier {
  fn write(self, _text: Str) -> Copier.write { :refused }
}

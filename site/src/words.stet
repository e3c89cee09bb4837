// The game's state in sentences, for the page and for screen readers.
import ./geometry { hour }
import ./sky { Sky, Slot }

// People count lanes from 1, starting at the planet.
fn position(slot: Slot) -> Text { "lane {slot.lane + 1} at {hour(slot.spoke)} o'clock" }

pub fn describe(sky: Sky) -> Text {
  var text = "{sky.lanes} lanes. You're in {position(sky.rogue)}."
  for moon in sky.moons {
    text.add(" {moon.mark?.label else "A plain moon"} is in {position(moon.slot)}.")
  }

  text
}

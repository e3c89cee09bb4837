// Paints the whole picture, from back to front.
import browser
import ../geometry { Dial, place_of }
import ../sky { Sky }
import ./clockwork
import ./moons
import ./pen { Pen, color_of, rogue_red }

// `pixels` is the width of the canvas, which is square.
pub fn paint(pen: Pen, pixels: F64, sky: Sky) {
  pen.reset()
  pen.translate(pixels / 2.0, pixels / 2.0)
  pen.scale(pixels / geometry.size, pixels / geometry.size)
  pen.line_cap = :round
  pen.line_join = :round

  dial = Dial { lanes: sky.lanes }
  clockwork.draw(pen, sky, 0.0)
  for moon in sky.moons {
    if moon.mark is not none {
      moons.draw_hand(pen, F64(moon.slot.spoke), color_of(moon.mark))
    }
  }

  if sky.is_rogue_marked { moons.draw_hand(pen, F64(sky.rogue.spoke), rogue_red) }
  for moon in sky.moons { moons.draw_moon(pen, dial, place_of(moon.slot), moon.mark) }
  moons.draw_rogue(pen, dial, place_of(sky.rogue), sky.is_rogue_marked)
}

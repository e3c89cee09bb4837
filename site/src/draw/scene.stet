// Paints the whole picture, from back to front.
import browser
import ../game { Turn }
import ../geometry { Dial, Place, place_of }
import ../motion
import ../sky { Move, Sky, Spoke }
import ./clockwork
import ./eclipse
import ./moons
import ./pen { Pen, color_of, rogue_red }
import ./preview

// All that the canvas shows.
pub type Scene =
  | resting(sky: Sky, aim: Move?)
  | turning(turn: Turn, time: F64)
  | eclipsed(sky: Sky, spoke: Spoke, time: F64)

// `pixels` is the width of the canvas, which is square.
pub fn paint(pen: Pen, pixels: F64, scene: Scene) {
  pen.reset()
  pen.translate(pixels / 2.0, pixels / 2.0)
  pen.scale(pixels / geometry.size, pixels / geometry.size)
  pen.line_cap = :round
  pen.line_join = :round
  match scene {
    :resting(sky, aim) => {
      clockwork.draw(pen, sky, 0.0)
      if aim is some(move) { preview.draw(pen, Turn { before: sky, move }) }
      draw_resting(pen, sky, motion.rogue_at_rest(sky))
    }
    :turning(turn, time) => {
      clockwork.draw(pen, turn.before, motion.advance(time))
      draw_turning(pen, turn, time)
    }
    :eclipsed(sky, spoke, time) => {
      clockwork.draw(pen, sky, 0.0)
      draw_resting(pen, sky, motion.rogue_in_eclipse(sky, time))
      draw_eclipse(pen, sky, spoke, time)
    }
  }
}

fn draw_resting(pen: Pen, sky: Sky, rogue: Place) {
  places = sky.moons.map(moon => place_of(moon.slot))
  draw_hands(pen, sky, places, F64(sky.rogue.spoke))
  draw_moons(pen, sky, places, rogue)
}

fn draw_turning(pen: Pen, turn: Turn, time: F64) {
  sky = turn.before
  places = sky.moons.map(moon => motion.moon_place(turn, moon, time))
  draw_hands(pen, sky, places, motion.rogue_spoke(turn, time))
  draw_moons(pen, sky, places, motion.rogue_place(turn, time))
  for met in motion.encounters(turn) {
    age = motion.fraction(motion.advance(time), met.advance, min(met.advance + 0.5, 1.0))
    if 0.0 < age < 1.0 {
      moons.draw_sparks(pen, Dial { lanes: sky.lanes }.point(met.place), age)
    }
  }
}

// The marked moons are drawn a second time, so that they alone stay bright.
fn draw_eclipse(pen: Pen, sky: Sky, spoke: Spoke, time: F64) {
  dial = Dial { lanes: sky.lanes }
  marked = sky.moons.filter(moon => moon.mark is not none)
  var colors = marked.map(moon => color_of(moon.mark))
  eclipse.draw_beam(pen, spoke, time)
  for moon in marked { moons.draw_moon(pen, dial, place_of(moon.slot), moon.mark) }
  if sky.is_rogue_marked {
    moons.draw_rogue(pen, dial, motion.rogue_in_eclipse(sky, time), true)
    colors.push(rogue_red)
  }

  eclipse.draw_porthole(pen, spoke, colors, time)
}

fn draw_hands(pen: Pen, sky: Sky, places: [Place], rogue_spoke: F64) {
  for i, moon in sky.moons {
    if moon.mark is not none { moons.draw_hand(pen, places[i].spoke, color_of(moon.mark)) }
  }

  if sky.is_rogue_marked { moons.draw_hand(pen, rogue_spoke, rogue_red) }
}

fn draw_moons(pen: Pen, sky: Sky, places: [Place], rogue: Place) {
  dial = Dial { lanes: sky.lanes }
  moons.draw_rogue(pen, dial, rogue, sky.is_rogue_marked)
  for i, moon in sky.moons { moons.draw_moon(pen, dial, places[i], moon.mark) }
}

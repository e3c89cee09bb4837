// What the next turn will do: a path for each moon, and a ring where it will land.
import browser
import ../game { Turn }
import ../geometry { Dial, Place, Point, place_of, polar }
import ../motion
import ../sky { Moon, Sky }
import ./pen {
  Color, Pen, center, color_of, disc, glow, line, night, ring, rogue_red, sunlight, trace_points,
}

const path_steps = 60

pub fn draw(pen: Pen, turn: Turn) {
  sky = turn.before
  dial = Dial { lanes: sky.lanes }
  lane = dial.radius(F64(sky.rogue.lane + turn.move.shift))
  ring(pen, center, lane - 2.0, dial.lane_width() - 14.0, rogue_red.css(0.09))
  for moon in sky.moons { draw_moon_path(pen, turn, moon) }
  draw_path(pen, sky, times().map(time => motion.rogue_place(turn, time)), rogue_red, 1.0)
  for met in motion.encounters(turn) { draw_star(pen, dial.point(met.place)) }
}

fn times() -> List<F64> {
  List.filled_by(path_steps + 1, step => F64(step) / F64(path_steps))
}

// A moon that changes lane stands out, and a plain one that doesn't is barely there.
fn draw_moon_path(pen: Pen, turn: Turn, moon: Moon) {
  is_knocked = turn.before.fate(turn.move, moon) != :coasts
  strength = if is_knocked { 1.0 } else if moon.mark is none { 0.3 } else { 0.5 }
  places = times().map(time => motion.moon_place(turn, moon, time))
  draw_path(pen, turn.before, places, color_of(moon.mark), strength)
}

fn draw_path(pen: Pen, sky: Sky, places: [Place], color: Color, strength: F64) {
  dial = Dial { lanes: sky.lanes }
  line(pen, places.map(place => dial.point(place)), 1.5 + 3.5 * strength, color.css(0.9 * strength))

  // If there's a moon there now, the ring goes around it, so as not to be hidden.
  end = dial.point(places[places.size - 1])
  is_covered = (sky.moons.map(moon => moon.slot) + [sky.rogue]).any(slot => {
    dial.point(place_of(slot)).distance(end) < 1.0
  })

  radius = if is_covered { dial.moon_radius() + 12.0 } else { dial.moon_radius() * 0.62 }
  disc(pen, end, radius, night.toward(color, 0.25 * strength).css())
  pen.set_line_dash([5.0, 6.0])
  ring(pen, end, radius, 2.5, color.css(0.25 + 0.75 * strength))
  pen.set_line_dash([])
}

fn draw_star(pen: Pen, at: Point) {
  glow(pen, at, 34.0, sunlight, 0.6)
  trace_points(
    pen,
    List.filled_by(16, i => at.plus(polar(if i % 2 == 0 { 16.0 } else { 6.0 }, F64(i) * 0.75))),
  )
  pen.fill_style = sunlight.css()
  pen.fill()
}

// The moons themselves.
import browser
import ../geometry { Dial, Place, Point, hub_radius, polar, rim_radius }
import ../sky { Mark }
import ./pen {
  Color, Pen, color_of, disc, glow, label, line, night, ring, rogue_red, sphere, stone, sunlight,
  trace_points, white,
}

// A marked moon has a hand, like a clock's. An eclipse is when all the hands are together.
pub fn draw_hand(pen: Pen, spoke: F64, color: Color) {
  line(pen, [polar(hub_radius - 6.0, spoke), polar(rim_radius, spoke)], 2.5, color.css(0.5))
  trace_points(pen, [
    polar(rim_radius + 9.0, spoke),
    polar(rim_radius - 9.0, spoke - 0.04),
    polar(rim_radius - 9.0, spoke + 0.04),
  ])
  pen.fill_style = color.css()
  pen.fill()
}

pub fn draw_moon(pen: Pen, dial: Dial, place: Place, mark: Mark?) {
  at = dial.point(place)
  if mark is some(shown) {
    draw_marked(pen, at, dial.moon_radius(), color_of(mark))
    label(pen, at, "{shown.letter}", dial.moon_radius() * 1.15, night.css(0.85))
  } else {
    draw_plain(pen, at, dial.moon_radius() * 0.8)
  }
}

fn draw_marked(pen: Pen, at: Point, radius: F64, color: Color) {
  glow(pen, at, radius * 2.3, color, 0.5)
  ring(pen, at, radius + 5.0, 2.0, color.toward(white, 0.4).css(0.9))
  sphere(pen, at, radius, color)
}

fn draw_plain(pen: Pen, at: Point, radius: F64) {
  glow(pen, at, radius * 1.8, night, 0.9)
  sphere(pen, at, radius, stone)
  for (x, y, size) in [(-0.35, 0.25, 0.2), (0.3, -0.3, 0.15), (0.3, 0.4, 0.12)] {
    disc(pen, Point { x: at.x + x * radius, y: at.y + y * radius }, size * radius, night.css(0.22))
  }
}

pub fn draw_rogue(pen: Pen, dial: Dial, place: Place, is_marked: Bool) {
  at = dial.point(place)
  radius = dial.moon_radius()
  draw_tail(pen, dial, place)
  if is_marked {
    draw_marked(pen, at, radius, rogue_red)
  } else {
    glow(pen, at, radius * 2.3, rogue_red, 0.55)
    sphere(pen, at, radius, rogue_red)
  }

  // Two arrowheads on its face point the way that it's going.
  pen.save()
  pen.translate(at.x, at.y)
  pen.rotate(place.spoke * geometry.spoke_angle)
  pen.scale(radius, radius)
  for x in [-0.48, 0.0] {
    line(
      pen,
      [Point { x: x + 0.36, y: -0.36 }, Point { x, y: 0.0 }, Point { x: x + 0.36, y: 0.36 }],
      0.16,
      white.css(0.95),
    )
  }

  pen.restore()
}

fn draw_tail(pen: Pen, dial: Dial, place: Place) {
  length = 120.0 / (dial.radius(place.lane) * geometry.spoke_angle)
  for puff in 1..30 {
    along = F64(puff) / 30.0
    at = dial.point(Place { ..place, spoke: place.spoke + length * along })
    disc(pen, at, dial.moon_radius() * (1.0 - along), rogue_red.css(0.1 * (1.0 - along * 0.5)))
  }
}

// The flash of an encounter, which spreads and fades as `age` goes from 0 to 1.
pub fn draw_sparks(pen: Pen, at: Point, age: F64) {
  reach = 20.0 + 60.0 * age.sqrt()
  glow(pen, at, reach * 1.2, sunlight, 0.9 * (1.0 - age))
  ring(pen, at, reach * 0.7, 3.0, white.css(0.6 * (1.0 - age)))
  for spark in 0..12 {
    length = if spark % 2 == 0 { reach } else { reach * 0.8 }
    ray = [length * 0.75, length].map(radius => at.plus(polar(radius, F64(spark) + 0.3)))
    line(pen, ray, 3.0, sunlight.css(1.0 - age))
  }
}

// The reward: the sun comes round to the winning spoke, and a porthole opens on the view from the
// planet. `time` runs from 0 to 1.
import browser
import ../geometry { Point, hour, polar }
import ../motion { ease, fraction }
import ../sky { Spoke }
import ./pen {
  Color, Pen, brass, center, disc, glow, label, line, night, rgb, ring, sunlight, trace_points,
  white,
}

const dial_radius = 473.0
const porthole_radius = 172.0
const sun_radius = 56.0
const sun = Point { x: 0.0, y: -22.0 }
const daylight = rgb(96, 160, 224)
const dusk = rgb(255, 140, 80)

// Dims whatever has been drawn so far, and lights the spoke.
pub fn draw_beam(pen: Pen, spoke: Spoke, time: F64) {
  strength = ease(fraction(time, 0.0, 0.25))
  source = polar(450.0, F64(spoke))
  pen.save()
  disc(pen, center, dial_radius, night.css(0.55 * strength))
  pen.clip()
  for step in 1..=12 {
    line(pen, [source, polar(84.0, F64(spoke))], 11.0 * F64(step), sunlight.css(0.04 * strength))
  }

  glow(pen, source, 190.0, sunlight, 0.7 * strength)
  pen.restore()
  disc(pen, source, 33.0, sunlight.toward(white, 0.6).css(strength))
  label(pen, source, "{hour(spoke)}", 30.0, night.css(strength))
}

// The porthole is across the dial from the moons, so that it doesn't cover them.
pub fn draw_porthole(pen: Pen, spoke: Spoke, colors: [Color], time: F64) {
  size = ease(fraction(time, 0.1, 0.3))
  if size == 0.0 { return }
  at = polar(262.0, F64(spoke) + 6.0)
  darkness = ease(fraction(time, 0.45, 0.8))
  pen.save()
  pen.translate(at.x, at.y)
  pen.scale(size, size)
  glow(pen, center, porthole_radius * 1.3, night, 1.0)
  pen.save()
  disc(pen, center, porthole_radius, daylight.toward(night, darkness).css())
  pen.clip()
  draw_stars(pen, darkness)
  draw_sun(pen, darkness)
  draw_transits(pen, colors, time)
  draw_diamond(pen, ease(fraction(time, 0.78, 1.0)))
  draw_horizon(pen, darkness)
  pen.restore()
  ring(pen, center, porthole_radius, 6.0, brass.css())
  pen.restore()
}

// A number from 0 to 1 that looks random, but is the same in every frame.
fn scatter(index: Int) -> F64 { (F64(index * index) * 0.618034).floor_mod(1.0) }

fn draw_stars(pen: Pen, darkness: F64) {
  for star in 0..40 {
    at = polar(100.0 + 70.0 * scatter(star), F64(star) * 4.583)
    disc(pen, at, 0.7 + scatter(star + 7), white.css(0.8 * darkness))
  }
}

fn draw_sun(pen: Pen, darkness: F64) {
  glow(pen, sun, 150.0, sunlight, 0.9 - 0.25 * darkness)
  for ray in 0..180 {
    along = F64(ray) / 15.0
    reach = sun_radius
      + darkness * (14.0 + 62.0 * scatter(ray).powi(2) * (0.65 + 0.35 * (along * 1.57).sin()))
    trace_points(pen, [
      sun.plus(polar(sun_radius, along - 0.13)),
      sun.plus(polar(reach, along)),
      sun.plus(polar(sun_radius, along + 0.13)),
    ])
    pen.fill_style = sunlight.toward(white, 0.5).css(0.16)
    pen.fill()
  }

  glow(pen, sun, sun_radius * 1.7, white, 1.0)
  disc(pen, sun, sun_radius, white.css())
}

// The moons slide in from both sides, and each leaves a ring of its color inside the last.
fn draw_transits(pen: Pen, colors: [Color], time: F64) {
  for i, color in colors {
    away = (1.0 - fraction(time, 0.2 + 0.02 * F64(i), 0.82)).powi(2)
    at = sun.plus(polar(260.0 * away, 3.0 + 6.0 * F64(i) + 0.4 * F64(i)))
    radius = sun_radius - 2.0 - 7.0 * F64(i)
    disc(pen, at, radius, night.toward(color, 0.7 * away.sqrt()).css())
    ring(pen, at, radius - 1.0, 1.8, color.css(0.85))
  }
}

// The last bead of sunlight at the edge of a total eclipse.
fn draw_diamond(pen: Pen, strength: F64) {
  at = sun.plus(polar(sun_radius, 1.5))
  glow(pen, at, 34.0, white, strength)
  disc(pen, at, 6.0, white.css(strength))
  for along in [0.0, 3.0] {
    line(
      pen,
      [at.plus(polar(30.0, along)), at.plus(polar(30.0, along + 6.0))],
      1.5,
      white.css(0.8 * strength),
    )
  }
}

fn draw_horizon(pen: Pen, darkness: F64) {
  ground = rgb(3, 5, 14).css()
  pen.save()
  pen.translate(0, 108)
  pen.scale(3, 0.8)
  glow(pen, center, 80.0, dusk, 0.8 * darkness)
  pen.restore()
  disc(pen, Point { x: -80.0, y: 400.0 }, 296.0, ground)
  disc(pen, Point { x: 110.0, y: 330.0 }, 222.0, ground)

  // An observatory stands on the nearer hill.
  disc(pen, Point { x: -66.0, y: 96.0 }, 15.0, ground)
  pen.fill_rect(-81, 96, 30, 14)
  line(pen, [Point { x: -66.0, y: 94.0 }, Point { x: -54.0, y: 73.0 }], 5.0, ground)
}

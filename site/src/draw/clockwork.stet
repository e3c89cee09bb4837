// The machine that the moons ride on: its rim, its lanes and the planet at its hub.
import browser
import ../geometry { Dial, Point, hub_radius, polar, rim_radius }
import ../sky { Sky, spokes }
import ./pen {
  Pen, brass, center, circle, disc, glow, label, line, night, rgb, ring, sphere, stroke,
  trace_points, white,
}

const planet_radius = 54.0
const ocean = rgb(52, 118, 178)
const enamel = rgb(24, 33, 70)

// `advance` is how much of a turn has gone by. Every wheel looks the same after a whole one.
pub fn draw(pen: Pen, sky: Sky, advance: F64) {
  dial = Dial { lanes: sky.lanes }
  draw_rim(pen)
  for lane in reverse 0..sky.lanes { draw_wheel(pen, dial, lane, F64(sky.speed(lane)) * advance) }
  draw_spokes(pen)
  for lane in 0..sky.lanes { draw_track(pen, dial, lane, sky.speed(lane), advance) }
  draw_hub(pen, -advance)
}

fn use_polished_brass(pen: Pen) {
  metal = pen.create_conic_gradient(0.5, 0, 0)
  for i, shade in [0.45, 0.1, 0.55, 0.3, 0.0, 0.5, 0.2, 0.45] {
    metal.add_color_stop(F64(i) / 7.0, brass.toward(rgb(48, 30, 14), shade).css())
  }

  pen.fill_style = metal
}

fn trace_gear(pen: Pen, radius: F64, depth: F64, teeth: Int, turned: F64) {
  pitch = F64(spokes) / F64(teeth)
  var outline = List<Point>()
  for tooth in 0..teeth {
    for (along, height) in [(-0.3, 0.0), (-0.16, depth), (0.16, depth), (0.3, 0.0)] {
      outline.push(polar(radius + height, turned + (F64(tooth) + along) * pitch))
    }
  }

  trace_points(pen, outline)
  pen.close_path()
}

fn draw_rim(pen: Pen) {
  trace_gear(pen, 482.0, 11.0, 120, 0.0)
  use_polished_brass(pen)
  pen.fill()
  disc(pen, center, 473.0, night.toward(enamel, 0.35).css())
  for minute in 0..60 {
    at = F64(minute) / 5.0
    if minute % 5 != 0 {
      line(pen, [polar(445.0, at), polar(454.0, at)], 1.5, brass.css(0.45))
    }
  }

  for spoke in 0..spokes {
    label(
      pen,
      polar(450.0, F64(spoke)),
      "{geometry.hour(spoke)}",
      30.0,
      brass.toward(white, 0.3).css(),
    )
  }

  ring(pen, center, rim_radius + 2.0, 3.0, brass.css(0.8))
}

// The innermost wheel is darker, since the rogue can't go there.
fn draw_wheel(pen: Pen, dial: Dial, lane: Int, turned: F64) {
  edge = dial.radius(F64(lane) + 0.5)
  disc(pen, center, edge + 2.0, night.css(0.55))
  trace_gear(pen, edge - 7.0, 6.0, spokes * (3 + lane * 2), turned)
  pen.fill_style = enamel.toward(night, if lane == 0 { 0.8 } else { 0.1 * F64(lane) - 0.15 }).css()
  pen.fill()
  stroke(pen, 1.2, brass.css(0.3))
}

fn draw_spokes(pen: Pen) {
  for spoke in 0..spokes {
    line(pen, [polar(hub_radius, F64(spoke)), polar(rim_radius, F64(spoke))], 1.2, brass.css(0.2))
  }
}

// A lane has a socket at each slot. Between them it has an arrowhead for each spoke of its speed.
fn draw_track(pen: Pen, dial: Dial, lane: Int, speed: Int, advance: F64) {
  radius = dial.radius(F64(lane))
  unit = 1.0 / (radius * geometry.spoke_angle)
  ring(pen, center, radius, 1.2, brass.css(0.22))
  for spoke in 0..spokes {
    socket = polar(radius, F64(spoke))
    disc(pen, socket, 5.5, night.css())
    stroke(pen, 1.6, brass.css(0.7))

    for arrow in 0..speed {
      tip = F64(spoke)
        + 0.5
        + F64(speed) * advance
        + (F64(arrow) - F64(speed) / 2.0 + 0.8) * 7.0 * unit
      tail = tip - 4.5 * unit
      line(
        pen,
        [polar(radius - 6.0, tail), polar(radius, tip), polar(radius + 6.0, tail)],
        1.6,
        brass.css(0.5),
      )
    }
  }
}

fn draw_hub(pen: Pen, turned: F64) {
  trace_gear(pen, 68.0, 10.0, 24, turned)
  use_polished_brass(pen)
  pen.fill()
  disc(pen, center, 62.0, night.css())
  glow(pen, center, 105.0, rgb(120, 200, 255), 0.55)
  sphere(pen, center, planet_radius, ocean)
  draw_clouds(pen)
}

fn draw_clouds(pen: Pen) {
  pen.save()
  circle(pen, center, planet_radius)
  pen.clip()
  for (radius, width, opacity) in [
    (92.0, 7.0, 0.22), (110.0, 4.0, 0.16), (127.0, 11.0, 0.13), (150.0, 5.0, 0.1),
  ] {
    ring(pen, Point { x: -38.0, y: -112.0 }, radius, width, white.css(opacity))
  }

  pen.restore()
}

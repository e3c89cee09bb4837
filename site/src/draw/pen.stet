// The colors and the small shapes that all the drawings use.
import browser
import math { tau }
import ../geometry { Point }
import ../sky { Mark }

pub type Pen = CanvasRenderingContext2D

pub const serif = "'Iowan Old Style', 'Palatino Linotype', Palatino, Georgia, serif"
pub const center = Point { x: 0.0, y: 0.0 }

pub data Color { red: F64, green: F64, blue: F64 }

pub const white = rgb(255, 255, 255)
pub const night = rgb(7, 10, 24)
pub const brass = rgb(214, 174, 104)
pub const sunlight = rgb(255, 232, 170)
pub const rogue_red = rgb(255, 84, 74)
pub const stone = rgb(140, 146, 166)

pub fn rgb(red: Int, green: Int, blue: Int) -> Color {
  Color { red: F64(red), green: F64(green), blue: F64(blue) }
}

pub table color_of(mark: Mark?) -> Color {
  some(:amber)  => rgb(255, 196, 77)
  some(:beryl)  => rgb(88, 224, 176)
  some(:cobalt) => rgb(112, 172, 255)
  some(:dahlia) => rgb(222, 148, 255)
  none          => stone
}

pub fn Color.css(self, opacity: F64 = 1.0) -> Text {
  "rgb({@red.round()} {@green.round()} {@blue.round()} / {opacity.to_fixed(3)})"
}

pub fn Color.toward(self, other: Color, amount: F64) -> Color {
  Color {
    red: @red + (other.red - @red) * amount,
    green: @green + (other.green - @green) * amount,
    blue: @blue + (other.blue - @blue) * amount,
  }
}

pub fn circle(pen: Pen, at: Point, radius: F64) {
  pen.begin_path()
  pen.arc(at.x, at.y, radius, 0, tau)
}

pub fn disc(pen: Pen, at: Point, radius: F64, color: Str) {
  circle(pen, at, radius)
  pen.fill_style = color
  pen.fill()
}

pub fn ring(pen: Pen, at: Point, radius: F64, width: F64, color: Str) {
  circle(pen, at, radius)
  stroke(pen, width, color)
}

pub fn trace_points(pen: Pen, points: [Point]) {
  pen.begin_path()
  for point in points { pen.line_to(point.x, point.y) }
}

pub fn line(pen: Pen, points: [Point], width: F64, color: Str) {
  trace_points(pen, points)
  stroke(pen, width, color)
}

pub fn stroke(pen: Pen, width: F64, color: Str) {
  pen.line_width = width
  pen.stroke_style = color
  pen.stroke()
}

// A soft light that fades to nothing at `radius`.
pub fn glow(pen: Pen, at: Point, radius: F64, color: Color, opacity: F64) {
  light = pen.create_radial_gradient(at.x, at.y, 0, at.x, at.y, radius)
  light.add_color_stop(0, color.css(opacity))
  light.add_color_stop(0.45, color.css(opacity * 0.4))
  light.add_color_stop(1, color.css(0.0))
  circle(pen, at, radius)
  pen.fill_style = light
  pen.fill()
}

// A ball that's lit from the upper left.
pub fn sphere(pen: Pen, at: Point, radius: F64, color: Color) {
  shade = pen.create_radial_gradient(
    at.x - radius * 0.4,
    at.y - radius * 0.45,
    radius * 0.05,
    at.x - radius * 0.15,
    at.y - radius * 0.15,
    radius * 1.25,
  )
  shade.add_color_stop(0, color.toward(white, 0.6).css())
  shade.add_color_stop(0.45, color.css())
  shade.add_color_stop(1, color.toward(night, 0.72).css())
  circle(pen, at, radius)
  pen.fill_style = shade
  pen.fill()
}

pub fn label(pen: Pen, at: Point, text: Str, size: F64, color: Str) {
  pen.font = "700 {size}px {serif}"
  pen.text_align = :center
  pen.text_baseline = :alphabetic
  pen.fill_style = color
  pen.fill_text(text, at.x, at.y + size * 0.34)
}

// Where things are on the dial. It's drawn in a square of `size` units, with the planet at (0, 0).
import math { tau }
import ./sky { LaneCount, Slot, spokes }

pub const size = 1000.0
pub const hub_radius = 84.0
pub const rim_radius = 424.0
pub const spoke_angle = tau / F64(spokes)

pub data Point { x: F64, y: F64 }

pub fn Point.plus(self, other: Point) -> Point { Point { x: @x + other.x, y: @y + other.y } }

pub fn Point.distance(self, other: Point) -> F64 { (@x - other.x).hypot(@y - other.y) }

// A slot, or somewhere between slots.
pub data Place { lane: F64, spoke: F64 }

pub fn place_of(slot: Slot) -> Place { Place { lane: F64(slot.lane), spoke: F64(slot.spoke) } }

pub fn polar(radius: F64, spoke: F64) -> Point {
  Point { x: radius * (spoke * spoke_angle).sin(), y: -radius * (spoke * spoke_angle).cos() }
}

// The lanes share the room between the hub and the rim.
pub data Dial { lanes: LaneCount }

pub fn Dial.lane_width(self) -> F64 { (rim_radius - hub_radius) / F64(@lanes) }
pub fn Dial.radius(self, lane: F64) -> F64 { hub_radius + (lane + 0.5) * @lane_width() }
pub fn Dial.point(self, place: Place) -> Point { polar(@radius(place.lane), place.spoke) }
pub fn Dial.moon_radius(self) -> F64 { 12.0 + @lane_width() * 0.2 }

// The lane that a point is in, or none if it's on the hub or beyond the rim.
pub fn Dial.lane_at(self, point: Point) -> Int? {
  ((point.x.hypot(point.y) - hub_radius) / @lane_width()).floor().to_int(0, @lanes - 1)
}

// The number on the rim at a spoke, as on a clock.
pub fn hour(spoke: Int) -> Int {
  if spoke == 0 { spokes } else { spoke }
}

// Where everything is partway through a turn. The rules only know whole slots, and this fills in
// the paths between them. `time` runs from 0 to 1: first the rogue shifts, and then all advance.
import ./game { Turn }
import ./geometry { Dial, Place, place_of }
import ./sky { Moon, Sky, Slot }

const shift_time = 0.18

// How far a value has come between two others, from 0 to 1.
pub fn fraction(value: F64, from: F64, to: F64) -> F64 {
  ((value - from) / (to - from)).clamp(0.0, 1.0)
}

pub fn ease(amount: F64) -> F64 { amount * amount * (3.0 - 2.0 * amount) }

pub fn between(from: F64, to: F64, amount: F64) -> F64 { from + (to - from) * amount }

// How much of their way the moons have gone.
pub fn advance(time: F64) -> F64 { ease(fraction(time, shift_time, 1.0)) }

// The width of a moon in a lane, in spokes.
fn moon_width(sky: Sky, lane: Int) -> F64 {
  dial = Dial { lanes: sky.lanes }
  2.0 * dial.moon_radius() / (dial.radius(F64(lane)) * geometry.spoke_angle)
}

// When the rogue shares a slot, it's drawn a little further on, back to back with the other moon.
fn sidestep(sky: Sky, slot: Slot) -> F64 {
  if sky.moons.any(moon => moon.slot == slot) { 0.8 * moon_width(sky, slot.lane) } else { 0.0 }
}

pub fn rogue_at_rest(sky: Sky) -> Place {
  Place { ..place_of(sky.rogue), spoke: F64(sky.rogue.spoke) - sidestep(sky, sky.rogue) }
}

// A marked rogue mustn't seem to be off the spoke of an eclipse. So if it has stepped aside, it
// slips back into line, between two lanes.
pub fn rogue_in_eclipse(sky: Sky, time: F64) -> Place {
  rest = rogue_at_rest(sky)
  if not sky.is_rogue_marked or rest == place_of(sky.rogue) { return rest }
  amount = ease(fraction(time, 0.0, 0.15))
  Place { lane: rest.lane - 0.5 * amount, spoke: between(rest.spoke, F64(sky.rogue.spoke), amount) }
}

// The rogue's true angle, without any sidestep.
pub fn rogue_spoke(turn: Turn, time: F64) -> F64 {
  sky = turn.before
  F64(sky.rogue.spoke) - F64(sky.speed(sky.rogue.lane + turn.move.shift)) * advance(time)
}

pub fn rogue_place(turn: Turn, time: F64) -> Place {
  (before, after) = (turn.before, turn.before.after(turn.move))
  shifted = Slot { ..before.rogue, lane: after.rogue.lane }
  shift = ease(fraction(time, 0.0, shift_time))
  aside = between(sidestep(before, before.rogue), sidestep(before, shifted), shift)
  Place {
    lane: between(F64(before.rogue.lane), F64(shifted.lane), shift),
    spoke: rogue_spoke(turn, time) - between(aside, sidestep(after, after.rogue), advance(time)),
  }
}

// The moment when the rogue runs into a moon, and where.
pub data Encounter { advance: F64, place: Place }

// For a moon that the rogue passes. Their edges touch a little before their centers would meet.
fn encounter_with(sky: Sky, moon: Moon) -> Encounter {
  gap = F64(sky.gap_to(moon))
  Encounter {
    advance: (gap - moon_width(sky, moon.slot.lane)) / F64(2 * sky.speed(moon.slot.lane)),
    place: Place { lane: F64(moon.slot.lane), spoke: F64(moon.slot.spoke) + gap / 2.0 },
  }
}

pub fn encounters(turn: Turn) -> List<Encounter> {
  sky = turn.before
  sky.moons.filter(moon => sky.passes(turn.move, moon)).map(moon => encounter_with(sky, moon))
}

pub fn moon_place(turn: Turn, moon: Moon, time: F64) -> Place {
  sky = turn.before
  gone = advance(time)
  shift = match sky.fate(turn.move, moon) {
    :coasts => 0.0
    // A knock is sudden, so the moon falls fastest at first.
    :drops => (1.0 - fraction(gone, encounter_with(sky, moon).advance, 1.0)).powi(2) - 1.0
    :rises => ease(fraction(gone, 0.7, 1.0))
  }

  Place {
    lane: F64(moon.slot.lane) + shift,
    spoke: F64(moon.slot.spoke) + F64(sky.speed(moon.slot.lane)) * gone,
  }
}

// The game's state in sentences, for the page and for screen readers.
import ./geometry { hour }
import ./sky { Fate, Move, Sky, Slot }

// People count lanes from 1, starting at the planet.
fn position(slot: Slot) -> Text { "lane {slot.lane + 1} at {hour(slot.spoke)} o'clock" }

pub fn describe(sky: Sky) -> Text {
  var text = "{sky.lanes} lanes. You're in {position(sky.rogue)}."
  for moon in sky.moons {
    text.add(" {moon.mark?.label else "A plain moon"} is in {position(moon.slot)}.")
  }

  text
}

table move_name(move: Move) -> Str {
  :inward  => "Inward"
  :hold    => "Stay"
  :outward => "Outward"
}

// Such as "Inward: Amber and a plain moon drop, and Beryl is lifted."
pub fn outcome(sky: Sky, move: Move) -> Text {
  dropped =
    clause(sky, move, :drops, "drops", "drop") else return "{move_name(move)}: you meet no moons."
  lifted =
    clause(sky, move, :rises, "is lifted", "are lifted") else return "{move_name(move)}: {dropped}."
  "{move_name(move)}: {dropped}, and {lifted}."
}

// Names the moons that have this fate, or is none if there aren't any.
fn clause(sky: Sky, move: Move, fate: Fate, singular: Str, plural: Str) -> Text? {
  moons = sky.moons.filter(moon => sky.fate(move, moon) == fate)
  var names = moons.filter_map(moon => moon.mark).map(mark => "{mark.label}").sorted()
  plain = moons.size - names.size
  if plain > 0 {
    names.push(if plain == 1 { "a plain moon" } else { "{plain} plain moons" })
  }

  last = try names.pop()
  subject = if names.is_empty() { last } else { "{names.join(", ")} and {last}" }
  "{subject} {if moons.size == 1 { singular } else { plural }}"
}

// The game's state in sentences, for the page and for screen readers.
import ./draft { Piece, Refusal }
import ./game
import ./geometry { hour }
import ./handmade { Opening, Verdict }
import ./sky { Fate, Moon, Move, Sky, Slot }

// People count lanes from 1, starting at the planet.
fn position(slot: Slot) -> Text { "lane {slot.lane + 1} at {hour(slot.spoke)} o'clock" }

pub fn describe(sky: Sky) -> Text {
  var text = "{sky.lanes} lanes. You're in {position(sky.rogue)}."
  for moon in sky.moons {
    text.add(" {moon.mark?.label else "A plain moon"} is in {position(moon.slot)}.")
  }

  text
}

table move_name(move: Move) -> Str {
  :inward  => "Inward"
  :hold    => "Stay"
  :outward => "Outward"
}

// Such as "Inward: Amber and a plain moon drop, and Beryl is lifted."
pub fn outcome(sky: Sky, move: Move) -> Text {
  dropped =
    clause(sky, move, :drops, "drops", "drop") else return "{move_name(move)}: you meet no moons."
  lifted =
    clause(sky, move, :rises, "is lifted", "are lifted") else return "{move_name(move)}: {dropped}."
  "{move_name(move)}: {dropped}, and {lifted}."
}

// Names the moons that have this fate, or is none if there aren't any.
fn clause(sky: Sky, move: Move, fate: Fate, singular: Str, plural: Str) -> Text? {
  moons = sky.moons.filter(moon => sky.fate(move, moon) == fate)
  var names = marked_names(moons)
  plain = moons.size - names.size
  if plain > 0 {
    names.push(if plain == 1 { "a plain moon" } else { "{plain} plain moons" })
  }

  "{try listed(names)} {if moons.size == 1 { singular } else { plural }}"
}

fn marked_names(moons: [Moon]) -> List<Text> {
  moons.filter_map(moon => moon.mark).map(mark => "{mark.label}").sorted()
}

// Such as "Amber, Beryl and Cobalt".
fn listed(names: [Text]) -> Text? {
  last = try names.last()
  if names.size == 1 { last } else { "{names[..names.size - 1].join(", ")} and {last}" }
}

pub fn goal(sky: Sky) -> Text {
  var names = marked_names(sky.moons)
  if sky.is_rogue_marked { names.push("yourself") }
  "Get {listed(names) else "the moons"} onto one spoke."
}

pub fn verdict(given: Verdict) -> Text {
  match given {
    :too_few_marks => "Mark at least two moons"
    :already_eclipse => "Already an eclipse"
    :no_eclipse => "No eclipse within {game.longest_par} turns"
    :playable(made, ways) => "Par {made.puzzle.par}, {ways.with_noun("way", "ways")}"
  }
}

pub fn piece_name(piece: Piece) -> Text {
  match piece {
    :rogue => "Me"
    :empty => "Eraser"
    else => piece.mark?.label else "Plain moon"
  }
}

// Such as "Amber, lane 4 at 3 o'clock". `par` is what the chosen moon would make there.
pub fn slot(at: Slot, held: Piece, par: game.Par?) -> Text {
  name = "{if held == :empty { "Empty" } else { piece_name(held) }}, {position(at)}"
  if par is some(turns) { "{name}, would make par {turns}" } else { name }
}

pub fn openings_found(piece: Piece, count: Int) -> Text {
  if count == 0 {
    return "There's no empty slot where {piece_name(piece)} makes this playable."
  }

  "{piece_name(piece)} could go in {count.with_noun("slot", "slots")}, shown with the par."
}

// Such as "lane 2 at 4 o'clock with par 6; lane 4 at 10 o'clock with par 4".
pub fn list_openings(openings: [Opening]) -> Text {
  openings.map(opening => "{position(opening.slot)} with par {opening.par}").join("; ")
}

pub fn refusal(reason: Refusal) -> Text {
  match reason {
    :rogue_replaced => "You're in that slot, and can't be replaced. Move yourself first."
    :rogue_erased => "You can't be erased, since every sky needs you."
    :rogue_innermost => "You can't go in lane 1. It's closed to you."
    :too_many_plain => "A sky has room for only {draft.most_plain_moons} plain moons."
    :lane_in_use => "Lane 5 can't be removed while anything is in it."
  }
}

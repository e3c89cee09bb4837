// The page's messages, and the game's state in sentences, to be shown or read out.
//
// Headings and labels are in their views. How a puzzle is introduced is in choice.stet and
// levels.stet, and How to play is in help.stet.
import ./draft { Piece, Refusal }
import ./game { Game }
import ./geometry { hour }
import ./handmade { Opening, Verdict }
import ./sky { Fate, Moon, Move, Sky, Slot }

// The sky and its moves

// People count lanes from 1, starting at the planet.
fn position(slot: Slot) -> Text { "lane {slot.lane + 1} at {hour(slot.spoke)} o'clock" }

pub fn describe(sky: Sky) -> Text {
  var text = "{sky.lanes} lanes. You're in {position(sky.rogue)}."
  for moon in sky.moons {
    text.add(" {moon.mark?.label else "A plain moon"} is in {position(moon.slot)}.")
  }

  text
}

table move_name(move: Move) -> Str {
  :inward  => "Inward"
  :hold    => "Stay"
  :outward => "Outward"
}

// Such as "Inward: Amber and a plain moon drop, and Beryl is lifted."
pub fn outcome(sky: Sky, move: Move) -> Text {
  dropped =
    clause(sky, move, :drops, "drops", "drop") else return "{move_name(move)}: you meet no moons."
  lifted =
    clause(sky, move, :rises, "is lifted", "are lifted") else return "{move_name(move)}: {dropped}."
  "{move_name(move)}: {dropped}, and {lifted}."
}

// Names the moons that have this fate, or is none if there aren't any.
fn clause(sky: Sky, move: Move, fate: Fate, singular: Str, plural: Str) -> Text? {
  moons = sky.moons.filter(moon => sky.fate(move, moon) == fate)
  var names = marked_names(moons)
  plain = moons.size - names.size
  if plain > 0 {
    names.push(if plain == 1 { "a plain moon" } else { "{plain} plain moons" })
  }

  "{try listed(names)} {if moons.size == 1 { singular } else { plural }}"
}

fn marked_names(moons: [Moon]) -> List<Text> {
  moons.filter_map(moon => moon.mark).map(mark => "{mark.label}").sorted()
}

// Such as "Amber, Beryl and Cobalt".
fn listed(names: [Text]) -> Text? {
  last = try names.last()
  if names.size == 1 { last } else { "{names[..names.size - 1].join(", ")} and {last}" }
}

pub fn goal(sky: Sky) -> Text {
  var names = marked_names(sky.moons)
  if sky.is_rogue_marked { names.push("yourself") }
  "Get {listed(names) else "the moons"} onto one spoke."
}

// Hints and the almanac

fn turn_count(turns: Int) -> Text { turns.with_noun("turn", "turns") }

pub fn hint(sky: Sky, move: Move) -> Text { "Try {outcome(sky, move)}" }

pub fn dead_end(turns_astray: Int) -> Text {
  "There's no eclipse from here. Undo {turn_count(turns_astray)}."
}

// `eclipse_turn` is the first turn in which the almanac's rows agree.
pub fn outlook(attempt: Game, eclipse_turn: Int?) -> Text {
  now = attempt.turns.size
  match eclipse_turn {
    some(turn) if turn == now => "They lined up on turn {turn}."
    some(turn) if turn == now + 1 => "This move brings the eclipse!"
    some(turn) => "Eclipse on turn {turn}, if they keep their lanes after this move."
    none if attempt.status() == :playing =>
      "No eclipse yet, if they keep their lanes after this move."
    none => "They never lined up."
  }
}

// The ending

pub const defeat = "The moons didn't line up. Undo a few turns, or start afresh."

// Such as "3 turns, with a hint".
fn effort(won: Game) -> Text {
  "{turn_count(won.turns.size)}{if won.is_hinted { ", with a hint" } else { "" }}"
}

pub fn victory(won: Game) -> Text {
  par = won.puzzle.par
  if won.is_hinted {
    "{effort(won)}. Win in {par} without one for three stars."
  } else if won.turns.size == par {
    "{effort(won)}. It can't be done in fewer."
  } else {
    "{effort(won)}. It can be done in {par}."
  }
}

// What Share copies. It gives the result and a link to the puzzle, but not the moves.
pub fn shared_result(title: Str, won: Game, link: Str) -> Text {
  "The Wrong Way Moon, {title}: {"★".repeat(won.stars())} in {effort(won)}\n{link}"
}

// Links

pub const bad_link = "That link isn't a sky"
pub const link_copied = "The link was copied."
pub const result_copied = "Your result and a link were copied."

// The link follows this.
pub const not_copied = "This browser wouldn't copy it. The link is"

// The workshop

pub const how_to_edit = "Choose a piece, and then a slot on the dial."
pub const searching = "Searching…"
pub const search_not_loaded = "The search couldn't be loaded. Check your connection, and try again."
pub const sky_saved = "Saved to Your skies, in Levels."
pub const sky_not_saved = "This browser's storage is full, so the sky wasn't saved."
pub const draft_not_kept = "This browser's storage is full, so this change won't survive a reload."

pub fn shelf_full(limit: Int) -> Text {
  "Your shelf is full, with {limit} skies. Remove one in Levels first."
}

pub fn verdict(given: Verdict) -> Text {
  match given {
    :too_few_marks => "Mark at least two moons"
    :already_eclipse => "Already an eclipse"
    :no_eclipse => "No eclipse within {game.longest_par} turns"
    :playable(made, ways) => "Par {made.puzzle.par}, {ways.with_noun("way", "ways")}"
  }
}

pub fn piece_name(piece: Piece) -> Text {
  match piece {
    :rogue => "Me"
    :empty => "Eraser"
    else => piece.mark?.label else "Plain moon"
  }
}

// Such as "Amber, lane 4 at 3 o'clock". `par` is what the chosen moon would make there.
pub fn slot(at: Slot, held: Piece, par: game.Par?) -> Text {
  name = "{if held == :empty { "Empty" } else { piece_name(held) }}, {position(at)}"
  if par is some(turns) { "{name}, would make par {turns}" } else { name }
}

pub fn openings_found(piece: Piece, count: Int) -> Text {
  if count == 0 {
    return "There's no empty slot where {piece_name(piece)} makes this playable."
  }

  "{piece_name(piece)} could go in {count.with_noun("slot", "slots")}, shown with the par."
}

// Such as "lane 2 at 4 o'clock with par 6; lane 4 at 10 o'clock with par 4".
pub fn list_openings(openings: [Opening]) -> Text {
  openings.map(opening => "{position(opening.slot)} with par {opening.par}").join("; ")
}

pub fn refusal(reason: Refusal) -> Text {
  match reason {
    :rogue_replaced => "You're in that slot, and can't be replaced. Move yourself first."
    :rogue_erased => "You can't be erased, since every sky needs you."
    :rogue_innermost => "You can't go in lane 1. It's closed to you."
    :too_many_plain => "A sky has room for only {draft.most_plain_moons} plain moons."
    :lane_in_use => "Lane 5 can't be removed while anything is in it."
  }
}

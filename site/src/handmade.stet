// Which drafts make a puzzle, and where a moon could go so that one does.
import ./draft { Draft, Piece }
import ./game { Par, Puzzle }
import ./sky { Sky, Slot }
import ./solver { can_win }

// A draft that's playable. Its puzzle can be won in its par and no sooner, like any other.
pub type Handmade { pub readonly draft: Draft, pub readonly puzzle: Puzzle }
  claim @puzzle.start == @draft.sky() and marked_count(@puzzle.start) >= 2

fn marked_count(sky: Sky) -> Int {
  sky.moons.count(moon => moon.mark is not none) + (if sky.is_rogue_marked { 1 } else { 0 })
}

pub spec fn is_playable(sky: Sky) -> Bool {
  marked_count(sky) >= 2 and not sky.is_eclipse() and can_win(sky, 8)
}

pub fn Handmade.of(draft: Draft) -> Handmade? {
  claim (result is not none) == is_playable(draft.sky())
  claim if result is some(made) { made.draft == draft }

  sky = draft.sky()
  if marked_count(sky) < 2 { return none }
  Handmade { draft, puzzle: try Puzzle.of(sky) }
}

// A draft makes only one puzzle.
pub proof fn is_settled_by_draft(made: Handmade) {
  claim is_playable(made.draft.sky())
  claim every other: Handmade {
    if other.draft == made.draft { other == made }
  } by {
    game.par_is_unique(made.puzzle, other.puzzle.par)
  }

  solver.spare_turns_do_no_harm(made.puzzle.start, made.puzzle.par, 8)
}

pub type Verdict =
  | too_few_marks
  | already_eclipse
  | no_eclipse
  | playable(made: Handmade, ways: Size)

pub fn verdict(draft: Draft) -> Verdict {
  spec start = draft.sky()
  claim match result {
    :too_few_marks => marked_count(start) < 2
    :already_eclipse => marked_count(start) >= 2 and start.is_eclipse()
    :no_eclipse => marked_count(start) >= 2 and not can_win(start, 8)
    :playable(made, ways) =>
      made.draft == draft and ways == solver.winning_routes(start, made.puzzle.par).size
  }

  sky = draft.sky()
  if Handmade.of(draft) is some(made) {
    return :playable(made, solver.winning_routes(sky, made.puzzle.par).size)
  }

  if marked_count(sky) < 2 { return :too_few_marks }
  if sky.is_eclipse() { :already_eclipse } else { :no_eclipse }
}

// An empty slot where a piece would make the draft playable, and the par that it would then have.
pub data Opening { slot: Slot, par: Par }

pub fn openings(draft: Draft, piece: Piece) -> List<Opening> {
  claim every opening: Opening { result.has(opening) == is_opening(draft, piece, opening) }

  var found = List<Opening>()
  slots = draft.slots()
  for tried, slot in slots {
    invariant every opening: Opening {
      found.has(opening) == (slots[..tried].has(opening.slot) and is_opening(draft, piece, opening))
    }

    if draft.at(slot) != :empty { continue }
    made = Handmade.of(with_piece(draft, piece, slot) else continue) else continue
    prove every par: Par {
      is_opening(draft, piece, Opening { slot, par }) == (par == made.puzzle.par)
    } by {
      game.par_is_unique(made.puzzle, par)
    }

    found.push(Opening { slot, par: made.puzzle.par })
  }

  found
}

spec fn is_opening(draft: Draft, piece: Piece, opening: Opening) -> Bool {
  opening.slot.lane < draft.lanes
    and draft.at(opening.slot) == :empty
    and with_piece(draft, piece, opening.slot) is some(tried)
    and is_playable(tried.sky())
    and can_win(tried.sky(), opening.par)
    and not can_win(tried.sky(), opening.par - 1)
}

// Returns none if the workshop would refuse it.
fn with_piece(draft: Draft, piece: Piece, slot: Slot) -> Draft? {
  require slot.lane < draft.lanes
  claim if piece.mark is not none and draft.at(slot) == :empty { result is not none }
  claim if result is some(placed) and piece.mark is not none {
    placed.lanes == draft.lanes
      and placed.is_rogue_marked == draft.is_rogue_marked
      and every other: Slot {
        placed.at(other)
          == if other == slot {
            piece
          } else if draft.at(other) == piece {
            :empty
          } else {
            draft.at(other)
          }
      }
  }

  var tried = draft
  tried.place(piece, slot) catch _ { return none }
  tried
}

// A sky that's being made, and the rules for editing it.
//
// It's held as what's in each slot, so the order in which it was built leaves no trace.
import ./sky { LaneCount, Mark, Moon, Sky, Slot, spokes }

pub const most_plain_moons = 12

// What a slot can hold. Placing `empty` is erasing. Links rely on the symbols, so they're fixed.
pub table Piece | mark: Mark?   | symbol: u8 {
  rogue         | none          | 'r'
  amber         | some(:amber)  | 'a'
  beryl         | some(:beryl)  | 'b'
  cobalt        | some(:cobalt) | 'c'
  dahlia        | some(:dahlia) | 'd'
  plain         | none          | 'p'
  empty         | none          | '0'
}

fn Piece.is_moon(self) -> Bool { self is not (:rogue | :empty) }

// There's only one of each of these, so placing it again moves it.
fn Piece.is_unique(self) -> Bool { self is not (:plain | :empty) }

pub type Refusal = rogue_replaced | rogue_erased | rogue_innermost | too_many_plain | lane_in_use

// The pieces go lane by lane from the planet, and clockwise from the top.
pub type Draft {
  pub readonly lanes: LaneCount,
  pub readonly is_rogue_marked: Bool,
  pub readonly pieces: List<Piece>,
}
  claim is_allowed(@lanes, @pieces)

fn is_allowed(lanes: LaneCount, pieces: [Piece]) -> Bool {
  claim result
    == (lanes is 4 | 5
      and pieces.size == lanes * 12
      and pieces.count(piece => piece == :rogue) == 1
      and (every i in 0..12 { pieces[i] != :rogue })
      and pieces.count(piece => piece == :amber) <= 1
      and pieces.count(piece => piece == :beryl) <= 1
      and pieces.count(piece => piece == :cobalt) <= 1
      and pieces.count(piece => piece == :dahlia) <= 1
      and pieces.count(piece => piece == :plain) <= 12)

  lanes >= 4
    and pieces.size == lanes * spokes
    and number_of(:rogue, pieces) == 1
    and not pieces[..spokes].has(:rogue)
    and Piece.all.all(kind => kind.mark is none or number_of(kind, pieces) <= 1)
    and number_of(:plain, pieces) <= most_plain_moons
}

fn number_of(kind: Piece, pieces: [Piece]) -> Int { pieces.count(piece => piece == kind) }

fn index_of(slot: Slot) -> Int { slot.lane * spokes + slot.spoke }

fn slot_at(index: Int) -> Slot { Slot { lane: index / spokes, spoke: index % spokes } }

// Four lanes, with only the rogue, in the third at 12 o'clock.
pub fn Draft.new() -> Draft {
  var pieces = List.filled(4 * spokes, Piece.empty)
  pieces[index_of(Slot { lane: 2, spoke: 0 })] = :rogue
  Draft { lanes: 4, is_rogue_marked: false, pieces }
}

// Returns none for a sky that the workshop couldn't have made.
pub fn Draft.of(sky: Sky) -> Draft? {
  var pieces = List.filled(sky.lanes * spokes, Piece.empty)
  pieces[index_of(sky.rogue)] = :rogue
  for moon in sky.moons {
    pieces[index_of(moon.slot)] =
      try Piece.all.first_where(piece => piece.is_moon() and piece.mark == moon.mark)
  }

  if not is_allowed(sky.lanes, pieces) { return none }
  Draft { lanes: sky.lanes, is_rogue_marked: sky.is_rogue_marked, pieces }
}

pub fn Draft.slots(self) -> List<Slot> {
  claim every slot: Slot { result.has(slot) == (slot.lane < @lanes) }

  slots = List.filled_by(@pieces.size, slot_at)
  prove every slot: Slot {
    if slot.lane < @lanes { slots[index_of(slot)] == slot }
  }

  slots
}

// A lane that the draft doesn't have is empty.
pub fn Draft.at(self, slot: Slot) -> Piece {
  if slot.lane < @lanes { @pieces[index_of(slot)] } else { :empty }
}

spec fn Draft.holds(self, moon: Moon) -> Bool {
  @at(moon.slot).is_moon() and @at(moon.slot).mark == moon.mark
}

// The sky has just what's in the draft's slots.
pub fn Draft.sky(self) -> Sky {
  claim result.lanes == @lanes and result.is_rogue_marked == @is_rogue_marked
  claim @at(result.rogue) == :rogue
  claim every moon: Moon { result.moons.has(moon) == @holds(moon) }
  claim never panics

  var moons = List<Moon>()
  for index, piece in @pieces {
    invariant every moon: Moon {
      moons.has(moon) == (index_of(moon.slot) < index and @holds(moon))
    }

    invariant moons.size <= index and sky.are_apart(moons)

    if piece.is_moon() { moons.push(Moon { slot: slot_at(index), mark: piece.mark }) }
  }

  rogue = @pieces.find(:rogue) else panic("a draft always has the rogue")
  Sky.of(@lanes, slot_at(rogue), @is_rogue_marked, moons) else panic("a draft is always a sky")
}

pub fn Draft.place(edit self, piece: Piece, slot: Slot) {
  require slot.lane < @lanes
  spec there = old @at(slot)
  spec is_thirteenth = piece == :plain and there != :plain and old number_of(:plain, @pieces) == 12
  claim fails
    == ((there == :rogue and piece != :rogue)
      or (piece == :rogue and slot.lane == 0)
      or is_thirteenth)
  claim if fails { identical(self, old self) } else { @at(slot) == piece }

  // Nothing else changes, except that the rogue or a named moon leaves the slot that it was in.
  claim @lanes == old @lanes and @is_rogue_marked == old @is_rogue_marked
  claim every other: Slot {
    if succeeds and other != slot {
      was = (old self).at(other)
      @at(other) == if was == piece and piece != :plain { :empty } else { was }
    }
  }

  replaced = @at(slot)
  if replaced == piece { return }
  if replaced == :rogue {
    fail if piece == :empty { Refusal.rogue_erased } else { Refusal.rogue_replaced }
  }

  if piece == :rogue and slot.lane == 0 { fail Refusal.rogue_innermost }
  if piece == :plain and number_of(:plain, @pieces) == most_plain_moons {
    fail Refusal.too_many_plain
  }

  if piece.is_unique() and @pieces.find(piece) is some(index) { @pieces[index] = :empty }
  @pieces[index_of(slot)] = piece
}

pub fn Draft.mark_rogue(edit self, is_marked: Bool) {
  claim identical(self, Draft { ..old self, is_rogue_marked: is_marked })

  @is_rogue_marked = is_marked
}

pub fn Draft.set_fifth_lane(edit self, is_wanted: Bool) {
  claim fails
    == (not is_wanted and any spoke in 0..12 { (old self).at(Slot { lane: 4, spoke }) != :empty })
  claim if fails {
    identical(self, old self)
  } else {
    @lanes == if is_wanted { 5 } else { 4 }
  }

  // No piece is ever lost with a lane, or comes with one.
  claim every slot: Slot { @at(slot) == (old self).at(slot) }
  claim @is_rogue_marked == old @is_rogue_marked

  if is_wanted {
    @pieces.grow_by(5 * spokes - @pieces.size, :empty)
    @lanes = 5
  } else {
    for spoke in 0..spokes {
      if @at(Slot { lane: 4, spoke }) != :empty { fail Refusal.lane_in_use }
    }

    @pieces.truncate(4 * spokes)
    @lanes = 4
  }
}

// An "m", the number of lanes, "y" if the rogue is marked or else "n", and a symbol for each slot.
// It has only letters and digits, since a chat app may drop punctuation from the end of a link.
pub spec fn Draft.is_spelled_by(self, code: [u8]) -> Bool {
  code.size == 3 + @pieces.size
    and code[0] == 'm'
    and code[1] == (if @lanes == 5 { '5' } else { '4' })
    and code[2] == (if @is_rogue_marked { 'y' } else { 'n' })
    and every at in 3..code.size { code[at] == @pieces[at - 3].symbol }
}

// Three letters, and the slots of four lanes.
pub const shortest_code_size = 3 + 4 * spokes

pub fn Draft.code(self) -> Text {
  claim @is_spelled_by(result.bytes) and result.size <= 80
  claim never panics

  var code = "m"
  code.push(if @lanes == 5 { '5' } else { '4' })
  code.push(if @is_rogue_marked { 'y' } else { 'n' })
  for written, piece in @pieces {
    invariant code.size == 3 + written

    code.push(piece.symbol)
  }

  code
}

pub fn Draft.from_code(code: Str) -> Draft? {
  claim every draft: Draft { (result == some(draft)) == draft.is_spelled_by(code.bytes) }

  ['m', '4' | '5', 'y' | 'n', ..] = code.bytes else return none
  var pieces = List<Piece>()
  for at in 3..code.size {
    invariant pieces.size == at - 3
      and every i in 0..pieces.size { code[i + 3] == pieces[i].symbol }

    pieces.push(try Piece.all.first_where(piece => piece.symbol == code[at]))
  }

  prove every draft: Draft {
    if draft.is_spelled_by(code.bytes) { draft.pieces == pieces }
  }

  lanes: LaneCount = if code[1] == '5' { 5 } else { 4 }
  if not is_allowed(lanes, pieces) { return none }
  Draft { lanes, is_rogue_marked: code[2] == 'y', pieces }
}

// A draft's code reads back as that draft, and no other text does.
pub proof fn only_its_code_reads_back(draft: Draft, code: Str) {
  claim (Draft.from_code(code) == some(draft)) == (code == draft.code())
}

// Two drafts with the same sky have the same link.
pub proof fn one_code_to_a_sky(a: Draft, b: Draft) {
  require a.lanes == b.lanes and a.is_rogue_marked == b.is_rogue_marked
  require every slot: Slot { a.at(slot) == b.at(slot) }
  claim a.code() == b.code()

  prove every index in 0..a.pieces.size { a.pieces[index] == b.pieces[index] } by {
    slot = slot_at(index)
    prove index_of(slot) == index and slot.lane < a.lanes
    prove a.at(slot) == b.at(slot)
  }

  prove a.pieces == b.pieces
}

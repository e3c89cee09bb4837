// The rules of a turn: where the moons are, how they move, and what counts as an eclipse.
// The moon that the player steers is called the rogue here.

pub const spokes = 12

// Spokes are numbered clockwise from the top, like the hours of a clock.
pub type Spoke = Int where 0 <= it < spokes
pub type LaneCount = Int where 3 <= it <= 5

// Lane 0 is the one nearest the planet.
pub type Lane = Int where 0 <= it < 5

pub data Slot { lane: Lane, spoke: Spoke }

pub table Mark | label: Str | letter: Char {
  amber        | "Amber"    | 'A'
  beryl        | "Beryl"    | 'B'
  cobalt       | "Cobalt"   | 'C'
  dahlia       | "Dahlia"   | 'D'
}

pub data Moon { slot: Slot, mark: Mark? = none }

pub table Move | shift: Int {
  inward       | -1
  hold         | 0
  outward      | 1
}

// What a turn does to a moon, apart from carrying it along its lane.
pub table Fate | shift: Int {
  coasts       | 0
  drops        | -1
  rises        | 1
}

pub type Sky {
  pub readonly lanes: LaneCount,
  pub readonly rogue: Slot,
  pub readonly is_rogue_marked: Bool,
  pub readonly moons: List<Moon>,
}
  // The rogue keeps out of the innermost lane, so a moon that it passes has a lane to drop to.
  claim 1 <= @rogue.lane < @lanes
  claim every moon in @moons { moon.slot.lane < @lanes }
  claim are_apart(@moons)

pub spec fn are_apart(moons: [Moon]) -> Bool {
  every i, a in moons {
    every j, b in moons { i == j or a.slot != b.slot }
  }
}

// Returns none if a moon is out of bounds, or two are in one slot.
pub fn Sky.of(
  lanes: LaneCount,
  rogue: Slot,
  is_rogue_marked: Bool,
  take moons: List<Moon>,
) -> Sky? {
  claim (result is not none)
    == (1 <= rogue.lane < lanes
      and (every moon in moons { moon.slot.lane < lanes })
      and are_apart(moons))
  claim if result is some(sky) {
    sky.lanes == lanes
      and sky.rogue == rogue
      and sky.is_rogue_marked == is_rogue_marked
      and sky.moons == moons
  }

  if not (1 <= rogue.lane < lanes) or moons.any(moon => moon.slot.lane >= lanes) { return none }
  for i, a in moons {
    for j, b in moons {
      if i != j and a.slot == b.slot { return none }
    }
  }

  Sky { lanes, rogue, is_rogue_marked, moons }
}

// How many spokes a lane turns in one turn.
pub fn Sky.speed(self, lane: Lane) -> Int { @lanes - lane }

pub proof fn inner_lanes_are_faster(sky: Sky, inner: Lane, outer: Lane) {
  claim if inner < outer < sky.lanes { sky.speed(inner) > sky.speed(outer) > 0 }

  // The outer lane turns by one spoke, the next by two, and so on.
  claim if outer == sky.lanes - 1 { sky.speed(outer) == 1 }
  claim if inner + 1 == outer and outer < sky.lanes { sky.speed(inner) == sky.speed(outer) + 1 }
}

pub fn turned(spoke: Spoke, by: Int) -> Spoke { (spoke + by).floor_mod(spokes) }

pub fn Sky.allows(self, move: Move) -> Bool {
  // Only the two edges stop a move, so the player is never left without one.
  claim result == match move {
    :inward => @rogue.lane > 1
    :hold => true
    :outward => @rogue.lane < @lanes - 1
  }

  1 <= @rogue.lane + move.shift < @lanes
}

// How many spokes the rogue has to go, counterclockwise, to reach a moon.
pub fn Sky.gap_to(self, moon: Moon) -> Spoke { turned(@rogue.spoke, -moon.slot.spoke) }

// Whether the rogue passes a moon head-on. Two that start a turn in one slot are already parting.
pub fn Sky.passes(self, move: Move, moon: Moon) -> Bool {
  // They have the same speed, so if they meet, it's on a slot or halfway between two. This walks
  // them both through the turn half a slot at a time.
  claim result
    == (moon.slot.lane == @rogue.lane + move.shift
      and any halves in 1..=2 * @speed(moon.slot.lane) {
        (2 * moon.slot.spoke + halves).floor_mod(24) == (2 * @rogue.spoke - halves).floor_mod(24)
      })

  moon.slot.lane == @rogue.lane + move.shift and 1 <= @gap_to(moon) <= 2 * @speed(moon.slot.lane)
}

// The spoke that a moon's lane carries it to in one turn.
fn Sky.next_spoke(self, moon: Moon) -> Spoke { turned(moon.slot.spoke, @speed(moon.slot.lane)) }

// Whether `upper` drops into the slot that `lower` has just reached.
fn Sky.displaces(self, move: Move, upper: Moon, lower: Moon) -> Bool {
  @passes(move, upper)
    and upper.slot.lane == lower.slot.lane + 1
    and @next_spoke(upper) == @next_spoke(lower)
}

// Every fate is settled from the sky as the turn began, so one exchange can't set off another.
pub fn Sky.fate(self, move: Move, moon: Moon) -> Fate {
  if @passes(move, moon) { return :drops }
  if @moons.any(upper => @displaces(move, upper, moon)) { :rises } else { :coasts }
}

fn Sky.moved(self, move: Move, moon: Moon) -> Moon {
  lane = moon.slot.lane + @fate(move, moon).shift
  Moon { ..moon, slot: Slot { lane, spoke: @next_spoke(moon) } }
}

// The sky after one turn. Each moon keeps its position in the list.
pub fn Sky.after(self, move: Move) -> Sky {
  require @allows(move)
  claim result.lanes == @lanes and result.is_rogue_marked == @is_rogue_marked
  claim result.moons.size == @moons.size

  // The rogue shifts as it's told, and then goes backward at the speed of its new lane.
  claim result.rogue.lane == @rogue.lane + move.shift
  claim (result.rogue.spoke + @speed(result.rogue.lane)) % spokes == @rogue.spoke

  // Every other moon goes forward at the speed of its old lane, and shifts by one lane at most.
  claim every i, moon in @moons {
    result.moons[i].mark == moon.mark
      and result.moons[i].slot.spoke == (moon.slot.spoke + @speed(moon.slot.lane)) % spokes
      and -1 <= result.moons[i].slot.lane - moon.slot.lane <= 1
  }

  // A moon drops exactly when it's passed.
  claim every i, moon in @moons {
    (result.moons[i].slot.lane < moon.slot.lane) == @passes(move, moon)
  }

  // A moon rises exactly when another has dropped into the slot that it would have had.
  claim every i, moon in @moons {
    (result.moons[i].slot.lane > moon.slot.lane) == any j, other in @moons {
      @passes(move, other)
        and result.moons[j].slot.lane == moon.slot.lane
        and result.moons[j].slot.spoke == result.moons[i].slot.spoke
    }
  }

  lane = @rogue.lane + move.shift
  rogue = Slot { lane, spoke: turned(@rogue.spoke, -@speed(lane)) }
  Sky { ..self, rogue, moons: @moons.map(moon => @moved(move, moon)) }
}

// The previews and the animation go by `fate`, so it has to be what the turn then does.
pub proof fn fates_come_true(sky: Sky, move: Move) {
  require sky.allows(move)
  claim every i, moon in sky.moons {
    sky.after(move).moons[i].slot.lane
      == moon.slot.lane + match sky.fate(move, moon) {
        :coasts => 0
        :drops => -1
        :rises => 1
      }
  }
}

fn Sky.is_aligned_on(self, spoke: Spoke) -> Bool {
  (not @is_rogue_marked or @rogue.spoke == spoke)
    and @moons.all(moon => moon.mark is none or moon.slot.spoke == spoke)
}

// The spoke that every marked moon is on, if there is one. The rogue can't make an eclipse alone.
pub fn Sky.eclipse(self) -> Spoke? {
  claim every spoke: Spoke {
    (result == some(spoke))
      == ((any moon in @moons { moon.mark is not none })
        and (every moon in @moons {
          if moon.mark is not none { moon.slot.spoke == spoke }
        })
        and (if @is_rogue_marked { @rogue.spoke == spoke }))
  }

  first = try @moons.first_where(moon => moon.mark is not none)
  if @is_aligned_on(first.slot.spoke) { first.slot.spoke } else { none }
}

pub fn Sky.is_eclipse(self) -> Bool {
  // Most of the game's claims are worded with this, so it has one of its own.
  spec marked = @moons.filter(moon => moon.mark is not none)
  claim result
    == (not marked.is_empty() and every moon in marked {
      moon.slot.spoke == marked[0].slot.spoke
        and (if @is_rogue_marked { moon.slot.spoke == @rogue.spoke })
    })

  @eclipse() is not none
}

import random
import ./chart
import ./choice { Choice }
import ./helpers { charted, drafted, slot_of }
import ./levels

expect charted(Draft().sky()) == "............ <........... ............ ............"

test "every level's starting sky can be edited" {
  level = levels.level(each(1..=24))
  expect charted(drafted(level.chart).sky()) == level.chart
}

test "a random puzzle's starting sky can be edited" {
  start = Choice.random(each(0..10)).puzzle().start
  expect Draft.of(start).map(draft => charted(draft.sky())) == charted(start)
}

test "a sky that the workshop couldn't have made is no draft" {
  text = each(
    "<........... ............ ............",
    "A..A........ <........... ............ ............",
    "o........... <........... ............ oooooooooooo",
  )
  expect Draft.of(chart.sky(text)) is none
}

test "each refusal has its own reason" {
  var draft = drafted("A........... ............ <........... ............ oooooooooooo")
  expect draft.place(:amber, slot_of(3, 12)) fails Refusal.rogue_replaced
  expect draft.place(:empty, slot_of(3, 12)) fails Refusal.rogue_erased
  expect draft.place(:rogue, slot_of(1, 4)) fails Refusal.rogue_innermost
  expect draft.place(:plain, slot_of(5, 12)) fails Refusal.too_many_plain
  expect draft.set_fifth_lane(false) fails Refusal.lane_in_use
}

test "a plain moon that replaces another isn't a thirteenth" {
  var draft = drafted("............ <........... ............ oooooooooooo")
  draft.place(:plain, slot_of(1, 5))
  expect charted(draft.sky()) == "............ <........... ............ oooooooooooo"
}

// The model keeps a list of moons, and follows README.md's rules for a draft.
data Model {
  lanes: LaneCount = 4,
  rogue: Slot = Slot { lane: 2, spoke: 0 },
  moons: List<Moon> = [],
}

// Returns false if it's refused.
fn Model.place(edit self, piece: Piece, slot: Slot) -> Bool {
  var others = @moons.filter(moon => moon.slot != slot)
  if piece == :rogue {
    if slot.lane == 0 { return false }
    @rogue = slot
  } else if slot == @rogue {
    return false
  } else if piece == :plain {
    if others.count(moon => moon.mark is none) >= 12 { return false }
    others.push(Moon { slot })
  } else if piece != :empty {
    mark = Mark.from_name(piece.name)
    others = others.filter(moon => moon.mark != mark) + [Moon { slot, mark }]
  }

  @moons = others
  true
}

fn Model.set_fifth_lane(edit self, is_wanted: Bool) -> Bool {
  if not is_wanted and (@rogue.lane == 4 or @moons.any(moon => moon.slot.lane == 4)) {
    return false
  }

  @lanes = if is_wanted { 5 } else { 4 }
  true
}

test "editing agrees with a plain list of moons" {
  var rng = random.new(each(0..20))
  var draft = Draft(), model = Model {}
  for _ in 0..300 {
    var was_done = true
    if rng.below(8) == 0 {
      is_wanted = rng.below(4) == 0
      draft.set_fifth_lane(is_wanted) catch _ { was_done = false }
      expect was_done == model.set_fifth_lane(is_wanted)
    } else {
      // Plain moons come up often enough to reach their limit.
      piece = Piece.all.get(rng.below(10)) else :plain
      slot = Slot { lane: rng.below(model.lanes), spoke: rng.below(12) }
      draft.place(piece, slot) catch _ { was_done = false }
      expect was_done == model.place(piece, slot)
    }

    expect Sky.of(model.lanes, model.rogue, false, model.moons).map(charted) == charted(draft.sky())
  }
}

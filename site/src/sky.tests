import ./chart
import ./helpers { Scatter, charted, scattered }

fn turn(before: Str, move: Move) -> Text { charted(chart.sky(before).after(move)) }

test "inner lanes turn faster, and the rogue goes the other way" {
  expect turn("A.......<... B........... ..........C.", :hold)
    == ".A.....<.... ..B......... .C.........."
}

test "five lanes turn by one spoke to five" {
  expect turn("A.......<... B........... C........... D........... o...........", :hold)
    == ".A.....<.... ..B......... ...C........ ....D....... .....o......"
}

test "the rogue goes at the speed of the lane that it shifts to" {
  expect turn("<........... ............ A...........", :inward)
    == "............ ..........<. ...A........"
}

test "a moon drops whether it's met on a slot or between two" {
  expect turn("...A<....... ............ ............", :hold)
    == "...<........ ....A....... ............"
  expect turn("..A.<....... ............ ............", :hold)
    == "...<........ ...A........ ............"
}

test "a moon that's out of reach, behind the rogue or in another lane is left alone" {
  expect turn(".A..<B...... ...C........ ............", :hold)
    == "..A<..B..... .....C...... ............"
}

test "several moons can be passed in a turn, across the top of the dial" {
  expect turn("............ o<.......A.B ............", :hold)
    == "............ ...........< .Bo........A"
}

test "a dropping moon lifts the one beneath it, which isn't then knocked back" {
  expect turn("...A<....... ..B......... .C..........", :hold)
    == "...<B....... ....A....... ....C......."
}

test "a moon that's lifted into the rogue's slot parts from it without an encounter" {
  shared = chart.sky("..A.<....... .B.......... ............").after(:hold)
  expect charted(shared) == "...B........ ...A........ ............"
  expect charted(shared.after(:hold)) == "..<.B....... .....A...... ............"
}

test "shifting in beside a moon isn't meeting it head-on" {
  expect turn("....<....... ....A....... ............", :inward)
    == "............ ..<...A..... ............"
}

test "the rogue can't leave the dial or enter the innermost lane" {
  outer = chart.sky("<........... ............ ............")
  expect Move.all.filter(move => outer.allows(move)) == [Move.inward, Move.hold]
  expect Move.all.filter(move => outer.after(:inward).allows(move)) == [Move.hold, Move.outward]
}

expect chart.sky("...A..<..... o..B........ ...C.o......").eclipse() == some(3)
expect chart.sky("...A..<..... o..B........ ....C.......").eclipse() is none
expect chart.sky("...A..<..... .........B.. ............").eclipse() is none
expect chart.sky("...A..*..... ...B........ ............").eclipse() is none
expect chart.sky("...*........ ...B........ ...A........").eclipse() == some(3)
expect chart.sky("...<........ ...o........ ...o........").eclipse() is none

test "two moons can't start in one slot, and none beyond the outer lane" {
  (rogue, moon) = (Slot { lane: 1, spoke: 0 }, Moon { slot: Slot { lane: 3, spoke: 5 } })
  expect Sky.of(4, rogue, false, [moon]) is not none
  expect Sky.of(4, rogue, false, [moon, moon]) is none
  expect Sky.of(3, rogue, false, [moon]) is none
}

test "a malformed chart isn't read" {
  expect chart.read("<........... ............") is none
  expect chart.read("<........... ............ ....") is none
  expect chart.read("<........... <........... ............") is none
  expect chart.read("............ ............ <...........") is none
  expect chart.read("<........... ....Z....... ............") is none
}

// Plays a turn as one would on a table, in 120 small steps and then an exchange at a time.
fn slots_by_hand(sky: Sky, move: Move) -> List<Slot> {
  lane = sky.rogue.lane + move.shift
  var slots = sky.moons.map(moon => moon.slot), met = List<Int>()
  for i, start in sky.moons.map(moon => moon.slot) {
    speed = sky.lanes - start.lane
    for step in 1..=120 {
      apart = (start.spoke * 120 + speed * step) - (sky.rogue.spoke * 120 - speed * step)
      if start.lane == lane and apart % 1440 == 0 { met.push(i) }
    }

    slots[i].spoke = (start.spoke + speed) % 12
  }

  for i in met {
    below = Slot { lane: lane - 1, spoke: slots[i].spoke }
    if slots.find(below) is some(occupant) { slots[occupant].lane = lane }
    slots[i] = below
  }

  slots
}

test "turns match those played by hand" (scatter: Scatter, moves: List<Move>) {
  var sky = scattered(scatter)
  for move in moves {
    if not sky.allows(move) { continue }
    expected = slots_by_hand(sky, move)
    sky = sky.after(move)
    expect sky.moons.map(moon => moon.slot) == expected
  }
}

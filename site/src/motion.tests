import ./chart
import ./helpers { Scatter, scattered }
import ./sky { Move }

fn is_near(a: Place, b: Place) -> Bool {
  a.lane.is_near(b.lane, 0.001) and (a.spoke - b.spoke + 6.0).floor_mod(12.0).is_near(6.0, 0.001)
}

test "every path runs from one sky of the rules to the next" (scatter: Scatter, move: Move) {
  before = scattered(scatter)
  if not before.allows(move) { return }
  (turn, after) = (Turn { before, move }, before.after(move))
  expect is_near(rogue_place(turn, 0.0), rogue_at_rest(before))
  expect is_near(rogue_place(turn, 1.0), rogue_at_rest(after))
  for i, moon in before.moons {
    expect is_near(moon_place(turn, moon, 0.0), place_of(moon.slot))
    expect is_near(moon_place(turn, moon, 1.0), place_of(after.moons[i].slot))
  }
}

test "an encounter is shown where the two cross, even between slots" {
  turn = Turn { before: chart.sky("............ .o.A.B<..... ............"), move: :hold }
  expect encounters(turn).map(met => met.place)
    == [Place { lane: 1.0, spoke: 4.5 }, Place { lane: 1.0, spoke: 5.5 }]
}

test "the rogue steps aside only when it shares a slot" {
  before = chart.sky("..A.<....... .B.......... ............")
  expect rogue_at_rest(before) == Place { lane: 2.0, spoke: 4.0 }
  expect 2.6 < rogue_at_rest(before.after(:hold)).spoke < 2.8
}

test "a marked rogue that shares a slot in an eclipse is drawn on the spoke" {
  sky = chart.sky("..A.*....... .B.......... ............").after(:hold)
  expect sky.eclipse() == some(3) and is_near(rogue_in_eclipse(sky, 0.0), rogue_at_rest(sky))
  expect is_near(rogue_in_eclipse(sky, 1.0), Place { lane: 1.5, spoke: 3.0 })
}

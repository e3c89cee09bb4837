import ./chart

test "a sky that's already in eclipse needs no moves" {
  expect shortest_route(chart.sky("A.....<..... A........... ............"), 0) == some([])
}

// Either first move knocks a moon. The way through is to drop A into B's lane, and then drop B.
test "the route is the shortest, and isn't found with too few turns" {
  sky = chart.sky("..A.<....... B........... ............")
  expect shortest_route(sky, 2) is none
  expect shortest_route(sky, 5) == some([Move.hold, Move.inward, Move.hold])
}

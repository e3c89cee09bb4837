import ./helpers { charted }

test "a generated puzzle has three marked moons, and takes four or five turns of steering" {
  set_time_limit(120s)
  puzzle = generate(each(0..25))
  expect puzzle.start.moons.filter_map(moon => moon.mark) == [Mark.amber, Mark.beryl, Mark.cobalt]
  expect puzzle.par is 4 | 5 and puzzle.start.lanes is 4 | 5

  var idle = puzzle.start
  for _ in 0..puzzle.turn_limit() {
    idle = idle.after(:hold)
    expect not idle.is_eclipse()
  }
}

// If this changes, links that people have shared will open other puzzles.
expect charted(generate(4242).start)
  == "...o......A. ...B.o....<. ..o.......C. o........... ...........o"

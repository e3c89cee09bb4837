fn solved_up_to(last: Int) -> Progress {
  var progress = Progress {}
  for number in levels.numbers()[..last] { progress.record(:level(number), 1) }
  progress
}

test "the level to play is the first that's unsolved, even with later ones done" {
  var progress = solved_up_to(4)
  progress.record(:level(6), 3)
  progress.record(:level(24), 2)
  expect progress.level_to_play() == Choice.level(5) and progress.level_stars() == 9
}

expect solved_up_to(23).level_to_play() == Choice.level(24)
expect solved_up_to(24).level_to_play() == Choice.level(1)

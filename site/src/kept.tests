import ./choice { Choice }

fn puzzle_of(number: Int) -> Puzzle { Choice.level(number).puzzle() }

test "an unfinished game reads back as itself, and no other is kept" (moves: List<Move>) {
  var game = Game(puzzle_of(1))
  for move in moves { game.play(move) }
  if game.turns.is_empty() or game.stars() > 0 {
    expect to_text(game) is none
  } else {
    expect from_text(game.puzzle, to_text(game) else "") == some(game)
  }
}

// Level 1 starts in lane 3 of 4, has four turns, and is won by staying twice.
fn turns_used(text: Str) -> Int? { from_text(puzzle_of(1), text).map(game => game.turns.size) }

test turns_used {
  `{"moves":["inward","outward"]}`             => some(2)
  `{"moves":["outward","hold","hold","hold"]}` => some(4)
  `{"moves":["outward","hold","hold","hold","hold"]}` => none
  `{"moves":["outward","outward"]}`            => none
  `{"moves":["inward","inward","hold"]}`       => none
  `{"moves":["hold","hold"]}`                  => none
  `{"moves":["hold","hold","hold"]}`           => none
  `{"moves":["hold","sideways"]}`              => none
  `{"moves":["hold"`                           => none
  `{}`                                         => none
}

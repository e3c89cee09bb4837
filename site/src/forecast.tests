import ./game { Puzzle }
import ./helpers { Scatter, scattered }

test "the next turn is forecast exactly as it's then played" (scatter: Scatter, moves: List<Move>) {
  var game = Game(Puzzle.of(scattered(scatter), max_par: 4) else return)
  for move in moves {
    if not game.allows(move) { continue }
    foretold = rows(game, move)
    game.play(move)
    turn = game.turns.size
    expect (eclipse_turn(foretold) == turn) == (game.status() == :eclipsed)
    for moon in game.sky.moons {
      if moon.mark is none { continue }
      expect foretold.first_where(row => row.mark == moon.mark)?.entries[turn].spoke
        == moon.slot.spoke
    }
  }
}

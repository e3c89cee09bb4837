import ./chart
import ./choice { Choice }
import ./helpers { Scatter, scattered }

// The quickest way is to drop A into B's lane, drop B, and let it catch up.
fn chase() -> Game {
  Game(Puzzle.of(chart.sky("..A.<....... B........... ............")) else panic("it's solvable"))
}

fn played(moves: [Move]) -> Game {
  var game = chase()
  for move in moves { game.play(move) }
  game
}

test "a puzzle has two turns more than its par" {
  expect chase().puzzle.par == 3 and chase().turns_left() == 5
}

test "a sky that's solved already, or can never be, isn't a puzzle" {
  expect Puzzle.of(chart.sky("A.....<..... B........... ............")) is none
  expect Puzzle.of(chart.sky("<........... ............ A..B........")) is none
}

test "an eclipse ends the game" {
  game = played([:hold, :inward, :hold, :hold])
  expect game.status() == :eclipsed and game.turns.size == 3 and game.stars() == 3
  expect game.hint() is none
}

test "the last turn ends the game" {
  game = played([:hold, :hold, :hold, :hold, :hold, :hold])
  expect game.status() == :out_of_turns and game.turns.size == 5 and game.stars() == 0
}

// B would catch A in two turns, but takes three once A has been knocked into a faster lane.
test "a turn over par costs a star" {
  var game =
    Game(Puzzle.of(chart.sky("....A.<..... ............ B...........")) else panic("it's solvable"))
  for _ in 0..3 { game.play(:hold) }
  expect game.puzzle.par == 2 and game.stars() == 2
}

test "an eclipse on the last spare turn counts, and earns one star" {
  start = chart.sky("..A......... ...<.......B ............ ............")
  var game = Game(Puzzle.of(start) else panic("it's solvable"))
  for move in [Move.outward, :inward, :inward, :hold] { game.play(move) }
  expect game.status() == :eclipsed and game.turns_left() == 0 and game.stars() == 1
}

// This is level 1, whose par is 2.
fn stars_with_hint(moves: [Move]) -> Stars {
  var game = Game(Choice.level(1).puzzle())
  game.mark_hinted()
  for move in moves { game.play(move) }
  game.stars()
}

test stars_with_hint {
  [:hold]                             => 0
  [:hold, :hold]                      => 2
  [:inward, :hold, :hold]             => 2
  [:outward, :inward, :inward, :hold] => 1
  [:outward, :hold, :hold, :hold]     => 0
}

test "a game records the moves that it took, each with the sky that it was made in" {
  game = played([:outward, :inward, :inward, :outward])
  start = chase().sky
  expect game.turns == [
    Turn { before: start, move: :inward },
    Turn { before: start.after(:inward), move: :outward },
  ]
}

test "a move off the dial costs nothing" { expect played([:outward]) == chase() }

test "following the hints wins at par" (scatter: Scatter) {
  var game = Game(Puzzle.of(scattered(scatter), max_par: 4) else return)
  while game.hint() is some(move) { game.play(move) }
  expect game.status() == :eclipsed and game.turns.size == game.puzzle.par
}

test "undoing the turns astray, and no fewer, brings back a hint" (moves: List<Move>) {
  game = played(moves)
  if game.status() == :eclipsed { return }
  made = game.turns.map(turn => turn.move)
  kept = made.size - game.turns_astray()
  expect played(made[..kept]).hint() is not none
  if kept < made.size { expect played(made[..kept + 1]).hint() is none }
}

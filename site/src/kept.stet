// The unfinished games, which the browser keeps.
import json { Json }
import ./game { Game, Puzzle }
import ./sky { Move }

// A puzzle's sky never changes, so its moves are all that a game needs.
data Kept { moves: List<Move> }
Kept is Json { is_saved = true }

// There's nothing to keep of a game that's won, or hasn't begun.
fn to_text(game: Game) -> Text? {
  if game.turns.is_empty() or game.status() == :eclipsed { return none }
  json.encode(Kept { moves: game.turns.map(turn => turn.move) })
}

// Returns none if the text is damaged, the rules refuse one of its moves, or they end in a win.
fn from_text(puzzle: Puzzle, text: Str) -> Game? {
  kept = try json.try_decode<Kept>(text)
  var game = Game(puzzle)
  for move in kept.moves {
    if not game.allows(move) { return none }
    game.play(move)
  }

  if game.status() == :eclipsed { none } else { game }
}

// The unfinished games, which the browser keeps.
//
// Each has a key of its own, so neither damage to one nor a tab that writes it can touch another.
import json { Json }
import ./choice { Choice }
import ./game { Game, Puzzle }
import ./sky { Move }

// A puzzle's sky never changes, so its moves are all that a game needs.
data Kept { moves: List<Move> }
Kept is Json { is_saved = true }

const prefix = "wrong-way-moon-game/"

fn key_of(chosen: Choice) -> Text { "{prefix}{chosen.code()}" }

// The puzzle's game as it was left, or else a new one.
pub fn resume(chosen: Choice) -> Game {
  puzzle = chosen.puzzle()
  text = Storage.get(:local, key_of(chosen)) else return Game(puzzle)
  from_text(puzzle, text) else Game(puzzle)
}

pub fn keep(chosen: Choice, game: Game) {
  is_kept = to_text(game) is some(text) and Storage.set(:local, key_of(chosen), text)

  // This covers full storage too, where the earlier copy is no longer the game that was left.
  if not is_kept { _ = Storage.set(:local, key_of(chosen), none) }
}

// There's nothing to keep of a game that's won, or hasn't begun.
fn to_text(game: Game) -> Text? {
  if game.turns.is_empty() or game.status() == :eclipsed { return none }
  json.encode(Kept { moves: game.turns.map(turn => turn.move) })
}

// Returns none if the text is damaged, the rules refuse one of its moves, or they end in a win.
fn from_text(puzzle: Puzzle, text: Str) -> Game? {
  kept = try json.try_decode<Kept>(text)
  var game = Game(puzzle)
  for move in kept.moves {
    if not game.allows(move) { return none }
    game.play(move)
  }

  if game.status() == :eclipsed { none } else { game }
}

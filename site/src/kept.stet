// The unfinished games, which the browser keeps.
//
// Each has a key of its own, so neither damage to one nor a tab that writes it can touch another.
import json { Json }
import ./choice { Choice }
import ./game { Game, Puzzle }
import ./sky { Move }

// A puzzle's sky never changes, so its moves are all that a game needs.
data Kept { moves: List<Move> }
Kept is Json { is_saved = true }

const prefix = "wrong-way-moon-game/"

// Every level's game is kept, but only this many daily and random ones.
const limit = 20

// This holds a list of those games' keys, with the one that was changed last at the front.
const order_key = "wrong-way-moon-order"

fn key_of(chosen: Choice) -> Text { "{prefix}{chosen.code()}" }

// The puzzle's game as it was left, or else a new one.
pub fn resume(chosen: Choice) -> Game {
  puzzle = chosen.puzzle()
  text = Storage.get(:local, key_of(chosen)) else return Game(puzzle)
  from_text(puzzle, text) else Game(puzzle)
}

pub fn keep(chosen: Choice, game: Game) {
  is_kept = to_text(game) is some(text) and Storage.set(:local, key_of(chosen), text)
  if not is_kept {
    // This covers full storage too, where the earlier copy is no longer the game that was left.
    _ = Storage.set(:local, key_of(chosen), none)
  } else if chosen is not :level(_) {
    drop_oldest(key_of(chosen))
  }
}

// If the order has been lost, that costs no game, but which of them goes first is arbitrary.
fn drop_oldest(newest: Text) {
  earlier = json.try_decode<List<Text>>(Storage.get(:local, order_key) else "") else []
  held = Storage.keys(:local).filter(key => is_limited(key) and is_readable(key))
  (staying, going) = split_by_age(held, [newest] + earlier)
  for key in going { _ = Storage.set(:local, key, none) }
  _ = Storage.set(:local, order_key, json.encode(staying))
}

fn is_limited(key: Str) -> Bool {
  code = key.strip_prefix(prefix) else return false
  Choice.from_code(code) is some(:daily(_) | :random(_))
}

// This doesn't try the moves, since setting twenty puzzles would hold up the turn.
fn is_readable(key: Str) -> Bool {
  Storage.get(:local, key) is some(text) and json.try_decode<Kept>(text) is not none
}

// The keys that come first in the order, up to the limit, and the rest.
fn split_by_age(keys: [Text], order: [Text]) -> (List<Text>, List<Text>) {
  ranked = keys.sorted_by(key => order.find(key) else order.size)
  room = min(limit, ranked.size)
  (ranked[..room], ranked[room..])
}

// There's nothing to keep of a game that's won, or hasn't begun.
fn to_text(game: Game) -> Text? {
  if game.turns.is_empty() or game.status() == :eclipsed { return none }
  json.encode(Kept { moves: game.turns.map(turn => turn.move) })
}

// Returns none if the text is damaged, the rules refuse one of its moves, or they end in a win.
fn from_text(puzzle: Puzzle, text: Str) -> Game? {
  kept = try json.try_decode<Kept>(text)
  var game = Game(puzzle)
  for move in kept.moves {
    if not game.allows(move) { return none }
    game.play(move)
  }

  if game.status() == :eclipsed { none } else { game }
}

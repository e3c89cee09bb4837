// The unfinished games, which the browser keeps.
//
// Each has a key of its own, so neither damage to one nor a tab that writes it can touch another.
import json { Json }
import ./choice { Choice }
import ./draft { Draft }
import ./game { Game, Puzzle, sky_at }
import ./sky { Move }
import ./storage_keys { game_order, game_prefix, kinds_never_clash, shelf_prefix }

// A puzzle's sky never changes, so its moves and its mark are all that a game needs.
data Kept { moves: List<Move>, is_hinted: Bool = false }
Kept is Json { is_saved = true }

fn Kept.has_turns(self) -> Bool { not @moves.is_empty() }

// Every level's game is kept, but only this many daily, random and made ones.
const most_droppable_games = 20

fn key_of(chosen: Choice) -> Text {
  claim not result.starts_with(shelf_prefix) by { kinds_never_clash(result) }

  "{game_prefix}{chosen.code()}"
}

// The puzzle's game as it was left, or else a new one.
pub fn resume(chosen: Choice) -> Game {
  claim result.stars() == 0
  claim Storage.set never called

  puzzle = chosen.puzzle()
  text = Storage.get(:local, key_of(chosen)) else return Game(puzzle)
  from_text(puzzle, text) else Game(puzzle)
}

pub fn keep(chosen: Choice, game: Game) {
  // It writes no other puzzle's game, and drops none but a daily, random or made one.
  claim before Storage.set(_, key, text) {
    (key == key_of(chosen) and (text is none or text == to_text(game)))
      or key == game_order
      or (text is none and is_droppable_game(key))
  }

  // Nor can it cost a star, or a saved sky.
  claim before Storage.set(_, key, _) { key != storage_keys.stars }
  claim before Storage.set(_, key, _) { not key.starts_with(shelf_prefix) }

  // This shows that writing the order can't replace a saved sky.
  proof kinds_never_clash(game_order)
  is_kept = to_text(game) is some(text) and Storage.set(:local, key_of(chosen), text)
  if not is_kept {
    // This covers full storage too, where the earlier copy is no longer the game that was left.
    _ = Storage.set(:local, key_of(chosen), none)
  } else if chosen is not :level(_) {
    remaining = drop_oldest([key_of(chosen)] + read_order())
    write_order(remaining)
  }
}

// If the order has been lost, that costs no game, but which of them goes first is arbitrary.
fn read_order() -> List<Text> {
  json.try_decode<List<Text>>(Storage.get(:local, game_order) else "") else []
}

fn write_order(keys: List<Text>) { _ = Storage.set(:local, game_order, json.encode(keys)) }

// Removes the games that there's no room for, and returns the keys of those that stay.
fn drop_oldest(newest_first: [Text]) -> List<Text> {
  claim before Storage.set(_, key, text) { text is none and is_droppable_game(key) }

  var remaining = List<Text>()

  // Hinted games with no turns are counted apart, so that a hint never costs a game its moves.
  for with_turns in [true, false] {
    // A game that can't be read is in neither count. The moves aren't tried, since setting twenty
    // puzzles would hold up the turn.
    held = Storage.keys(:local).filter(key => {
      is_droppable_game(key) and read_game(key) is some(kept) and kept.has_turns() == with_turns
    })

    (staying, going) = split_by_age(held, newest_first)
    prove every key in going { is_droppable_game(key) }
    for key in going { _ = Storage.set(:local, key, none) }
    remaining.append(staying)
  }

  remaining
}

// Returns none if there's no such game, or its text is damaged.
fn read_game(key: Str) -> Kept? { json.try_decode<Kept>(try Storage.get(:local, key)) }

// Whether this is the key of a daily, random or made sky's game, which may go to make room.
fn is_droppable_game(key: Str) -> Bool {
  claim if result {
    key != storage_keys.stars and not key.starts_with(shelf_prefix)
  } by {
    kinds_never_clash(key)
  }

  code = key.strip_prefix(game_prefix) else return false

  // A made sky is told by its code alone, since solving twenty of them would hold up the turn.
  Draft.from_code(code) is not none or Choice.from_code(code) is some(:daily(_) | :random(_))
}

pub proof fn all_but_levels_are_droppable(chosen: Choice) {
  claim is_droppable_game(key_of(chosen)) == (chosen is not :level(_))

  choice.codes_read_back(chosen)
  choice.only_made_codes_are_drafts(chosen)
}

// The keys that come first in the order, as many as there's room for, and the rest.
fn split_by_age(keys: [Text], order: [Text]) -> (List<Text>, List<Text>) {
  claim is_permutation(result.0 + result.1, keys) and result.0.size == min(20, keys.size)
  claim every staying in result.0 {
    every going in result.1 {
      (order.find(staying) else order.size) <= (order.find(going) else order.size)
    }
  }

  ranked = keys.sorted_by(key => order.find(key) else order.size)
  room = min(most_droppable_games, ranked.size)
  (ranked[..room], ranked[room..])
}

// There's nothing to keep of a game that's won, or has neither a turn nor a hint.
fn to_text(game: Game) -> Text? {
  claim (result is none)
    == ((game.turns.is_empty() and not game.is_hinted) or game.sky.is_eclipse())

  if game.is_fresh() or game.status() == :eclipsed { return none }
  json.encode(Kept { moves: game.turns.map(turn => turn.move), is_hinted: game.is_hinted })
}

// Returns none if the text is damaged, the rules refuse one of its moves, or they end in a win.
fn from_text(puzzle: Puzzle, text: Str) -> Game? {
  kept = try json.try_decode<Kept>(text)
  game = try replayed(puzzle, kept.moves, kept.is_hinted)
  if game.status() == :eclipsed { none } else { game }
}

// Returns none if the rules refuse one of the moves.
fn replayed(puzzle: Puzzle, moves: [Move], is_hinted: Bool) -> Game? {
  claim every left: Game {
    (result == some(left)) == is_made_of(left, puzzle, moves, is_hinted)
  }

  var game = Game(puzzle)
  if is_hinted { game.mark_hinted() }
  for played, move in moves {
    invariant is_made_of(game, puzzle, moves[..played], is_hinted)
    invariant every left: Game {
      if is_made_of(left, puzzle, moves, is_hinted) {
        game.turns == left.turns[..played] and game.sky == sky_at(left.turns, left.sky, played)
      }
    }

    if not game.allows(move) { return none }
    game.play(move)
  }

  game
}

spec fn is_made_of(game: Game, puzzle: Puzzle, moves: [Move], is_hinted: Bool) -> Bool {
  game.puzzle == puzzle
    and game.turns.map(turn => turn.move) == moves
    and game.is_hinted == is_hinted
}

// A resumed game is exactly the one that was left.
pub proof fn games_read_back(game: Game) {
  claim if to_text(game) is some(text) { from_text(game.puzzle, text) == some(game) }
}

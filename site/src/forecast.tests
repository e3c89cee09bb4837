import ./choice { Choice }
import ./game { Puzzle }
import ./helpers { Scatter, scattered }

test "the next turn is forecast exactly as it's then played" (scatter: Scatter, moves: List<Move>) {
  var game = Game(Puzzle.of(scattered(scatter), max_par: 4) else return)
  for move in moves {
    if not game.allows(move) { continue }
    foretold = rows(game, move)
    game.play(move)
    turn = game.turns.size
    expect (eclipse_turn(foretold) == turn) == (game.status() == :eclipsed)
    for moon in game.sky.moons {
      if moon.mark is none { continue }
      expect foretold.first_where(row => row.mark == moon.mark)?.entries[turn].spoke
        == moon.slot.spoke
    }
  }
}

// Copies the slots down, and then counts on round the dial a spoke at a time.
fn row_by_hand(mark: Mark?, slots: [Slot], lanes: Int, columns: Int) -> Row {
  var found = List<Entry>(), last = slots[0]
  for slot in slots {
    found.push(Entry { spoke: slot.spoke, shift: slot.lane - last.lane })
    last = slot
  }

  while found.size < columns {
    for _ in last.lane..lanes {
      last.spoke = (last.spoke + (if mark is none { 11 } else { 1 })) % 12
    }

    found.push(Entry { spoke: last.spoke })
  }

  Row { mark, entries: found }
}

fn rows_by_hand(skies: [Sky], columns: Int) -> List<Row> {
  start = skies[0]
  var found = List<Row>()
  for mark in Mark.all {
    i = start.moons.find_where(moon => moon.mark == mark) else continue
    found.push(row_by_hand(mark, skies.map(sky => sky.moons[i].slot), start.lanes, columns))
  }

  if start.is_rogue_marked {
    found.push(row_by_hand(none, skies.map(sky => sky.rogue), start.lanes, columns))
  }

  found
}

// Tries every aim at every turn, and again once the game is over.
fn check_whole_game(puzzle: Puzzle, moves: [Move]) {
  var game = Game(puzzle), skies: List<Sky> = [puzzle.start]
  for move in moves + List.filled(puzzle.par + 2, Move.hold) {
    if not game.allows(move) { continue }
    for aim in Move.all {
      known = if game.allows(aim) { skies + [game.sky.after(aim)] } else { skies }
      expect rows(game, aim) == rows_by_hand(known, puzzle.par + 3)
    }

    game.play(move)
    skies.push(game.sky)
  }

  expect rows(game, :hold) == rows_by_hand(skies, skies.size)
}

test "every figure matches one worked out by hand, on any sky" (
  scatter: Scatter,
  moves: List<Move>,
) {
  check_whole_game(Puzzle.of(scattered(scatter), max_par: 4) else return, moves)
}

// The levels have up to four marks, which aren't in the order of their rows.
test "every figure matches one worked out by hand, in every level" {
  check_whole_game(Choice.level(each(1..=24)).puzzle(), [
    :inward, :outward, :outward, :hold, :inward,
  ])
}

part of forecast

// Once the aimed move is over, a body keeps to its lane and goes the same way in every turn.
spec fn has_coasted(game: Game, aim: Move, body: Body, from: Size, to: Size) -> Bool {
  (first, last) = (slot_at(game, aim, body, from), slot_at(game, aim, body, to))
  direction = if body is :rogue { -1 } else { 1 }
  last.lane == first.lane
    and last.spoke
      == (first.spoke + direction * game.sky.speed(first.lane) * (to - from)).floor_mod(12)
}

proof fn coasts(game: Game, aim: Move, body: Body, from: Size, to: Size) {
  require from == game.turns.size + (if game.allows(aim) { 1 } else { 0 }) and from <= to
  claim has_coasted(game, aim, body, from, to)

  if to > from { coasts(game, aim, body, from, to - 1) }
}

// A column for a turn that's been played or aimed lines up just when that turn's sky is in eclipse.
proof fn column_is_sky(shown: [Row], game: Game, aim: Move, turn: Size, sky: Sky) {
  require every body: Body {
    if is_marked(game.sky, body) {
      any row in shown { is_true_of(row, game, aim, body) }
    }
  }

  require every row in shown {
    any body: Body { is_true_of(row, game, aim, body) }
  }

  require (turn <= game.turns.size and sky == sky_at(game.turns, game.sky, turn))
    or (turn == game.turns.size + 1 and game.allows(aim) and sky == game.sky.after(aim))
  claim lines_up(shown, turn) == sky.is_eclipse()

  prove every body: Body {
    is_marked(sky, body) == is_marked(game.sky, body)
      and slot_at(game, aim, body, turn) == slot_in(sky, body)
  }

  prove every row in shown {
    turn < row.entries.size and any body: Body {
      is_marked(sky, body) and row.entries[turn].spoke == slot_in(sky, body).spoke
    }
  }

  prove every body: Body {
    if is_marked(sky, body) {
      any row in shown { row.entries[turn].spoke == slot_in(sky, body).spoke }
    }
  }

  prove every i, moon in sky.moons {
    is_marked(sky, :moon(i)) == (moon.mark is not none) and slot_in(sky, :moon(i)) == moon.slot
  }

  prove is_marked(sky, :rogue) == sky.is_rogue_marked and slot_in(sky, :rogue) == sky.rogue
  prove if lines_up(shown, turn) { sky.eclipse() == some(shown[0].entries[turn].spoke) }
}

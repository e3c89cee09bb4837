// The figures in the almanac: each marked moon's spoke at every turn, past and to come.
import ./game { Game, sky_at }
import ./sky { Mark, Move, Sky, Slot, Spoke, turned }

part proofs/forecast

// `shift` is the change of lane that the moon made in that turn.
pub data Entry { spoke: Spoke, shift: Int = 0 }

// The rogue's row has no mark. There's an entry for the start, and then one for each turn.
pub data Row { mark: Mark?, entries: List<Entry> }

// What a row is about. A moon goes by its position in the sky's list.
type Body = moon(Size) | rogue

// The next turn is played with `aim`. After that, every moon is taken to keep to its lane.
pub fn rows(game: Game, aim: Move) -> List<Row> {
  // There's a true row for each marked moon, and for a marked rogue, and there's no other.
  claim every body: Body {
    if is_marked(game.sky, body) {
      any row in result { is_true_of(row, game, aim, body) }
    }
  }

  claim every row in result {
    any body: Body { is_true_of(row, game, aim, body) }
  }

  claim result.size
    == game.sky.moons.count(moon => moon.mark is not none)
      + (if game.sky.is_rogue_marked { 1 } else { 0 })
  claim never panics

  var found = List<Row>()
  for i, moon in game.sky.moons {
    invariant every j in 0..i {
      if is_marked(game.sky, :moon(j)) {
        any row in found { is_true_of(row, game, aim, :moon(j)) }
      }
    }

    if moon.mark is not none { found.push(row_of(game, aim, :moon(i))) }
  }

  found.sort_by(row => row.mark?.label else "")
  if game.sky.is_rogue_marked { found.push(row_of(game, aim, :rogue)) }
  found
}

fn row_of(game: Game, aim: Move, body: Body) -> Row {
  proved require is_marked(game.sky, body)
  claim is_true_of(result, game, aim, body)

  var skies = game.turns.map(turn => turn.before) + [game.sky]
  if game.allows(aim) { skies.push(game.sky.after(aim)) }
  last_turn = if game.status() == :playing { game.puzzle.turn_limit() } else { game.turns.size }
  prove every turn in 0..skies.size { slot_at(game, aim, body, turn) == slot_in(skies[turn], body) }
  prove every turn in skies.size..=last_turn {
    has_coasted(game, aim, body, skies.size - 1, turn)
  } by {
    coasts(game, aim, body, skies.size - 1, turn)
  }

  match body {
    :moon(i) => {
      known = skies.map(sky => sky.moons[i].slot)
      Row { mark: game.sky.moons[i].mark, entries: entries(game.sky, known, 1, last_turn) }
    }
    :rogue => {
      known = skies.map(sky => sky.rogue)
      Row { mark: none, entries: entries(game.sky, known, -1, last_turn) }
    }
  }
}

fn entries(sky: Sky, known: [Slot], direction: Int, last_turn: Int) -> List<Entry> {
  last = known[known.size - 1]
  List.filled_by(last_turn + 1, turn => {
    if known.get(turn) is some(slot) {
      Entry { spoke: slot.spoke, shift: slot.lane - known[max(turn - 1, 0)].lane }
    } else {
      Entry {
        spoke: turned(last.spoke, direction * sky.speed(last.lane) * (turn + 1 - known.size)),
      }
    }
  })
}

// The first turn at which every row has the same spoke.
pub fn eclipse_turn(all: [Row]) -> Int? {
  require every row in all { row.entries.size == all[0].entries.size }
  claim never panics
  claim if result is some(turn) {
    lines_up(all, turn) and every earlier in 0..turn { not lines_up(all, earlier) }
  } else {
    every turn: Size { not lines_up(all, turn) }
  }

  first = try all.first()
  for turn, entry in first.entries {
    if all.all(row => row.entries[turn].spoke == entry.spoke) { return turn }
  }

  none
}

// A player spends turns on the almanac's word. So it never shows an eclipse in the past, and shows
// one now, or after the aimed move, exactly when there is one.
pub proof fn eclipses_are_foretold(game: Game, aim: Move) {
  spec shown = rows(game, aim)
  spec foretold = eclipse_turn(shown)
  spec now = game.turns.size
  claim if foretold is some(turn) { turn >= now }
  claim (foretold == some(now)) == game.sky.is_eclipse()
  claim if game.allows(aim) {
    (foretold == some(now + 1)) == game.sky.after(aim).is_eclipse()
  }

  prove every turn in 0..now { not lines_up(shown, turn) } by {
    column_is_sky(shown, game, aim, turn, game.turns[turn].before)
  }

  column_is_sky(shown, game, aim, now, game.sky)
  if game.allows(aim) {
    column_is_sky(shown, game, aim, now + 1, game.sky.after(aim))
  }
}

spec fn lines_up(all: [Row], turn: Int) -> Bool {
  not all.is_empty() and 0 <= turn < all[0].entries.size and every row in all {
    turn < row.entries.size and row.entries[turn].spoke == all[0].entries[turn].spoke
  }
}

spec fn is_marked(sky: Sky, body: Body) -> Bool {
  match body {
    :moon(i) => i < sky.moons.size and sky.moons[i].mark is not none
    :rogue => sky.is_rogue_marked
  }
}

// A row runs to the turn limit, or to the end of a game that's over.
spec fn is_true_of(row: Row, game: Game, aim: Move, body: Body) -> Bool {
  opaque
  last_turn = if game.status() == :playing { game.puzzle.par + 2 } else { game.turns.size }
  is_marked(game.sky, body)
    and row.mark == (if body is :moon(i) { game.sky.moons[i].mark } else { none })
    and row.entries.size == last_turn + 1
    and every turn, entry in row.entries {
      slot = slot_at(game, aim, body, turn)
      entry.spoke == slot.spoke
        and entry.shift == slot.lane - slot_at(game, aim, body, max(turn - 1, 0)).lane
    }
}

// Where a body was, where the aimed move puts it, and then where its lane carries it, turn by turn.
spec fn slot_at(game: Game, aim: Move, body: Body, turn: Size) -> Slot {
  if turn <= game.turns.size { return slot_in(sky_at(game.turns, game.sky, turn), body) }
  if turn == game.turns.size + 1 and game.allows(aim) { return slot_in(game.sky.after(aim), body) }
  last = slot_at(game, aim, body, turn - 1)
  speed = game.sky.speed(last.lane)
  Slot { ..last, spoke: (last.spoke + (if body is :rogue { -speed } else { speed })).floor_mod(12) }
}

spec fn slot_in(sky: Sky, body: Body) -> Slot {
  if body is :moon(i) and i < sky.moons.size { sky.moons[i].slot } else { sky.rogue }
}

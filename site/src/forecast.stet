// The figures in the almanac: each marked moon's spoke at every turn, past and to come.
import ./game { Game }
import ./sky { Mark, Move, Sky, Slot, Spoke, turned }

// `shift` is the change of lane that the moon made in that turn.
pub data Entry { spoke: Spoke, shift: Int = 0 }

// The rogue's row has no mark. There's an entry for the start, and then one for each turn.
pub data Row { mark: Mark?, entries: List<Entry> }

// The next turn is played with `aim`. After that, every moon is taken to keep to its lane.
pub fn rows(game: Game, aim: Move) -> List<Row> {
  var skies = game.turns.map(turn => turn.before) + [game.sky]
  if game.allows(aim) { skies.push(game.sky.after(aim)) }
  last_turn = if game.status() == :playing { game.puzzle.turn_limit() } else { game.turns.size }

  var found = List<Row>()
  for i, moon in game.sky.moons {
    if moon.mark is none { continue }
    known = skies.map(sky => sky.moons[i].slot)
    found.push(Row { mark: moon.mark, entries: entries(game.sky, known, 1, last_turn) })
  }

  found.sort_by(row => row.mark?.label else "")
  if game.sky.is_rogue_marked {
    known = skies.map(sky => sky.rogue)
    found.push(Row { mark: none, entries: entries(game.sky, known, -1, last_turn) })
  }

  found
}

fn entries(sky: Sky, known: [Slot], direction: Int, last_turn: Int) -> List<Entry> {
  last = known[known.size - 1]
  List.filled_by(last_turn + 1, turn => {
    if known.get(turn) is some(slot) {
      Entry { spoke: slot.spoke, shift: slot.lane - known[max(turn - 1, 0)].lane }
    } else {
      Entry {
        spoke: turned(last.spoke, direction * sky.speed(last.lane) * (turn + 1 - known.size)),
      }
    }
  })
}

// The first turn at which every row has the same spoke.
pub fn eclipse_turn(all: [Row]) -> Int? {
  first = try all.first()
  for turn, entry in first.entries {
    if all.all(row => row.entries[turn].spoke == entry.spoke) { return turn }
  }

  none
}

import ./helpers { Scatter, scattered }
import ./sky { Move }

test "a bell rings during the turn for each moon that drops" (scatter: Scatter, move: Move) {
  before = scattered(scatter)
  if not before.allows(move) { return }
  notes = for_turn(Turn { before, move })
  expect notes.all(note => 0.0 < note.at <= 1.0)
  expect notes.count(note => note.seconds > 1.0)
    == before.moons.count(moon => before.fate(move, moon) == :drops)
}

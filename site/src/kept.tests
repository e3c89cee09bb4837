import test_tabs { css, open_blank_tab, open_tab, role, wait }
import ./helpers { choose_level, make_moves, sky_says, turns_left }

fn puzzle_of(number: Int) -> Puzzle { Choice.level(number).puzzle() }

test "an unfinished game reads back as itself, and no other is kept" (moves: List<Move>) {
  var game = Game(puzzle_of(1))
  for move in moves { game.play(move) }
  if game.turns.is_empty() or game.stars() > 0 {
    expect to_text(game) is none
  } else {
    expect from_text(game.puzzle, to_text(game) else "") == some(game)
  }
}

// Level 1 starts in lane 3 of 4, has four turns, and is won by staying twice.
fn turns_used(text: Str) -> Int? { from_text(puzzle_of(1), text).map(game => game.turns.size) }

test turns_used {
  `{"moves":["inward","outward"]}`             => some(2)
  `{"moves":["outward","hold","hold","hold"]}` => some(4)
  `{"moves":["outward","hold","hold","hold","hold"]}` => none
  `{"moves":["outward","outward"]}`            => none
  `{"moves":["inward","inward","hold"]}`       => none
  `{"moves":["hold","hold"]}`                  => none
  `{"moves":["hold","hold","hold"]}`           => none
  `{"moves":["hold","sideways"]}`              => none
  `{"moves":["hold"`                           => none
  `{}`                                         => none
}

test "a reload resumes the game, and Undo takes its turns back" with test_tabs {
  tab = open_tab("/?sky=24")
  make_moves(tab, ["Outward", "Inward"])
  tab.reload()
  expect turns_left(tab) == "7 turns left" and sky_says(tab, "You're in lane 3 at 12 o'clock")
  expect sky_says(tab, "Amber is in lane 4 at 1 o'clock")
  tab.click("Undo")
  expect turns_left(tab) == "8 turns left"
  tab.click("Undo")
  expect turns_left(tab) == "9 turns left" and sky_says(tab, "You're in lane 3 at 5 o'clock")
  expect tab.is_disabled("Undo")
}

test "a game that's out of turns is kept, but not the undoing of a restart" with test_tabs {
  tab = open_tab("/?sky=1")
  make_moves(tab, ["Outward", "Stay", "Stay", "Stay"])
  tab.reload()
  expect tab.is_visible("Out of turns")
  tab.click("Undo")
  expect turns_left(tab) == "1 turn left"
  tab.click("Restart")
  tab.reload()
  expect turns_left(tab) == "4 turns left" and tab.is_disabled("Undo")
}

test "Next level and the bare address resume a game, without its aim or hint" with test_tabs {
  tab = open_tab("/?sky=2")
  make_moves(tab, ["Stay"])
  tab.click("Hint")
  tab.click("Outward")
  choose_level(tab, 1)
  make_moves(tab, ["Stay", "Stay"])
  wait(1400ms)
  if each(true, false) { tab.click("Next level") } else { tab.visit("/") }
  expect tab.address() == "/?sky=2" and turns_left(tab) == "4 turns left"
  expect tab.attribute("Stay", "aria-pressed") == "true" and tab.count(css(".hint")) == 0
}

// Try again takes the place of Next level.
test "a double click on Next level doesn't restart a game that's out of turns" with test_tabs {
  tab = open_tab("/?sky=2")
  tab.set_reduced_motion(true)
  make_moves(tab, ["Stay", "Stay", "Stay", "Stay", "Stay"])
  choose_level(tab, 1)
  make_moves(tab, ["Stay", "Stay"])
  tab.double_click("Next level")
  expect tab.address() == "/?sky=2" and tab.is_visible("Out of turns")
}

test "tabs keep their open games, and the later change to a puzzle is kept" with test_tabs {
  (first, second, third) = (open_tab("/?sky=2"), open_tab("/?sky=24"), open_tab("/?sky=24"))
  make_moves(first, ["Inward"])
  make_moves(second, ["Outward", "Inward"])
  make_moves(third, ["Stay"])
  expect turns_left(second) == "7 turns left"

  // Leaving a game isn't a change to it.
  choose_level(second, 3)
  tab = open_tab("/?sky=2")
  expect turns_left(tab) == "4 turns left"
  choose_level(tab, 24)
  expect turns_left(tab) == "8 turns left" and sky_says(tab, "You're in lane 3 at 2 o'clock")
}

test "a bad kept game opens afresh, and costs no star and no other game" with test_tabs {
  (stars, bad) = (
    `{"best":{"1":1,"5":2}}`,
    each(`{"moves":["ho`, `{"moves":["outward","outward"]}`, `{"moves":["hold","hold"]}`),
  )
  tab = open_blank_tab()
  tab.store(:local, "wrong-way-moon", stars)
  tab.store(:local, "wrong-way-moon-game/1", bad)
  tab.store(:local, "wrong-way-moon-game/2", `{"moves":["inward"]}`)
  tab.visit("/?sky=1")
  expect turns_left(tab) == "4 turns left" and tab.is_disabled("Undo")
  make_moves(tab, ["Inward"])
  choose_level(tab, 2)
  expect turns_left(tab) == "4 turns left" and sky_says(tab, "You're in lane 2 at 1 o'clock")
  choose_level(tab, 1)
  expect turns_left(tab) == "3 turns left" and tab.stored(:local, "wrong-way-moon") == stars
}

test "with storage full, a game plays on, and isn't resumed at an earlier turn" with test_tabs {
  tab = open_tab("/?sky=2")
  make_moves(tab, ["Inward"])
  choose_level(tab, 24)
  make_moves(tab, ["Outward"])
  tab.set_storage_full(true)
  make_moves(tab, ["Inward", "Stay"])
  tab.click("Undo")
  expect turns_left(tab) == "7 turns left"
  tab.reload()
  expect turns_left(tab) == "9 turns left"
  choose_level(tab, 2)
  expect turns_left(tab) == "4 turns left"
}

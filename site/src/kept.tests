import test_tabs { BrowserTab, css, open_blank_tab, open_tab }
import ./helpers {
  choose_level, made_code, make_moves, shows_hint_used, sky_of, sky_says, stars_won, turns_left,
  wait_out_turn,
}

fn puzzle_of(number: Int) -> Puzzle { Choice.level(number).puzzle() }

test "an unfinished game reads back as itself, and no other is kept" (
  moves: List<Move>,
  is_hinted: Bool,
) {
  var game = Game(puzzle_of(1))
  for move in moves { game.play(move) }
  if is_hinted { game.mark_hinted() }
  if (game.turns.is_empty() and not is_hinted) or game.stars() > 0 {
    expect to_text(game) is none
  } else {
    expect from_text(game.puzzle, to_text(game) else "") == some(game)
  }
}

// Level 1 starts in lane 3 of 4, has four turns, and is won by staying twice.
fn turns_used(text: Str) -> Int? { from_text(puzzle_of(1), text).map(game => game.turns.size) }

test turns_used {
  `{"moves":["inward","outward"]}`             => some(2)
  `{"moves":["outward","hold","hold","hold"]}` => some(4)
  `{"moves":["outward","hold","hold","hold","hold"]}` => none
  `{"moves":["outward","outward"]}`            => none
  `{"moves":["inward","inward","hold"]}`       => none
  `{"moves":["hold","hold"]}`                  => none
  `{"moves":["hold","hold","hold"]}`           => none
  `{"moves":["hold","sideways"]}`              => none
  `{"moves":[],"is_hinted":true}`              => some(0)
  `{"moves":["hold"],"is_hinted":"yes"}`       => none
  `{"moves":["hold"`                           => none
  `{}`                                         => none
}

test "a reload resumes the game, and Undo takes its turns back" with test_tabs {
  tab = open_tab("/?sky=24")
  make_moves(tab, ["Outward", "Inward"])
  tab.reload()
  expect turns_left(tab) == "7 turns left" and sky_says(tab, "You're in lane 3 at 12 o'clock")
  expect sky_says(tab, "Amber is in lane 4 at 1 o'clock")
  tab.click("Undo")
  expect turns_left(tab) == "8 turns left"
  tab.click("Undo")
  expect turns_left(tab) == "9 turns left" and sky_says(tab, "You're in lane 3 at 5 o'clock")
  expect tab.is_disabled("Undo")
}

test "two dates with the same sky each keep their own game" with test_tabs {
  tab = open_tab("/?sky=1969-12-31")
  start = sky_of(tab)
  expect tab.is_visible("Par 5") and turns_left(tab) == "7 turns left"
  make_moves(tab, ["Stay"])
  tab.visit("/?sky=1970-01-02")
  expect sky_of(tab) == start and turns_left(tab) == "7 turns left"
  tab.visit("/?sky=1969-12-31")
  expect turns_left(tab) == "6 turns left"
}

test "a game that's out of turns is kept, but not the undoing of a restart" with test_tabs {
  tab = open_tab("/?sky=1")
  make_moves(tab, ["Outward", "Stay", "Stay", "Stay"])
  tab.reload()
  expect tab.is_visible("Out of turns")
  tab.click("Undo")
  expect turns_left(tab) == "1 turn left"
  tab.click("Restart")
  tab.reload()
  expect turns_left(tab) == "4 turns left" and tab.is_disabled("Undo")
}

test "Next level and the bare address resume a game, without its aim or advice" with test_tabs {
  tab = open_tab("/?sky=2")
  make_moves(tab, ["Stay"])
  tab.click("Hint")
  tab.click("Outward")
  choose_level(tab, 1)
  make_moves(tab, ["Stay", "Stay"])
  wait_out_turn()
  if each(true, false) { tab.click("Next level") } else { tab.visit("/") }
  expect tab.address() == "/?sky=2" and turns_left(tab) == "4 turns left"
  expect tab.attribute("Stay", "aria-pressed") == "true" and tab.count(css(".hint")) == 0
  expect shows_hint_used(tab)
}

test "a hint's mark outlasts a reload, with or without turns, and so does its cost" with test_tabs {
  set_time_limit(120s)
  tab = open_tab("/?sky={each("2", made_code)}")
  tab.press("h")
  tab.reload()
  expect shows_hint_used(tab) and tab.is_disabled("Undo") and tab.is_enabled("Restart")
  make_moves(tab, ["Stay"])
  tab.reload()
  tab.click("Undo")
  tab.reload()
  expect shows_hint_used(tab) and turns_left(tab) == "5 turns left"
  make_moves(
    tab,
    if tab.address() == "/?sky=2" {
      ["Inward", "Stay", "Stay"]
    } else {
      ["Outward", "Inward", "Stay"]
    },
  )
  expect stars_won(tab) == 2
  tab.reload()
  expect not shows_hint_used(tab)
}

test "a game that was kept before hints had a cost isn't hinted" with test_tabs {
  tab = open_blank_tab()
  tab.store(:local, "wrong-way-moon-game/2", `{"moves":["inward"]}`)
  tab.visit("/?sky=2")
  expect not shows_hint_used(tab)
  make_moves(tab, ["Stay", "Stay"])
  expect stars_won(tab) == 3
}

test "a first hint is a change to keep, and marks no other tab's game" with test_tabs {
  (first, second) = (open_tab("/?sky=2"), open_tab("/?sky=2"))
  first.press("h")
  expect shows_hint_used(open_tab("/?sky=2")) and not shows_hint_used(second)
  make_moves(second, ["Inward"])
  first.press("h")
  expect shows_hint_used(first)
  tab = open_tab("/?sky=2")
  expect turns_left(tab) == "4 turns left" and not shows_hint_used(tab)
}

test "with storage full, a hinted game isn't resumed without its mark" with test_tabs {
  tab = open_blank_tab()
  tab.store(:local, "wrong-way-moon-game/2", `{"moves":["inward"]}`)
  tab.visit("/?sky=2")
  tab.set_storage_full(true)
  tab.press("h")
  expect shows_hint_used(tab)
  tab.reload()
  expect turns_left(tab) == "5 turns left" and not shows_hint_used(tab)
}

// Try again takes the place of Next level.
test "a double click on Next level doesn't restart a game that's out of turns" with test_tabs {
  tab = open_tab("/?sky=2")
  tab.set_reduced_motion(true)
  make_moves(tab, ["Stay", "Stay", "Stay", "Stay", "Stay"])
  choose_level(tab, 1)
  make_moves(tab, ["Stay", "Stay"])
  tab.double_click("Next level")
  expect tab.address() == "/?sky=2" and tab.is_visible("Out of turns")
}

test "tabs keep their open games, and the later change to a puzzle is kept" with test_tabs {
  (first, second, third) = (open_tab("/?sky=2"), open_tab("/?sky=24"), open_tab("/?sky=24"))
  make_moves(first, ["Inward"])
  make_moves(second, ["Outward", "Inward"])
  make_moves(third, ["Stay"])
  expect turns_left(second) == "7 turns left"

  // Leaving a game isn't a change to it.
  choose_level(second, 3)
  tab = open_tab("/?sky=2")
  expect turns_left(tab) == "4 turns left"
  choose_level(tab, 24)
  expect turns_left(tab) == "8 turns left" and sky_says(tab, "You're in lane 3 at 2 o'clock")
}

test "a bad kept game opens afresh, and costs no star and no other game" with test_tabs {
  (stars, bad) = (
    `{"best":{"1":1,"5":2}}`,
    each(`{"moves":["ho`, `{"moves":["outward","outward"]}`, `{"moves":["hold","hold"]}`),
  )
  tab = open_blank_tab()
  tab.store(:local, "wrong-way-moon", stars)
  tab.store(:local, "wrong-way-moon-game/1", bad)
  tab.store(:local, "wrong-way-moon-game/2", `{"moves":["inward"]}`)
  tab.visit("/?sky=1")
  expect turns_left(tab) == "4 turns left" and tab.is_disabled("Undo")
  make_moves(tab, ["Inward"])
  choose_level(tab, 2)
  expect turns_left(tab) == "4 turns left" and sky_says(tab, "You're in lane 2 at 1 o'clock")
  choose_level(tab, 1)
  expect turns_left(tab) == "3 turns left" and tab.stored(:local, "wrong-way-moon") == stars
}

test "with storage full, a game plays on, and isn't resumed at an earlier turn" with test_tabs {
  tab = open_tab("/?sky=2")
  make_moves(tab, ["Inward"])
  choose_level(tab, 24)
  make_moves(tab, ["Outward"])
  tab.set_storage_full(true)
  make_moves(tab, ["Inward", "Stay"])
  tab.click("Undo")
  expect turns_left(tab) == "7 turns left"
  tab.reload()
  expect turns_left(tab) == "9 turns left"
  choose_level(tab, 2)
  expect turns_left(tab) == "4 turns left"
}

fn stay_in(tab: BrowserTab, code: Str) {
  tab.visit("/?sky={code}")
  tab.press("right")
}

fn turns_kept(tab: BrowserTab, code: Str) -> Int {
  tab.visit("/?sky={code}")
  tab.count(css(".pips .spent"))
}

test "a twenty-first random game drops the first, but not a level's" with test_tabs {
  set_time_limit(120s)
  tab = open_tab("/?sky=24")
  make_moves(tab, ["Outward"])
  for seed in 1..=21 { stay_in(tab, "r{seed}") }
  expect turns_kept(tab, "r2") == 1 and turns_kept(tab, "r21") == 1 and turns_kept(tab, "r1") == 0
  tab.visit("/?sky=24")
  expect turns_left(tab) == "8 turns left"
}

// A browser with a turn played in each of r1 to r20, in that order.
fn open_with_twenty() -> BrowserTab {
  tab = open_blank_tab()
  keys = List.filled_by(20, i => "wrong-way-moon-game/r{20 - i}")
  for key in keys { tab.store(:local, key, `{"moves":["hold"]}`) }
  tab.store(:local, "wrong-way-moon-order", json.encode(keys))
  tab
}

fn dropped_seeds(tab: BrowserTab) -> List<Int> {
  keys = tab.stored_keys(:local)
  List.filled_by(20, i => i + 1).filter(seed => not keys.has("wrong-way-moon-game/r{seed}"))
}

test "the game to go is the one changed longest ago, in any tab" with test_tabs {
  tab = open_with_twenty()
  other = open_tab("/?sky=2027-03-01")
  stay_in(tab, "r1")
  expect turns_kept(tab, "r2") == 1 and dropped_seeds(tab) == []
  other.press("right")
  expect dropped_seeds(tab) == [2] and tab.count(css(".pips .spent")) == 1

  // It's still open in this tab, so its next change keeps it again.
  tab.press("right")
  expect dropped_seeds(tab) == [3] and turns_kept(tab, "r2") == 2
}

test "a game that's restarted or can't be read isn't one of the twenty kept" with test_tabs {
  tab = open_with_twenty()
  tab.store(:local, "wrong-way-moon-game/r9", `{"mov`)
  tab.visit("/?sky=r10")
  tab.click("Restart")
  for code in ["r21", "r22", "3"] { stay_in(tab, code) }
  expect dropped_seeds(tab) == [10]
  stay_in(tab, "r23")
  expect dropped_seeds(tab) == [1, 10]
}

test "a hinted game is kept with no turns, and is only one of the twenty with some" with test_tabs {
  tab = open_with_twenty()
  tab.visit("/?sky=r1")
  tab.press("h")
  tab.visit("/?sky=r21")
  tab.press("h")
  tab.reload()
  expect shows_hint_used(tab) and dropped_seeds(tab) == []

  // The hint in r1 was a change, which leaves r2 as the oldest.
  tab.press("right")
  expect dropped_seeds(tab) == [2]
}

test "only the last twenty hinted games with no turns are kept" with test_tabs {
  tab = open_with_twenty()
  hinted = List.filled_by(20, i => "wrong-way-moon-game/r{120 - i}")
  for key in hinted { tab.store(:local, key, `{"moves":[],"is_hinted":true}`) }
  tab.store(:local, "wrong-way-moon-order", json.encode(hinted))
  for code in ["r121", "r122"] {
    tab.visit("/?sky={code}")
    tab.press("h")
  }

  keys = tab.stored_keys(:local)
  expect hinted.filter(key => not keys.has(key)) == hinted[18..] and dropped_seeds(tab) == []
  expect keys.has("wrong-way-moon-game/r121") and keys.has("wrong-way-moon-game/r122")
}

test "a game that there's no room to keep drops no other" with test_tabs {
  tab = open_with_twenty()
  tab.visit("/?sky=r21")
  tab.set_storage_full(true)
  tab.press("right")
  expect tab.count(css(".pips .spent")) == 1 and dropped_seeds(tab) == []
}

test "a damaged order of kept games costs no game, and never the newest" with test_tabs {
  tab = open_with_twenty()
  tab.store(:local, "wrong-way-moon-order", "[")
  stay_in(tab, "r9")
  expect dropped_seeds(tab) == []
  stay_in(tab, "r99")
  expect dropped_seeds(tab).size == 1 and turns_kept(tab, "r9") == 2 and turns_kept(tab, "r99") == 1
}

test "a daily game is dropped like a random one, and its stars stand" with test_tabs {
  (tab, stars) = (open_with_twenty(), `{"best":{"2027-03-01":2}}`)
  tab.store(:local, "wrong-way-moon", stars)
  tab.store(:local, "wrong-way-moon-game/2027-03-01", `{"moves":["hold"]}`)
  expect turns_kept(tab, "2027-03-01") == 1
  stay_in(tab, "r1")
  expect turns_kept(tab, "2027-03-01") == 0 and dropped_seeds(tab) == []
  expect tab.stored(:local, "wrong-way-moon") == stars
}

test "a made sky's game is one of the twenty that are kept" with test_tabs {
  set_time_limit(120s)
  tab = open_blank_tab()
  for seed in 1..=20 { stay_in(tab, "r{seed}") }
  tab.visit("/?sky={made_code}")
  make_moves(tab, ["Outward"])
  expect turns_kept(tab, "r1") == 0 and turns_kept(tab, "r2") == 1
  expect turns_kept(tab, made_code) == 1
}

test "a made sky's game is dropped in its turn" with test_tabs {
  tab = open_with_twenty()
  tab.store(:local, "wrong-way-moon-game/{made_code}", `{"moves":["outward"]}`)
  expect turns_kept(tab, made_code) == 1
  stay_in(tab, "r1")
  expect turns_kept(tab, made_code) == 0 and dropped_seeds(tab) == []
}

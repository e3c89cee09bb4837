import test_tabs { css, open_blank_tab }
import ./helpers {
  made_code, make_moves, shows_hint_used, stars_won, title_of, total, turns_left, verdict_of,
}

// These names and texts are in people's browsers, so they're written out here, and not imported.
test "each kind of entry that's in a browser is read, and a win adds no other" with test_tabs {
  set_time_limit(120s)
  tab = open_blank_tab()
  for (key, text) in [
    ("wrong-way-moon", `{"best":{"1":3,"2":2}}`),
    ("wrong-way-moon-game/3", `{"moves":["inward"],"is_hinted":true}`),
    ("wrong-way-moon-sound", "false"),
    ("wrong-way-moon-draft", made_code),
    ("wrong-way-moon-sky/{made_code}", `{"number":1}`),
  ] {
    tab.store(:local, key, text)
  }

  tab.visit("/")
  expect title_of(tab) == "After You" and turns_left(tab) == "4 turns left"
  expect shows_hint_used(tab) and tab.is_visible("Turn sound on")
  make_moves(tab, ["Outward", "Inward"])
  expect stars_won(tab) == 2 and total(tab) == "7 of 72 stars"
  tab.click("Levels")
  expect tab.texts(css(".shelf .name")) == ["Par 3"]
  tab.click("Make a sky")
  expect verdict_of(tab) == "Par 3, 3 ways"

  expect tab.stored(:local, "wrong-way-moon") == `{"best":{"1":3,"2":2,"3":2}}`
  expect tab.stored_keys(:local).sorted() == [
    "wrong-way-moon",
    "wrong-way-moon-draft",
    "wrong-way-moon-sky/{made_code}",
    "wrong-way-moon-sound",
  ]
}

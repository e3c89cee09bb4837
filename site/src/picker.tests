import random
import test_tabs { BrowserTab, css, open_blank_tab, open_tab, role }
import ./helpers { choose_level, follow_hints, make_moves, sky_of, title_of, total, turns_left }

with test_tabs

test "choosing a level in the middle of a turn starts it afresh" {
  tab = open_tab("/")
  make_moves(tab, ["Stay"])
  tab.click("Levels")
  expect tab.count(css(".tile")) == 24
  tab.click(css(".tile", showing: "19. Quartet"))
  expect not tab.is_visible(role(:dialog)) and title_of(tab) == "Quartet"
  expect turns_left(tab) == "6 turns left" and tab.is_disabled("Undo")
}

test "choosing the level that's open leaves its game as it stands" {
  tab = open_tab("/?sky=24")
  make_moves(tab, ["Outward", "Inward"])
  tab.press("l")
  tab.press("enter")
  expect turns_left(tab) == "7 turns left" and not tab.is_visible(role(:dialog))
  tab.press("left")
  expect turns_left(tab) == "8 turns left"
}

test "choosing today's sky when it's open leaves its game as it stands" {
  tab = open_tab("/?sky=2027-03-01")
  make_moves(tab, ["Stay"])
  played = sky_of(tab)
  tab.click("Levels")
  tab.click(css(".extras button", showing: "Today's sky"))
  expect sky_of(tab) == played
}

test "choosing the level that's open doesn't take up another tab's game" {
  (first, second) = (open_tab("/?sky=24"), open_tab("/?sky=24"))
  make_moves(first, ["Outward", "Inward"])
  make_moves(second, ["Stay"])
  choose_level(first, 24)
  expect turns_left(first) == "7 turns left"
  first.reload()
  expect turns_left(first) == "8 turns left"
}

test "a level's game outlasts a look at another, until it's won" {
  tab = open_tab("/?sky=2")
  make_moves(tab, ["Inward"])
  choose_level(tab, 24)
  make_moves(tab, ["Outward"])
  for _ in 0..2 {
    choose_level(tab, 2)
    expect turns_left(tab) == "4 turns left"
  }

  make_moves(tab, ["Stay", "Stay"])
  expect total(tab) == "3 of 72 stars"
  tab.reload()
  expect turns_left(tab) == "5 turns left" and total(tab) == "3 of 72 stars"
}

test "the best result is kept, and the page reopens at the first unsolved level" {
  tab = open_tab("/")
  expect total(tab) == "0 of 72 stars"
  make_moves(tab, ["Inward", "Stay", "Stay"])
  expect total(tab) == "2 of 72 stars"
  tab.click("Restart")
  make_moves(tab, ["Stay", "Stay"])
  tab.click("Restart")
  make_moves(tab, ["Inward", "Stay", "Stay"])
  tab.visit("/")
  expect title_of(tab) == "Changing Lanes" and total(tab) == "3 of 72 stars"
  tab.click("Levels")
  expect tab.count(css(".tile:first-child .earned")) == 3 and tab.count(css(".earned")) == 3
}

test "the address of a resumed level opens that level for a friend" {
  tab = open_blank_tab()
  tab.store(:local, "wrong-way-moon", `{"best":{"1":3,"2":3}}`)
  tab.visit("/")
  expect title_of(tab) == "After You"
  expect title_of(open_tab(tab.address(), browser: "friend")) == "After You"
}

test "two tabs that are played at once keep each other's stars" {
  (first, second) = (open_tab("/?sky=1"), open_tab("/?sky=2"))
  make_moves(first, ["Stay"])
  make_moves(second, ["Inward", "Stay"])
  make_moves(first, ["Stay"])
  make_moves(second, ["Stay"])
  expect total(first) == "6 of 72 stars" and total(second) == "6 of 72 stars"
}

test "a tab that slept through another's win doesn't erase it" {
  tab = open_tab("/?sky=1")
  tab.store(:local, "wrong-way-moon", `{"best":{"1":3,"9":2}}`, is_heard: false)
  make_moves(tab, ["Inward", "Stay", "Stay"])
  expect save_text(tab) == `{"best":{"1":3,"9":2}}` and total(tab) == "5 of 72 stars"
}

test "a damaged save doesn't stop the game" {
  tab = open_blank_tab()
  tab.store(:local, "wrong-way-moon", `{"best": {"1": 9}}`)
  tab.visit("/")
  expect title_of(tab) == "First Contact" and total(tab) == "0 of 72 stars"
}

test "one bad entry in a save doesn't cost the good ones" {
  tab = open_blank_tab()
  tab.store(:local, "wrong-way-moon", `{"best":{"1":3,"2":3,"3":9}}`)
  tab.visit("/")
  expect title_of(tab) == "After You" and total(tab) == "6 of 72 stars"
  make_moves(tab, ["Inward", "Outward", "Inward"])
  tab.reload()
  expect total(tab) == "9 of 72 stars"
}

// Each is the JSON of an entry, with the stars that it's worth.
const entries: List<(Text, Int)> = [
  ("0", 0), ("1", 1), ("2", 2), ("3", 3), ("2.0", 2),
  ("4", 0), ("-1", 0), ("2.5", 0), ("1e999", 0), ("99999999999999999999", 0),
  (`"3"`, 0), ("null", 0), ("true", 0), ("[3]", 0), (`{"1":3,"1":3}`, 0),
  ("[".repeat(200) + "]".repeat(200), 0),
]

fn stars_on_tiles(tab: BrowserTab) -> List<Int> {
  tab.click("Levels")
  stars = List.filled_by(24, i => {
    tab.count(css(".tiles:nth-of-type({i / 6 + 2}) .tile:nth-child({i % 6 + 1}) .earned"))
  })

  tab.click("Close")
  stars
}

// The levels are drawn at random, so some have no entry and some have several.
test "each score in a save counts, whatever is beside it, before and after a win" {
  set_time_limit(120s)
  var rng = random.new(each(0..4))
  var members = List<Text>(), stars = List.filled(24, 0)
  for (text, worth) in entries + entries[..5] {
    level = rng.below(24)
    members.insert(rng.below(members.size + 1), "\"{level + 1}\":{text}")
    stars[level] = max(stars[level], worth)
  }

  tab = open_blank_tab()
  tab.store(:local, "wrong-way-moon", "\{\"best\":\{{members.join(",")}}}")
  tab.visit("/?sky=1")
  expect stars_on_tiles(tab) == stars
  make_moves(tab, ["Stay", "Stay"])
  tab.reload()
  expect stars_on_tiles(tab) == [3] + stars[1..]
}

test "a save that can't be read at all has no stars, and is set aside at the next win" {
  text = each(`{"best":{"2":3`, `{"best":[3]}`, `{"best":{"2":3},"best":{}}`, "[]")
  tab = open_blank_tab()
  tab.store(:local, "wrong-way-moon", text)
  tab.visit("/")
  expect total(tab) == "0 of 72 stars"
  make_moves(tab, ["Stay", "Stay"])
  expect save_text(tab) == `{"best":{"1":3}}`
    and tab.stored(:local, "wrong-way-moon.unread") == text
}

test "today's sky goes by the player's own date" {
  tab = open_blank_tab()
  tab.set_time_zone("Pacific/Honolulu")
  tab.visit("/")
  tab.click("Levels")
  tab.click(css(".extras button", showing: "Today's sky"))
  expect title_of(tab) == "The Daily Sky" and tab.address() == "/?sky=2027-02-28"

  // It's the date in the link that counts, wherever it's opened.
  friend = open_blank_tab(browser: "friend")
  friend.set_time_zone("Asia/Tokyo")
  friend.visit(tab.address())
  expect sky_of(friend) == sky_of(tab)
}

test "a random sky's address opens the same sky for a friend" {
  tab = open_tab("/")
  tab.click("Levels")
  tab.click("A random sky")
  friend = open_tab(tab.address(), browser: "friend")
  expect title_of(friend) == "An Uncharted Sky"
  expect sky_of(friend) == sky_of(tab)
}

test "each random sky is a new one" {
  tab = open_tab("/")
  var addresses = Set<Text>()
  for _ in 0..3 {
    tab.click("Levels")
    tab.click("A random sky")
    addresses.add(tab.address())
  }

  expect addresses.size == 3
}

test "a tile has a picture of its own level, which opens under its own heading" {
  tab = open_tab("/")
  tab.click("Levels")
  tab.click(css(".tile", showing: "19. Quartet"))
  expect tab.texts(css(".caption")) == ["Level 19 · The Great Orrery"]
  expect tab.has_text(css(".advice"), "Dahlia joins the dance")
  tab.click("Levels")
  expect tab.count(css("[aria-current=true] .lane")) == 5
  expect tab.count(css("[aria-current=true] .moon-dahlia")) == 1
}

test "a double click on a level doesn't go through to the dial behind it" {
  tab = open_tab("/")
  tab.click("Levels")
  tab.double_click(css(".tile", showing: "2. Changing Lanes"))
  expect title_of(tab) == "Changing Lanes" and turns_left(tab) == "5 turns left"
}

test "today's stars are shown on its button, and aren't counted with the levels'" {
  tab = open_tab("/?sky=2027-03-01")
  follow_hints(tab)
  expect total(tab) == "0 of 72 stars"
  tab.click("Levels")
  expect tab.count(css(".extras .earned")) == 2
}

test "a screen reader is told today's stars" {
  tab = open_blank_tab()
  tab.store(:local, "wrong-way-moon", `{"best":{"2027-03-01":2}}`)
  tab.visit("/")
  tab.click("Levels")
  expect tab.name_of(css(".extras button", showing: "Today's sky")) == "Today's sky 2 of 3 stars"
}

// A button's label is read in place of all that's in it.
test "no button's label hides its stars" {
  tab = open_tab("/")
  tab.click("Levels")
  expect tab.count(css("button .stars")) == 25
  expect tab.count(css("button[aria-label] .stars")) == 0
}

fn save_text(tab: BrowserTab) -> Text? { tab.stored(:local, "wrong-way-moon") }

test "a win is saved under its puzzle's code, but not in a random sky" {
  tab = open_blank_tab()
  tab.set_reduced_motion(true)
  tab.store(:local, "wrong-way-moon", `{"best":{"9":1}}`)
  for code in ["2", "r4242", "2027-02-14"] {
    tab.visit("/?sky={code}")
    follow_hints(tab)
    expect tab.is_visible("Grand eclipse!")
  }

  expect save_text(tab) == `{"best":{"9":1,"2":2,"2027-02-14":2}}`
}

test "stars go to the puzzle that's open, and not to the one that the page began with" {
  tab = open_tab("/?sky=r4242")
  tab.click("Levels")
  tab.click(css(".tile", showing: "3. After You"))
  follow_hints(tab)
  tab.click("Levels")
  expect tab.count(css(".picker .earned")) == 2
    and tab.count(css("[aria-current=true] .earned")) == 2
  expect save_text(tab) == `{"best":{"3":2}}`
}

test "a game can still be won when the browser's storage is full" {
  tab = open_tab("/")
  tab.set_reduced_motion(true)
  tab.set_storage_full(true)
  make_moves(tab, ["Stay", "Stay"])
  expect tab.is_visible("Grand eclipse!") and save_text(tab) is none
}

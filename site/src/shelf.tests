import test_tabs { BrowserTab, css, open_blank_tab, open_tab, wait }
import ./helpers {
  choose_level, drafted, edit_this_sky, is_in_sight, made_code, make_moves, put, resize_to, sky_of,
  small_phone, title_of, turns_left,
}
import ./levels

with test_tabs

fn key_of_level(number: Int) -> Text {
  "wrong-way-moon-sky/{drafted(levels.level(number).chart).code()}"
}

// A browser in which copies of the first few levels were saved, in order.
fn open_with_shelf(count: Int) -> BrowserTab {
  tab = open_blank_tab()
  for number in 1..=count {
    tab.store(:local, key_of_level(number), "\{\"number\":{number}}")
  }

  tab
}

fn save_level(tab: BrowserTab, number: Int) {
  choose_level(tab, number)
  edit_this_sky(tab)
  tab.click("Save")
}

fn pars_on_shelf(tab: BrowserTab) -> List<Text> {
  tab.click("Levels")
  pars = tab.texts(css(".shelf .name"))
  tab.click(css(".picker [aria-label=Close]"))
  pars
}

test "the shelf has the newest first, and a sky that's saved again moves to the front" {
  tab = open_tab("/")
  expect pars_on_shelf(tab) == []
  save_level(tab, 1)
  expect tab.is_visible("Saved to Your skies, in Levels.")
  save_level(tab, 2)
  expect pars_on_shelf(tab) == ["Par 3", "Par 2"]
  save_level(tab, 1)
  expect pars_on_shelf(tab) == ["Par 2", "Par 3"]
  tab.click("Clear")
  tab.reload()
  expect pars_on_shelf(tab) == ["Par 2", "Par 3"]
}

test "a saved sky has its picture, and opens as it was saved, however it's edited" {
  tab = open_tab("/?sky=19")
  edit_this_sky(tab)
  saved = sky_of(tab)
  tab.click("Save")
  put(tab, "Eraser", 2, 1)
  tab.click("Levels")
  expect tab.count(css(".shelf .lane")) == 5 and tab.count(css(".shelf .moon-dahlia")) == 1
  tab.click("Open sky 1, par 4")
  expect title_of(tab) == "A Handmade Sky" and sky_of(tab) == saved
}

test "removing a sky leaves the others, and its own game" {
  tab = open_with_shelf(2)
  tab.visit("/?sky={made_code}")
  make_moves(tab, ["Outward"])
  edit_this_sky(tab)
  tab.click("Save")
  tab.click("Levels")
  tab.double_click(css(".shelf li:first-child .ghost"))
  expect tab.texts(css(".shelf .name")) == ["Par 3", "Par 2"]
  tab.reload()
  expect pars_on_shelf(tab) == ["Par 3", "Par 2"] and turns_left(tab) == "4 turns left"
}

test "a full shelf refuses a new sky until one is removed, but not one that it has" {
  set_time_limit(120s)
  tab = open_with_shelf(24)
  tab.visit("/?sky={made_code}")
  before = pars_on_shelf(tab)
  edit_this_sky(tab)
  tab.click("Save")
  expect tab.is_visible("Your shelf is full, with 24 skies. Remove one in Levels first.")
  expect before.size == 24 and before[0] == "Par 7" and pars_on_shelf(tab) == before
  save_level(tab, 1)
  expect pars_on_shelf(tab) == ["Par 2"] + before[..23]
  tab.click("Undo")
  tab.click("Levels")
  tab.click("Remove sky 2, par 7")
  tab.press("escape")
  tab.click("Save")
  expect pars_on_shelf(tab) == ["Par 3", "Par 2"] + before[1..23]
}

test "with storage full, a save is refused and the shelf stands" {
  tab = open_with_shelf(2)
  tab.visit("/?sky=5")
  edit_this_sky(tab)
  tab.set_storage_full(true)
  tab.click("Save")
  expect tab.is_visible("This browser's storage is full, so the sky wasn't saved.")
  expect tab.count(css(".done")) == 0 and pars_on_shelf(tab) == ["Par 3", "Par 2"]
}

test "saves and removals from two tabs all stand, and show in an open Levels" {
  (first, second) = (open_tab("/?sky=1"), open_tab("/?sky=5"))
  edit_this_sky(first)
  edit_this_sky(second)
  first.click("Save")
  second.click("Save")
  first.click("Levels")
  expect first.texts(css(".shelf .name")) == ["Par 4", "Par 2"]
  save_level(second, 6)
  expect first.texts(css(".shelf .name")) == ["Par 5", "Par 4", "Par 2"]
  first.click("Remove sky 2, par 4")
  save_level(second, 2)
  expect pars_on_shelf(second) == ["Par 3", "Par 5", "Par 2"]
}

test "a tab that slept through another's save counts it, and doesn't erase it" {
  tab = open_with_shelf(23)
  tab.visit("/?sky={made_code}")
  edit_this_sky(tab)
  tab.store(:local, key_of_level(24), `{"number":24}`, is_heard: false)
  tab.click("Save")
  expect tab.count(css(".complaint")) == 1 and pars_on_shelf(tab)[..2] == ["Par 7", "Par 7"]
}

test "a damaged entry goes to the back of the shelf, and costs no other" {
  tab = open_with_shelf(2)
  tab.store(:local, key_of_level(5), each(`{"num`, "", `{"number":-1}`, `{"number":1e99}`))
  tab.visit("/")
  save_level(tab, 6)
  expect pars_on_shelf(tab) == ["Par 5", "Par 3", "Par 2", "Par 4"]
}

test "a saved sky whose number can't go higher doesn't stop another from being saved" {
  tab = open_with_shelf(1)
  tab.store(:local, key_of_level(5), `{"number":4294967295}`)
  tab.visit("/")
  save_level(tab, 6)
  expect pars_on_shelf(tab).sorted() == ["Par 2", "Par 4", "Par 5"]
}

test "an entry that's no playable sky is left out, and takes up no place" {
  tab = open_with_shelf(23)
  for code in [made_code[..30], Draft().code(), "7"] {
    tab.store(:local, "wrong-way-moon-sky/{code}", `{"number":99}`)
  }

  tab.visit("/?sky={made_code}")
  edit_this_sky(tab)
  tab.click("Save")
  pars = pars_on_shelf(tab)
  expect pars.size == 24 and pars[..2] == ["Par 3", "Par 7"]
}

test "editing changes nothing in storage but the draft" {
  tab = open_with_shelf(2)
  tab.store(:local, "wrong-way-moon", `{"best":{"1":2}}`)
  tab.visit("/?sky=1")
  make_moves(tab, ["Outward"])
  before = tab.stored_keys(:local).map(key => (key, tab.stored(:local, key)))
  edit_this_sky(tab)
  put(tab, "Cobalt", 1, 1)
  for control in ["Lane 5", "Mark me", "Clear", "Undo"] { tab.click(control) }
  keys = tab.stored_keys(:local).filter(key => key != "wrong-way-moon-draft")
  expect keys.map(key => (key, tab.stored(:local, key))) == before
}

test "Levels still opens with the present level in sight, below a full shelf" {
  tab = open_with_shelf(24)
  resize_to(tab, small_phone)
  tab.visit("/?sky=2")
  tab.click("Levels")
  wait(1s)
  expect is_in_sight(tab, small_phone, css(".tile[aria-current=true]"))
}

import test_tabs { BrowserTab, css, open_blank_tab, open_tab, role, wait }
import ./helpers {
  choose_level, edit_this_sky, made_code, make_a_sky, make_moves, put, sky_of, sky_says,
  slot_button, title_of, turns_left, verdict_of,
}

with test_tabs

const new_draft = "4 lanes. You're in lane 3 at 12 o'clock."

fn complaint_of(tab: BrowserTab) -> Text { tab.texts(css(".complaint")).join("") }

test "the verdict follows each edit, and the draft survives a reload" {
  tab = open_tab("/")
  make_a_sky(tab)
  expect sky_of(tab) == new_draft and not tab.is_checked("Mark me") and tab.is_disabled("Undo")
  put(tab, "Me", 3, 3)
  put(tab, "Amber", 4, 11)
  expect verdict_of(tab) == "Mark at least two moons"
  put(tab, "Beryl", 3, 11)
  expect verdict_of(tab) == "Already an eclipse"
  put(tab, "Amber", 4, 3)
  expect verdict_of(tab) == "Par 3, 3 ways"
  tab.click("Mark me")
  expect verdict_of(tab) == "Par 4, 2 ways"
  tab.click("Undo")
  tab.click("Lane 5")
  expect verdict_of(tab) == "Par 4, 13 ways" and not tab.is_checked("Mark me")
  left = sky_of(tab)
  tab.reload()
  make_a_sky(tab)
  expect sky_of(tab) == left and verdict_of(tab) == "Par 4, 13 ways" and tab.is_disabled("Undo")
}

test "Edit this sky takes the puzzle's start, and leaves its game and address alone" {
  tab = open_tab("/?sky=16")
  make_moves(tab, ["Outward"])
  played = sky_of(tab)
  edit_this_sky(tab)
  expect tab.is_checked("Mark me") and sky_says(tab, "You're in lane 2 at 12 o'clock")
  expect verdict_of(tab) == "Par 4, 1 way"
  put(tab, "Amber", 4, 11)
  expect verdict_of(tab) == "No eclipse within 8 turns"
  for key in ["right", "r", "left", "up", "h"] { tab.press(key) }
  expect tab.address() == "/?sky=16"
  if each(true, false) { tab.click("Close the workshop") } else { tab.press("escape") }
  expect turns_left(tab) == "5 turns left" and sky_of(tab) == played
  tab.press("left")
  expect turns_left(tab) == "6 turns left"
}

test "an edit that's refused says why, and changes nothing" {
  tab = open_tab("/?sky=24")
  edit_this_sky(tab)
  before = sky_of(tab)
  expect verdict_of(tab) == "Par 7, 1 way"
  tab.click("Lane 5")
  expect complaint_of(tab) == "Lane 5 can't be removed while anything is in it."
  put(tab, "Me", 1, 2)
  expect complaint_of(tab) == "You can't go in lane 1. It's closed to you."
  put(tab, "Amber", 3, 5)
  expect complaint_of(tab) == "You're in that slot, and can't be replaced. Move yourself first."
  put(tab, "Eraser", 3, 5)
  expect complaint_of(tab) == "You can't be erased, since every sky needs you."
  expect tab.is_visible(role(:alert)) and tab.is_checked("Lane 5") and sky_of(tab) == before

  // Nor is it a step for Undo, and nor is an edit that has nothing to do.
  put(tab, "Eraser", 1, 1)
  put(tab, "Me", 3, 5)
  expect complaint_of(tab) == ""
  tab.click("Undo")
  expect sky_of(tab) == new_draft and tab.is_disabled("Undo")
}

test "there's no thirteenth plain moon, and Undo brings back all that was cleared" {
  tab = open_tab("/")
  make_a_sky(tab)
  for hour in 1..=12 { put(tab, "Plain moon", 1, hour) }
  put(tab, "Plain moon", 2, 1)
  expect complaint_of(tab) == "A sky has room for only 12 plain moons."
  expect tab.name_of(slot_button(2, 1)) == "Empty, lane 2 at 1 o'clock"
  put(tab, "Amber", 1, 5)
  put(tab, "Plain moon", 2, 1)
  expect tab.name_of(slot_button(2, 1)) == "Plain moon, lane 2 at 1 o'clock"
  full = sky_of(tab)
  tab.click("Clear")
  expect sky_of(tab) == new_draft
  tab.click("Undo")
  expect sky_of(tab) == full and tab.count(css(".slot:not([aria-label^=Empty])")) == 14
}

test "the draft and its Undo outlast a visit to another puzzle" {
  tab = open_tab("/")
  make_a_sky(tab)
  put(tab, "Cobalt", 2, 7)
  choose_level(tab, 7)
  expect title_of(tab) == "Going Up"
  edit_this_sky(tab)
  expect verdict_of(tab).starts_with("Par 3")
  tab.press("ctrl+z")
  expect sky_of(tab) == "{new_draft} Cobalt is in lane 2 at 7 o'clock."
}

test "what Undo brings back survives a reload too" {
  tab = open_tab("/?sky=24")
  edit_this_sky(tab)
  tab.click("Clear")
  tab.click("Undo")
  tab.reload()
  make_a_sky(tab)
  expect verdict_of(tab) == "Par 7, 1 way"
}

test "a damaged draft starts afresh" {
  tab = open_blank_tab()
  for text in [made_code[..50], made_code.replace("b", "a"), "", `{"moves":[]}`, made_code] {
    tab.store(:local, "wrong-way-moon-draft", text)
    tab.visit("/")
    make_a_sky(tab)
    expect (sky_of(tab) == new_draft) == (text != made_code)
  }
}

test "another tab's draft is taken up as the workshop opens, and not before" {
  (first, second) = (open_tab("/"), open_tab("/"))
  make_a_sky(first)
  make_a_sky(second)
  put(first, "Amber", 1, 1)
  put(second, "Beryl", 2, 2)
  (mine, theirs) = (sky_of(first), sky_of(second))
  expect mine == "{new_draft} Amber is in lane 1 at 1 o'clock."
  first.click("Close the workshop")
  if each(true, false) {
    make_a_sky(first)
  } else {
    edit_this_sky(first)
    first.click("Undo")
  }

  expect sky_of(first) == theirs
  first.click("Undo")
  expect sky_of(first) == mine
}

test "with storage full, editing goes on, and says that it isn't kept" {
  tab = open_tab("/")
  make_a_sky(tab)
  put(tab, "Amber", 1, 1)
  tab.set_storage_full(true)
  tab.click("Lane 5")
  expect complaint_of(tab).contains("won't survive a reload")
  tab.click("Close the workshop")
  make_a_sky(tab)
  expect tab.is_checked("Lane 5")
}

fn ask_where(tab: BrowserTab) {
  tab.click("Where could it go?")
  wait(100ms)
}

fn answer_of(tab: BrowserTab) -> Text { tab.texts(css(".found")).join("") }

test "Where could it go? shows each slot with its par, and tells a screen reader" {
  tab = open_tab("/?sky=16")
  edit_this_sky(tab)
  put(tab, "Amber", 4, 11)
  ask_where(tab)
  expect tab.count(css(".opening")) == 4
  for (lane, hour, par) in [(4, 10, 4), (2, 4, 6), (3, 6, 6), (4, 2, 6)] {
    expect tab.texts(slot_button(lane, hour)) == ["{par}"]
    expect tab.name_of(slot_button(lane, hour))
      == "Empty, lane {lane} at {hour} o'clock, would make par {par}"
  }

  tab.click(slot_button(3, 6))
  expect verdict_of(tab).starts_with("Par 6,") and tab.count(css(".opening")) == 0
}

test "Where could it go? leaves out the slot that the moon is in" {
  tab = open_tab("/?sky=24")
  edit_this_sky(tab)
  tab.click("Dahlia")
  ask_where(tab)
  expect tab.texts(css(".opening")) == ["7", "7", "7", "8"]
  expect answer_of(tab)
    == "Dahlia could go in 4 slots, shown with the par. lane 1 at 12 o'clock with par 7; "
      + "lane 2 at 4 o'clock with par 7; lane 5 at 4 o'clock with par 7; lane 5 at 9 o'clock with par 8"
}

test "Where could it go? says when there's nowhere, and is only for a named moon" {
  tab = open_tab("/")
  make_a_sky(tab)
  ask_where(tab)
  expect answer_of(tab) == "There's no empty slot where Amber makes this playable."
  for piece in ["Me", "Plain moon", "Eraser"] {
    tab.click(piece)
    expect tab.is_disabled("Where could it go?") and answer_of(tab) == ""
  }
}

test "a change to the draft or the piece drops the answer, even one that hasn't come yet" {
  set_time_limit(120s)
  tab = open_tab("/?sky=1")
  for has_come in [true, false] {
    for control in ["Beryl", "Mark me", "Lane 5", "Clear", "Undo", slot_button(1, 1)] {
      edit_this_sky(tab)
      tab.click("Amber")
      tab.click("Where could it go?")
      expect answer_of(tab) == "Searching…"
      if has_come { wait(100ms) }
      expect (tab.count(css(".opening")) > 0) == has_come
      tab.click(control)
      wait(100ms)
      expect tab.count(css(".opening")) == 0 and answer_of(tab) == ""
    }
  }
}

test "an edit that's refused leaves the answer, and a new search replaces a stopped one" {
  tab = open_tab("/?sky=24")
  edit_this_sky(tab)
  tab.click("Where could it go?")
  tab.click("Dahlia")
  ask_where(tab)
  tab.click("Lane 5")
  expect complaint_of(tab) != "" and tab.texts(css(".opening")) == ["7", "7", "7", "8"]
}

test "the search's answer outlasts a message and a closing, but not another piece" {
  tab = open_tab("/?sky=24")
  edit_this_sky(tab)
  tab.click("Cobalt")
  ask_where(tab)
  expect tab.texts(slot_button(2, 9)) == ["7"] and tab.texts(slot_button(5, 4)) == ["7"]
  expect tab.count(css(".opening")) == 2
  tab.click("Save")
  expect tab.is_visible("Saved to Your skies, in Levels.") and tab.count(css(".opening")) == 2
  tab.click("Close the workshop")
  make_a_sky(tab)
  expect not tab.is_visible("Saved to Your skies, in Levels.") and tab.is_checked("Cobalt")
  expect tab.count(css(".opening")) == 2
  tab.click("Copy link")
  tab.click("Beryl")
  expect tab.count(css(".opening")) == 0
  expect tab.is_visible("Choose a piece, and then a slot on the dial.")
}

import test_tabs { BrowserTab, css, open_tab }
import ./helpers { make_moves }

with test_tabs

// Each row's cells, with the arrows closed up to their numbers.
fn figures(tab: BrowserTab) -> List<Text> {
  tab.texts(css(".almanac tr")).map(row => row.replace(" ↓", "↓").replace(" ↑", "↑"))
}

test "the almanac follows the move that's aimed" {
  tab = open_tab("/")
  expect figures(tab) == ["Turn Now 1 2 3 4", "Amber 2 3 4 5 6", "Beryl 11 1↓ 4 7 10"]
  expect tab.texts(css(".almanac .eclipse")) == ["2", "4", "4"]
  expect tab.is_visible("Eclipse on turn 2, if they keep their lanes after this move.")

  tab.click("Inward")
  expect figures(tab) == ["Turn Now 1 2 3 4", "Amber 2 3 4 5 6", "Beryl 11 1 3 5 7"]
  expect tab.texts(css(".almanac .eclipse")) == ["3", "5", "5"]
}

test "the almanac keeps the turns that have been played, and stops at the eclipse" {
  tab = open_tab("/")
  make_moves(tab, ["Stay"])
  expect tab.is_visible("This move brings the eclipse!")
  make_moves(tab, ["Stay"])
  expect figures(tab) == ["Turn 0 1 Now 3 4", "Amber 2 3 4", "Beryl 11 1↓ 4"]
  expect tab.is_visible("They lined up on turn 2.")
  expect tab.texts(css("td.now")) == ["4", "4"] and tab.count(css("td.past")) == 4
  expect tab.texts(css(".moon-amber .past")) == ["2", "3"]
  expect tab.name_of(css(".almanac small")) == "moves inward"
}

test "a marked rogue has a row, which runs backward" {
  tab = open_tab("/?sky=13")
  tab.click("Outward")
  expect figures(tab)[1..] == ["Amber 8 11↑ 1 3 5 7", "You 11 9↑ 7 5 3 1"]
  expect tab.name_of(css(".almanac .moon-rogue small")) == "moves outward"
  expect tab.is_visible("No eclipse yet, if they keep their lanes after this move.")
}

test "a hint names all the moons that change lane, and the almanac follows it" {
  tab = open_tab("/?sky=24")
  make_moves(tab, ["Outward", "Inward"])
  tab.click("Hint")
  expect tab.texts(css(".outcome"))
    == ["Try Stay: Beryl and 2 plain moons drop, and Cobalt and a plain moon are lifted."]
  expect figures(tab).has("Cobalt 11 2 5↓ 9↑ 12 3 6 9 12 3")
}

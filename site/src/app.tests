import test_tabs { css, open_tab }

with test_tabs

test "the page opens on the first level, and describes its sky" {
  tab = open_tab("/")
  expect tab.texts(css("h2")) == ["First Contact"]
  expect tab.name_of(css("canvas"))
    == "4 lanes. You're in lane 3 at 3 o'clock. A plain moon is in lane 1 at 5 o'clock. "
      + "A plain moon is in lane 2 at 7 o'clock. Beryl is in lane 3 at 11 o'clock. "
      + "Amber is in lane 4 at 2 o'clock."
}

test "the address chooses the puzzle, and a bad one is ignored" {
  expect open_tab("/?sky=7").texts(css("h2")) == ["Going Up"]
  expect open_tab("/?sky=99").texts(css("h2")) == ["First Contact"]
}

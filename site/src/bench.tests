import test_tabs { css, open_tab, role, wait }
import ./helpers {
  RefusingClipboard, common_phones, edit_this_sky, is_in_sight, made_code, make_a_sky, make_moves,
  open_on, put, resize_to, sky_of, small_phone, title_of, turns_left, verdict_of, wait_out_turn,
}

with test_tabs

test "a sky has one link, in whatever order it was built, and that opens it for a friend" {
  tab = open_tab("/")
  make_a_sky(tab)
  for (piece, lane, hour) in each(
    [("Me", 3, 3), ("Amber", 4, 3), ("Beryl", 3, 11)],
    [("Beryl", 3, 11), ("Amber", 4, 3), ("Me", 3, 3)],
  ) {
    put(tab, piece, lane, hour)
  }

  tab.click("Copy link")
  link = tab.copied() else ""
  expect link.starts_with("http") and link.ends_with("/?sky={made_code}")
  expect tab.is_visible("The link was copied.") and tab.address() == "/?sky=1"
  friend = open_tab("/?{link.cut('?').1 else ""}", browser: "friend")
  expect title_of(friend) == "A Handmade Sky" and turns_left(friend) == "5 turns left"
  expect sky_of(friend) == sky_of(tab)
}

test "a link that can't be copied is shown, until the draft changes"
    with Copier = RefusingClipboard {} {
  tab = open_tab("/?sky={made_code}")
  resize_to(tab, small_phone)
  edit_this_sky(tab)
  tab.click("Copy link")
  link = Copier.write.calls[0].args.text
  expect link.ends_with("/?sky={made_code}") and tab.texts(css(".uncopied span")) == [link]
  expect is_in_sight(tab, small_phone, css(".uncopied"))
  expect not tab.overflows_horizontally(css("html"))
  expect not tab.is_visible("The link was copied.")
  tab.click("Mark me")
  expect verdict_of(tab) == "Par 4, 2 ways" and tab.count(css(".uncopied")) == 0
}

test "only a playable draft can be played, sent or saved" {
  tab = open_tab("/?sky=16")
  offers = ["Play", "Copy link", "Save"]
  edit_this_sky(tab)
  expect offers.all(offer => tab.is_enabled(offer))
  put(tab, "Amber", 4, 11)
  expect offers.all(offer => tab.is_disabled(offer))
  tab.click("Clear")
  expect offers.all(offer => tab.is_disabled(offer))
  put(tab, "Amber", 4, 12)
  tab.click("Mark me")
  expect verdict_of(tab) == "Already an eclipse" and offers.all(offer => tab.is_disabled(offer))
}

test "winning a copy of a level earns that level nothing" {
  tab = open_tab("/?sky=24")
  edit_this_sky(tab)
  tab.click("Play")
  expect title_of(tab) == "A Handmade Sky" and tab.address().starts_with("/?sky=m5y")
  make_moves(tab, ["Outward", "Inward", "Stay", "Inward", "Outward", "Outward", "Outward"])
  wait_out_turn()
  expect tab.is_visible(role(:img, "3 of 3 stars"))
  tab.click("Levels")
  expect tab.count(css(".picker .earned")) == 0 and tab.stored(:local, "wrong-way-moon") is none
}

test "editing a made sky leaves its game alone, and Play resumes it" {
  tab = open_tab("/?sky={made_code}")
  make_moves(tab, ["Outward"])
  edit_this_sky(tab)
  tab.click("Mark me")
  tab.click("Play")
  expect turns_left(tab) == "6 turns left"
  make_a_sky(tab)
  tab.click("Undo")
  tab.click("Play")
  expect turns_left(tab) == "4 turns left" and tab.address() == "/?sky={made_code}"
}

test "the dial and all the controls are in sight together on common phones" {
  set_time_limit(120s)
  phone = common_phones[each(0..common_phones.size)]
  tab = open_on(phone, "/?sky=24")
  edit_this_sky(tab)
  for step in ["Where could it go?", "Save", "Copy link", "Me, lane 3 at 5 o'clock"] {
    tab.click(step)
    wait(100ms)
    (board, panel) = (tab.bounding_box(css(".board")), tab.bounding_box(css(".panel")))
    expect tab.bounding_box(css(".masthead")).y == 0.0 and board.width >= 256.0
    expect is_in_sight(tab, phone, css(".board")) and is_in_sight(tab, phone, css(".panel"))
    expect not board.overlaps(panel)
    expect not tab.overflows_horizontally(css("html, .tools, .pieces label, .offers button"))
  }
}

test "How to play opens at the workshop's part, if that's where it was asked for" {
  tab = open_tab("/")
  resize_to(tab, small_phone)
  is_in_workshop = each(true, false)
  if is_in_workshop { make_a_sky(tab) }
  tab.press("?")
  wait(1s)
  expect tab.has_text(role(:dialog), "Choose a piece, and then a slot.")
  expect (tab.bounding_box(css(".help h3")).y < 320.0) == is_in_workshop
  tab.press("escape")
  expect tab.is_visible("The Workshop") == is_in_workshop
}

test "nothing breaks under random use of the workshop" {
  set_time_limit(120s)
  tab = open_tab("/?sky=12")
  tab.set_frame_rate(10)
  for _ in 0..6 {
    tab.visit("/?sky=12")
    edit_this_sky(tab)
    tab.click("Where could it go?")
    tab.run_random_steps(15)
  }
}

import test_tabs { css, open_tab, role }
import ./helpers {
  RefusingClipboard, drafted, edit_this_sky, follow_hints, made_code, make_moves, resize_to,
  shows_hint_used, small_phone, stars_won, title_of, total, turns_left, wait_out_turn,
}

with test_tabs

test "an eclipse at par earns three stars, and leads to the next level" {
  tab = open_tab("/")
  make_moves(tab, ["Stay", "Stay"])
  expect tab.is_disabled("Advance") and not tab.is_visible("Grand eclipse!")
  wait_out_turn()
  expect tab.is_visible("Grand eclipse!") and tab.is_visible(role(:img, "3 of 3 stars"))
  expect tab.is_visible("2 turns. It can't be done in fewer.") and tab.is_focused("Next level")

  tab.click("Next level")
  expect title_of(tab) == "Changing Lanes" and tab.address() == "/?sky=2"
  expect turns_left(tab) == "5 turns left" and tab.is_disabled("Undo")
}

test "an eclipse a turn after par earns two stars" {
  tab = open_tab("/")
  make_moves(tab, ["Inward", "Stay", "Stay"])
  wait_out_turn()
  expect tab.is_visible("3 turns. It can be done in 2.") and tab.count(css(".ending .earned")) == 2
}

test "an eclipse on the last turn is a win, and one star is shown and saved" {
  tab = open_tab("/")
  make_moves(tab, ["Outward", "Inward", "Inward", "Stay"])
  wait_out_turn()
  expect turns_left(tab) == "0 turns left" and tab.is_visible("4 turns. It can be done in 2.")
  expect tab.is_visible(role(:img, "1 of 3 stars")) and tab.count(css(".ending .earned")) == 1
  tab.click("Levels")
  expect tab.texts(css(".total")) == ["1 of 72 stars"]
}

test "running out of turns ends the game, but Undo and Try again go on" {
  tab = open_tab("/?sky=2")
  make_moves(tab, ["Stay", "Stay", "Stay", "Stay", "Stay"])
  wait_out_turn()
  expect tab.is_visible("Out of turns") and tab.is_visible("They never lined up.")
  tab.click("Undo")
  expect turns_left(tab) == "1 turn left" and not tab.is_visible("Out of turns")
  make_moves(tab, ["Stay"])
  wait_out_turn()
  tab.click("Try again")
  expect turns_left(tab) == "5 turns left"
}

test "with reduced motion, there's no waiting for the moons" {
  tab = open_tab("/")
  tab.set_reduced_motion(true)
  make_moves(tab, ["Stay", "Stay"])
  expect tab.is_visible("Grand eclipse!")
}

test "Share copies the result, with a link to the puzzle" {
  tab = open_tab("/")
  make_moves(tab, ["Inward", "Stay", "Stay"])
  wait_out_turn()
  tab.click("Share")
  (result, link) = (tab.copied() else "").cut('\n')
  expect result == "The Wrong Way Moon, First Contact: ★★ in 3 turns"
  expect link is some(address) and address.starts_with("http") and address.ends_with("/?sky=1")
  expect tab.is_visible("Your result and a link were copied.")
}

test "the link that's shared is to the puzzle that was won" {
  code = each("2", "2027-01-10", "r9")
  tab = open_tab("/?sky={code}")
  tab.set_reduced_motion(true)
  follow_hints(tab)
  tab.click("Share")
  expect (tab.copied() else "").ends_with("/?sky={code}")
}

test "Share shows a link that can't be copied" with Copier = RefusingClipboard {} {
  tab = open_tab("/")
  make_moves(tab, ["Stay", "Stay"])
  wait_out_turn()
  tab.click("Share")
  (_, offered) = Copier.write.calls[0].args.text.cut('\n')
  link = offered else ""
  expect link.starts_with("http") and link.ends_with("/?sky=1")
  expect tab.is_visible("This browser wouldn't copy it. The link is {link}")
  expect not tab.is_visible("Your result and a link were copied.")
}

test "a made sky's long link fits on a phone when it's shown" with Copier = RefusingClipboard {} {
  tab = open_tab("/?sky={made_code}")
  resize_to(tab, small_phone)
  make_moves(tab, ["Outward", "Inward", "Stay"])
  wait_out_turn()
  tab.click("Share")
  expect tab.has_text(css(".toast"), made_code) and not tab.overflows_horizontally(css(".toast"))
}

test "a double click on Next level doesn't spend that level's first turn" {
  tab = open_tab("/")
  tab.set_reduced_motion(true)
  make_moves(tab, ["Stay", "Stay"])
  tab.double_click("Next level")
  expect title_of(tab) == "Changing Lanes" and turns_left(tab) == "5 turns left"
}

test "a made sky is played, resumed and shared like any other, but its stars aren't kept" {
  tab = open_tab("/?sky={made_code}")
  expect title_of(tab) == "A Handmade Sky" and turns_left(tab) == "5 turns left"
  make_moves(tab, ["Outward"])
  tab.reload()
  expect turns_left(tab) == "4 turns left"
  make_moves(tab, ["Inward", "Stay"])
  wait_out_turn()
  expect tab.is_visible(role(:img, "3 of 3 stars"))
  tab.click("Share")
  expect (tab.copied() else "").ends_with("/?sky={made_code}")
  tab.click("Levels")
  expect tab.texts(css(".total")) == ["0 of 72 stars"]
  expect tab.stored(:local, "wrong-way-moon") is none
}

test "a made sky can be won in one turn" {
  tab = open_tab("/?sky={drafted("..........A. *........... ............ ............").code()}")
  make_moves(tab, ["Outward"])
  wait_out_turn()
  expect tab.is_visible("1 turn. It can't be done in fewer.")
  tab.click("Share")
  expect (tab.copied() else "").starts_with("The Wrong Way Moon, A Handmade Sky: ★★★ in 1 turn\n")
}

test "a hinted win in one turn says so, in its ending and in what's shared" {
  tab = open_tab("/?sky=m4y000000000000000000000000r000000000000000000000a0")
  tab.click("Hint")
  expect tab.texts(css(".outcome")) == ["Try Outward: Amber drops."]
  tab.click("Advance")
  wait_out_turn()
  expect tab.is_visible("1 turn, with a hint. Win in 1 without one for three stars.")
  expect tab.is_visible("Try a random sky")
  tab.click("Share")
  (result, _) = (tab.copied() else "").cut('\n')
  expect result == "The Wrong Way Moon, A Handmade Sky: ★★ in 1 turn, with a hint"
}

test "a win by hints earns two stars and says so, and the next level starts without them" {
  set_time_limit(120s)
  tab = open_tab("/?sky=2")
  for _ in 0..3 {
    tab.click("Hint")
    expect shows_hint_used(tab)
    tab.click("Advance")
  }

  expect stars_won(tab) == 2 and shows_hint_used(tab)
  expect tab.is_visible("3 turns, with a hint. Win in 3 without one for three stars.")
  tab.click("Share")
  (result, link) = (tab.copied() else "").cut('\n')
  expect result == "The Wrong Way Moon, Changing Lanes: ★★ in 3 turns, with a hint"
  expect link is some(address) and address.starts_with("http") and address.ends_with("/?sky=2")

  tab.click("Next level")
  make_moves(tab, ["Inward", "Outward", "Inward"])
  expect stars_won(tab) == 3 and total(tab) == "5 of 72 stars"
}

test "a hinted win doesn't lower the best result" {
  set_time_limit(120s)
  tab = open_tab("/?sky=2")
  make_moves(tab, ["Inward", "Stay", "Stay"])
  expect stars_won(tab) == 3 and tab.is_visible("3 turns. It can't be done in fewer.")
  tab.click("Restart")
  follow_hints(tab)
  expect stars_won(tab) == 2 and total(tab) == "3 of 72 stars"
}

test "a hint that Undo carries back to a win doesn't lower the best result" {
  tab = open_tab("/?sky=1")
  make_moves(tab, ["Stay", "Stay"])
  for label in ["Restart", "Hint", "Undo"] { tab.click(label) }
  expect stars_won(tab) == 2 and total(tab) == "3 of 72 stars"
}

test "a hinted win earns two stars a turn after par, and one on the last turn" {
  set_time_limit(120s)
  tab = open_tab("/?sky=2")
  tab.press("h")
  make_moves(tab, ["Stay", "Inward", "Stay", "Stay"])
  expect stars_won(tab) == 2
  expect tab.is_visible("4 turns, with a hint. Win in 3 without one for three stars.")
  tab.click("Restart")
  tab.press("h")
  make_moves(tab, ["Stay", "Inward", "Outward", "Inward", "Stay"])
  expect stars_won(tab) == 1
  expect tab.is_visible("5 turns, with a hint. Win in 3 without one for three stars.")
}

test "a hint costs a made sky's third star too" {
  tab = open_tab("/?sky=1")
  edit_this_sky(tab)
  tab.click("Play")
  tab.click("Hint")
  make_moves(tab, ["Stay", "Stay"])
  wait_out_turn()
  tab.click("Share")
  (result, link) = (tab.copied() else "").cut('\n')
  expect result == "The Wrong Way Moon, A Handmade Sky: ★★ in 2 turns, with a hint"
  expect link is some(address) and address.ends_with(tab.address())
  expect total(tab) == "0 of 72 stars"
}

test "a daily or random sky earns two stars by hints, and three by the same moves without" {
  set_time_limit(120s)
  (code, saved) = each(("2027-01-10", some(`{"best":{"2027-01-10":3}}`)), ("r9", none))
  tab = open_tab("/?sky={code}")
  var moves = List<Text>()
  while tab.is_enabled("Hint") {
    tab.click("Hint")
    moves.append(tab.texts(css(".moves [aria-pressed=true]")))
    tab.click("Advance")
  }

  expect stars_won(tab) == 2
  tab.click("Restart")
  make_moves(tab, moves)
  expect stars_won(tab) == 3 and tab.stored(:local, "wrong-way-moon") == saved
}

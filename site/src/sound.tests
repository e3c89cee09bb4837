import test_tabs { BrowserTab, open_tab, wait }
import ./chart
import ./game { Turn }
import ./helpers { choose_level, make_moves }
import ./levels

data FakeSpeaker { is_awake: Bool = false, ringing: List<Note> = [] }

FakeSpeaker is Speaker {
  fn wake(edit self) { @is_awake = true }

  fn ring(edit self, note: Note) {
    if @is_awake { @ringing.push(note) }
  }

  fn hush(edit self) { self = FakeSpeaker {} }
}

with test_tabs, Speaker = FakeSpeaker {}

// Level 1 is won by staying twice. This is its second turn, and then the eclipse.
fn notes_of_win() -> List<Note> {
  before = chart.sky(levels.level(1).chart).after(:hold)
  score.for_turn(Turn { before, move: :hold }) + score.for_eclipse()
}

// The first turn is cut short by the second before any of its notes are due.
fn win(tab: BrowserTab) {
  tab.set_frame_rate(10)
  make_moves(tab, ["Stay", "Stay"])
}

test "a win rings each of its notes once, in order" {
  win(open_tab("/"))
  wait(6s)
  expect Speaker.ringing == notes_of_win()
}

test "a game is resumed at rest, and in silence" {
  tab = open_tab("/?sky=1")
  tab.set_frame_rate(10)
  make_moves(tab, ["Outward", "Stay", "Stay", "Stay"])
  if each(true, false) {
    tab.reload()
  } else {
    choose_level(tab, 2)
    choose_level(tab, 1)
  }

  // The ending would be held back while a turn was being shown.
  expect tab.is_visible("Out of turns")
  wait(6s)
  expect Speaker.ring.calls.is_empty()
}

test "nothing rings while the sound is off, even if the speaker was woken before" {
  tab = open_tab("/")
  win(tab)
  tab.click("Turn sound off")
  wait(6s)
  expect Speaker.ring.calls.is_empty()
}

test "turning the sound off silences the eclipse's chord" {
  tab = open_tab("/")
  win(tab)
  wait(4600ms)
  expect Speaker.ringing == notes_of_win()
  tab.click("Turn sound off")
  expect Speaker.ringing.is_empty()
}

test "the page is silent for just as long as the switch is off, whichever tab it's in" {
  tab = open_tab("/")
  win(tab)
  wait(each(600ms, 2s, 3500ms))
  heard = Speaker.ringing.size
  if each(true, false) {
    tab.click("Turn sound off")
  } else {
    tab.store(:local, "wrong-way-moon-sound", "false")
  }

  expect heard > 0 and Speaker.ringing.is_empty()
  tab.click("Turn sound on")
  wait(6s)
  expect Speaker.ringing == notes_of_win()[heard..]
}

test "coming back to a tab that was left during the eclipse doesn't ring its bells at once" {
  tab = open_tab("/")
  win(tab)
  wait(1600ms)
  tab.hide()
  heard = Speaker.ringing.size
  wait(10s)
  tab.show()
  wait(1s)
  expect Speaker.ringing.size == heard
}

// The notes of the chord are the only ones that belong together.
test "notes that are due apart never ring together, whenever the tab is hidden" {
  tab = open_tab("/")
  win(tab)
  wait(each(200ms, 700ms, 1600ms, 3s))
  tab.hide()
  wait(each(1s, 10s))
  var heard = Speaker.ringing.size
  tab.show()
  for _ in 0..5 {
    wait(100ms)
    expect Set.of(Speaker.ringing[heard..].map(note => "{note.at}")).size <= 1
    heard = Speaker.ringing.size
  }
}

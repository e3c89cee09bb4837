import random
import test_tabs { css, open_tab, wait }
import ./chart
import ./helpers {
  choose_level, make_moves, shows_hint_used, sky_of, sky_says, title_of, turns_left, wait_out_turn,
}
import ./levels
import ./sky { Sky }

with test_tabs

test "a move shifts the rogue, advances the moons and spends a turn" {
  tab = open_tab("/?sky=2")
  expect turns_left(tab) == "5 turns left" and tab.is_visible("Par 3")
  expect tab.count(css(".pips span")) == 5 and tab.count(css(".pips .spare")) == 2
  make_moves(tab, ["Inward"])
  expect turns_left(tab) == "4 turns left" and tab.count(css(".pips .spent")) == 1
  expect sky_says(tab, "You're in lane 2 at 1 o'clock")
  expect sky_says(tab, "Beryl is in lane 1 at 6 o'clock")
  expect sky_says(tab, "Amber is in lane 3 at 10 o'clock")
}

test "the aim goes back to Stay, and a move out of bounds can't be chosen" {
  tab = open_tab("/?sky=2")
  make_moves(tab, ["Inward"])
  expect tab.attribute("Stay", "aria-pressed") == "true"
  expect tab.is_disabled("Inward") and tab.is_enabled("Outward")
}

test "Undo takes back one turn at a time, even while the moons are moving" {
  tab = open_tab("/?sky=2")
  expect tab.is_disabled("Undo") and tab.is_disabled("Restart")
  make_moves(tab, ["Inward", "Outward"])
  wait(300ms)
  tab.click("Undo")
  expect turns_left(tab) == "4 turns left" and sky_says(tab, "You're in lane 2 at 1 o'clock")
  tab.click("Undo")
  expect sky_says(tab, "You're in lane 3 at 4 o'clock") and tab.is_disabled("Undo")
}

test "a restart can be undone" {
  tab = open_tab("/?sky=2")
  make_moves(tab, ["Inward", "Outward"])
  tab.click("Restart")
  expect turns_left(tab) == "5 turns left" and sky_says(tab, "You're in lane 3 at 4 o'clock")
  tab.click("Undo")
  expect turns_left(tab) == "3 turns left"
}

test "a hint aims the right move without making it, and goes when the aim changes" {
  tab = open_tab("/?sky=2")
  tab.click("Hint")
  expect tab.texts(css(".outcome")) == ["Try Inward: Beryl drops."]
  expect tab.attribute("Inward", "aria-pressed") == "true" and turns_left(tab) == "5 turns left"
  tab.click("Stay")
  expect tab.texts(css(".outcome")) == ["Stay: you meet no moons."]
}

test "hints alone win the last level at par" {
  tab = open_tab("/?sky=24")
  for _ in 0..7 { make_moves(tab, ["Hint"]) }
  wait_out_turn()
  expect tab.is_visible("7 turns, with a hint. Win in 7 without one for three stars.")
    and tab.is_disabled("Hint")
  tab.click("Try a random sky")
  expect title_of(tab) == "An Uncharted Sky"
}

// Level 24 has just one solution, which goes outward and then inward.
test "a hint at a dead end says how far back to go" {
  tab = open_tab("/?sky=24")
  make_moves(tab, ["Hint", "Stay", "Stay"])
  tab.click("Hint")
  expect tab.texts(css(".outcome")) == ["There's no eclipse from here. Undo 2 turns."]
  tab.click("Undo")
  expect tab.count(css(".hint")) == 0
}

type Step = go(Move) | undo | restart | reopen | hint | pause | reload | look_away

// Plays the first level, whose par is 2, by its keys. The model is each line of play that Undo can
// go back to, as a list of its skies and whether it was hinted.
fn check_against_model(steps: [Step]) {
  tab = open_tab("/?sky=1")
  tab.set_frame_rate(4)
  start = chart.sky(levels.level(1).chart)
  var line: List<Sky> = [start], is_hinted = false, earlier = List<(List<Sky>, Bool)>(), best = 0
  for step in steps {
    sky = copy line[line.size - 1]
    match step {
      :go(move) => {
        if move != :hold {
          tab.press(if move == :inward { "down" } else { "up" })
        }

        tab.press("right")
        if not sky.is_eclipse() and line.size <= 4 {
          earlier.push((line, is_hinted))
          line.push(sky.after(if sky.allows(move) { move } else { :hold }))
        }
      }
      :undo => {
        tab.press("left")
        if earlier.pop() is some((previous, was_hinted)) {
          line = previous
          is_hinted = is_hinted or was_hinted
        }
      }
      :restart | :reopen => {
        if step == :restart {
          tab.press("r")
        } else {
          tab.press("l")
          tab.press_in(css("[aria-current=true]"), "enter")
        }

        if (line.size > 1 or is_hinted) and (step == :restart or sky.is_eclipse()) {
          earlier.push((replace(edit line, [start]), replace(edit is_hinted, false)))
        }
      }
      :reload | :look_away => {
        if step == :reload {
          tab.reload()
        } else {
          choose_level(tab, 2)
          choose_level(tab, 1)
        }

        if sky.is_eclipse() {
          line = [start]
          is_hinted = false
        }

        earlier = List.filled_by(line.size - 1, i => (line[..i + 1], is_hinted))
      }
      :hint => {
        tab.press("h")
        if tab.count(css("#advance:enabled")) == 1 { tab.click("Stay") }
        if not sky.is_eclipse() and line.size <= 4 { is_hinted = true }
      }
      :pause => wait(1500ms)
    }

    (now, left) = (line[line.size - 1], 5 - line.size)
    if now.is_eclipse() {
      best = max(best, if left == 2 and is_hinted { 2 } else { left + 1 })
    }

    expect sky_of(tab) == words.describe(now)
    expect turns_left(tab) == "{left.with_noun("turn", "turns")} left"
    expect tab.is_enabled("Undo") == not earlier.is_empty()
    expect tab.is_enabled("Restart") == (line.size > 1 or is_hinted)
    expect shows_hint_used(tab) == is_hinted
    expect tab.stored(:local, "wrong-way-moon")
      == (if best == 0 { none } else { "\{\"best\":\{\"1\":{best}}}" })
  }
}

// Opening a tab is slow, so this plays a few long sessions in place of many short ones.
test "the page agrees with a plain list of skies" {
  set_time_limit(120s)
  var rng = random.new(each(0..8))
  kinds = [Step.go(:inward), :go(:hold), :go(:outward), :undo, :restart, :reopen, :hint, :pause]
  check_against_model(List.filled_by(50, _ => kinds[rng.below(kinds.size)]))
}

test "the page agrees with a plain list of skies, when the game is left and resumed" {
  set_time_limit(120s)
  var rng = random.new(each(0..4))
  kinds = [Step.go(:inward), :go(:hold), :go(:outward), :undo, :restart, :reload, :look_away]
  check_against_model(List.filled_by(40, _ => kinds[rng.below(kinds.size)]))
}

test "a win that's taken back is kept, and so is a restart that's taken back" {
  (hold, leave) = (Step.go(:hold), each(Step.reload, :look_away))
  check_against_model([
    hold,
    hold,
    :undo,
    leave,
    :restart,
    :undo,
    leave,
    hold,
    :reopen,
    :undo,
    leave,
    :undo,
  ])
}

test "keys that have nothing to do change nothing, at the start and after a win or a loss" {
  (inward, hold, outward) = (Step.go(:inward), Step.go(:hold), Step.go(:outward))
  check_against_model(
    each(
      [Step.undo, :restart, :undo, inward, inward, :undo, :undo, :undo],
      [outward, inward, inward, hold, hold, :hint, :pause, inward, :restart, :undo, :undo, hold],
      [outward, outward, hold, hold, hold, :hint, :pause, inward, :undo, :restart, hold, hold],
    )
  )
}

test "only a restart gets rid of a hint, whatever is undone" {
  hold = Step.go(:hold)
  check_against_model(
    each(
      [hold, :hint, :undo, hold, hold, :undo, hold, :reopen, hold, hold],
      [Step.hint, :restart, hold, :undo, :undo, hold, hold],
      [hold, :restart, :hint, :restart, :undo, :undo, :undo, hold, hold],
      [hold, hold, :restart, :hint, :undo, :undo, hold],
      [hold, hold, :hint, :undo, :undo],
    )
  )
}

test "the page agrees with a plain list of skies, when a hinted game is left and resumed" {
  set_time_limit(120s)
  var rng = random.new(each(0..3))
  kinds = [Step.go(:hold), :go(:hold), :go(:inward), :hint, :undo, :restart, :reload, :look_away]
  check_against_model(List.filled_by(30, _ => kinds[rng.below(kinds.size)]))
}

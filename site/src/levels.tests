import ./chart
import ./game { Game, Puzzle }
import ./sky { Fate, Move }

fn puzzle(number: Number) -> Puzzle {
  Puzzle.of(chart.sky(level(number).chart)) else panic("level {number} can't be solved")
}

// These came from a separate program, which had its own copy of the rules.
const pars = [2, 3, 3, 3, 4, 5, 3, 3, 4, 4, 5, 5, 3, 3, 4, 4, 5, 6, 4, 5, 5, 6, 7, 7]

test "every level can be solved, in the par that it was designed for" {
  number = each(1..=24)
  expect puzzle(number).par == pars[number - 1]
}

test "a level has four or five lanes, and no mark twice" {
  start = chart.sky(level(each(1..=24)).chart)
  marks = start.moons.filter_map(moon => moon.mark)
  expect start.lanes is 4 | 5 and Set.of(marks).size == marks.size
}

test "the chapters hold every level once" {
  expect Chapter.all.flat_map(chapter => chapter.numbers()) == List.filled_by(all.size, i => i + 1)
  expect chapter_of(6) == :knocks and chapter_of(7) == :lifts and chapter_of(24) == :grand
}

// What happens to the marked moons in each turn of a quickest solution.
fn marked_fates(number: Number) -> List<List<Fate>> {
  var game = Game(puzzle(number)), fates = List<List<Fate>>()
  while game.hint() is some(move) {
    marked = game.sky.moons.filter(moon => moon.mark is not none)
    fates.push(marked.map(moon => game.sky.fate(move, moon)))
    game.play(move)
  }

  fates
}

test "each level about exchanges is solved by lifting a marked moon" {
  expect marked_fates(each(7..=12)).any(turn => turn.has(:rises))
}

test "the levels do what their advice says" {
  expect marked_fates(3)[..2].all(turn => turn.all(fate => fate == :coasts))
  expect marked_fates(21).any(turn => turn.count(fate => fate == :drops) > 1)
  for number in 1..=24 {
    expect puzzle(number).start.is_rogue_marked == (number is 13..=18 | 24)
  }
}

fn count_wins(game: Game) -> Int {
  if game.status() == :eclipsed { return 1 }
  Move.all.filter(move => game.allows(move)).sum(move => {
    var next = game
    next.play(move)
    count_wins(next)
  })
}

test "the last level has just one way through, as it says" {
  expect count_wins(Game(puzzle(24))) == 1
}

// Sets a puzzle from a seed, by scattering moons until the solver finds a sky that's worth playing.
import random
import ./game { Game, Par, Puzzle }
import ./sky { LaneCount, Mark, Moon, Sky, Slot, spokes }

const marked_moons = 3

pub data Recipe { lanes: LaneCount, plain_moons: Int, is_rogue_marked: Bool, par: Par }

const recipes = [
  Recipe { lanes: 4, plain_moons: 2, is_rogue_marked: false, par: 4 },
  Recipe { lanes: 4, plain_moons: 4, is_rogue_marked: false, par: 5 },
  Recipe { lanes: 5, plain_moons: 3, is_rogue_marked: false, par: 4 },
  Recipe { lanes: 5, plain_moons: 5, is_rogue_marked: false, par: 5 },
  Recipe { lanes: 4, plain_moons: 3, is_rogue_marked: true, par: 5 },
]

// The same seed always gives the same puzzle, so that it can be shared.
pub fn generate(seed: Int) -> Puzzle {
  var rng = random.new(seed)
  recipe = recipes[rng.below(recipes.size)]
  loop {
    start = scatter(recipe, edit rng) else continue
    puzzle = Puzzle.of(start, max_par: recipe.par) else continue
    if puzzle.par == recipe.par and is_worth_playing(puzzle) { return puzzle }
  }
}

// Returns none if the rogue lands in the innermost lane.
fn scatter(recipe: Recipe, edit rng: random.Rng) -> Sky? {
  every_slot =
    List.filled_by(recipe.lanes * spokes, i => Slot { lane: i / spokes, spoke: i % spokes })
  slots = rng.sample(every_slot, 1 + marked_moons + recipe.plain_moons)
  var moons = List<Moon>()
  for i, slot in slots[1..] {
    moons.push(Moon { slot, mark: if i < marked_moons { Mark.all[i] } else { none } })
  }

  Sky.of(recipe.lanes, slots[0], recipe.is_rogue_marked, moons)
}

fn is_worth_playing(puzzle: Puzzle) -> Bool {
  needs_steering(puzzle) and knocks_needed(puzzle) >= 2
}

fn needs_steering(puzzle: Puzzle) -> Bool {
  var game = Game(puzzle)
  while game.status() == :playing { game.play(:hold) }
  game.status() == :out_of_turns
}

// How often a marked moon changes lane in a quickest solution. The last turn is left out, since a
// change of lane then comes too late to matter.
fn knocks_needed(puzzle: Puzzle) -> Int {
  var game = Game(puzzle), knocks = 0
  for _ in 1..puzzle.par {
    move = game.hint() else panic("a puzzle can always be solved")
    knocks += game.sky.moons.count(moon => {
      moon.mark is not none and game.sky.fate(move, moon) != :coasts
    })

    game.play(move)
  }

  knocks
}

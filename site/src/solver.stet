// Finds the quickest way to an eclipse, for hints and for setting puzzles.
import ./sky { Move, Sky }

// The search tries up to three moves for each turn, so it's only fit for a few.
pub type Turns = Int where 0 <= it <= 12

// Whether the moves are all allowed, and end in an eclipse.
pub spec fn wins(sky: Sky, moves: [Move]) -> Bool {
  move = moves.first() else return sky.is_eclipse()
  sky.allows(move) and wins(sky.after(move), moves[1..])
}

// Whether some way of playing has an eclipse within this many turns.
pub spec fn can_win(sky: Sky, turns: Size) -> Bool {
  sky.is_eclipse()
    or (turns > 0
      and ((sky.allows(:inward) and can_win(sky.after(:inward), turns - 1))
        or (sky.allows(:hold) and can_win(sky.after(:hold), turns - 1))
        or (sky.allows(:outward) and can_win(sky.after(:outward), turns - 1))))
}

// Any route that takes no more than this many turns.
fn search(sky: Sky, turns: Turns) -> List<Move>? {
  claim (result is none) == not can_win(sky, turns)
  claim if result is some(route) { route.size <= turns and wins(sky, route) }

  if sky.is_eclipse() { return some([]) }
  if turns == 0 { return none }
  for move in Move.all {
    if not sky.allows(move) { continue }
    if search(sky.after(move), turns - 1) is some(rest) { return [move] + rest }
  }

  none
}

// The fewest moves that bring an eclipse, or none if that would take more than `limit`.
pub fn shortest_route(sky: Sky, limit: Turns) -> List<Move>? {
  claim (result is none) == not can_win(sky, limit)
  claim if result is some(route) {
    route.size <= limit
      and wins(sky, route)
      and every fewer in 0..route.size { not can_win(sky, fewer) }
  }

  for turns in 0..=limit {
    if search(sky, turns) is some(route) {
      proof every_win_is_counted(sky, route, limit)
      return route
    }
  }

  none
}

// Each list of just this many moves that ends in an eclipse, once.
pub fn winning_routes(sky: Sky, turns: Turns) -> List<List<Move>> {
  claim every moves: List<Move> {
    result.has(moves) == (moves.size == turns and wins(sky, moves))
  }

  claim are_distinct(result)

  if turns == 0 {
    return if sky.is_eclipse() { [[]] } else { [] }
  }

  var routes = List<List<Move>>()
  for tried, move in Move.all {
    invariant every moves: List<Move> {
      routes.has(moves) == (moves.size == turns and wins(sky, moves) and Int(moves[0]) < tried)
    }

    if not sky.allows(move) { continue }
    routes.append(led_by(move, winning_routes(sky.after(move), turns - 1)))
  }

  routes
}

fn led_by(move: Move, routes: [List<Move>]) -> List<List<Move>> {
  claim every moves: List<Move> {
    result.has(moves) == (moves.first() == some(move) and routes.has(moves[1..]))
  }

  claim if are_distinct(routes) { are_distinct(result) }

  routes.map(rest => [move] + rest)
}

spec fn are_distinct(routes: [List<Move>]) -> Bool {
  every later in 0..routes.size {
    every earlier in 0..later { routes[earlier] != routes[later] }
  }
}

// `can_win` overlooks no list of moves, so the claims above are about every way to play.
pub proof fn every_win_is_counted(sky: Sky, moves: [Move], turns: Size) {
  claim if wins(sky, moves) and moves.size <= turns { can_win(sky, turns) }

  if moves.size > 0 and turns > 0 and sky.allows(moves[0]) {
    every_win_is_counted(sky.after(moves[0]), moves[1..], turns - 1)
  }
}

pub proof fn spare_turns_do_no_harm(sky: Sky, turns: Size, more: Size) {
  claim if can_win(sky, turns) and turns <= more { can_win(sky, more) }
}

pub proof fn a_win_needs_a_mark(sky: Sky, turns: Size) {
  claim if can_win(sky, turns) {
    any moon in sky.moons { moon.mark is not none }
  }
}

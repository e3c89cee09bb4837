// A puzzle, and one attempt at it.
import ./sky { Move, Sky }
import ./solver { Turns, can_win }

// How many turns a player gets beyond the fewest that would do.
pub const spare_turns = 2
pub const longest_par = 8

pub type Par = Int where 1 <= it <= longest_par
pub type Stars = Int where 0 <= it <= 3

pub type Puzzle { pub readonly start: Sky, pub readonly par: Par }
  // Every puzzle can be solved in its par, and none in fewer turns.
  claim can_win(@start, @par) and not can_win(@start, @par - 1)

// Returns none if the sky is already in eclipse, or can't be brought to one within `max_par` turns.
pub fn Puzzle.of(take start: Sky, max_par: Par = longest_par) -> Puzzle? {
  claim (result is none) == (start.is_eclipse() or not can_win(start, max_par))
  claim if result is some(puzzle) { puzzle.start == start and puzzle.par <= max_par }

  route = try solver.shortest_route(start, max_par)
  proof solver.every_win_is_counted(start, route, route.size)
  Puzzle { start, par: try Par.of(route.size) }
}

pub proof fn par_is_unique(puzzle: Puzzle, par: Par) {
  claim if can_win(puzzle.start, par) and not can_win(puzzle.start, par - 1) { par == puzzle.par }

  // If either were smaller, it would be a win in fewer turns than the other.
  solver.spare_turns_do_no_harm(puzzle.start, par, puzzle.par - 1)
  solver.spare_turns_do_no_harm(puzzle.start, puzzle.par, par - 1)
}

pub fn Puzzle.turn_limit(self) -> Turns { @par + spare_turns }

pub data Turn { before: Sky, move: Move }

pub type Status = playing | eclipsed | out_of_turns

pub type Game {
  pub readonly puzzle: Puzzle,
  pub readonly turns: List<Turn>,
  pub readonly sky: Sky,
  pub readonly is_hinted: Bool,
}
  claim @turns.size <= @puzzle.turn_limit()

  // The turns lead from the puzzle's start to the present sky, and none came after an eclipse.
  claim sky_at(@turns, @sky, 0) == @puzzle.start
  claim every played, turn in @turns {
    not turn.before.is_eclipse()
      and turn.before.allows(turn.move)
      and turn.before.after(turn.move) == sky_at(@turns, @sky, played + 1)
  }

  // So a moon can be looked up by its position in any of the game's skies.
  claim every turn in @turns { have_same_moons(turn.before, @sky) }
  claim any moon in @sky.moons { moon.mark is not none }

spec fn have_same_moons(a: Sky, b: Sky) -> Bool {
  a.is_rogue_marked == b.is_rogue_marked
    and a.moons.size == b.moons.size
    and every i, moon in a.moons { moon.mark == b.moons[i].mark }
}

// The sky once this many of a game's turns had been played.
pub spec fn sky_at(turns: [Turn], present: Sky, played: Size) -> Sky {
  if played < turns.size { turns[played].before } else { present }
}

pub fn Game.new(take puzzle: Puzzle) -> Game {
  claim result.puzzle == puzzle and result.sky == puzzle.start and result.turns.is_empty()
  claim not result.is_hinted

  proof solver.a_win_needs_a_mark(puzzle.start, puzzle.par)
  Game { sky: copy puzzle.start, turns: [], puzzle, is_hinted: false }
}

// Whether there's nothing to restart.
pub fn Game.is_fresh(self) -> Bool {
  claim result == (self == Game(@puzzle))

  @turns.is_empty() and not @is_hinted
}

pub fn Game.turns_left(self) -> Turns {
  claim result == @puzzle.par + 2 - @turns.size

  @puzzle.turn_limit() - @turns.size
}

// An eclipse on the very last turn still counts.
pub fn Game.status(self) -> Status {
  claim (result == :eclipsed) == @sky.is_eclipse()
  claim (result == :out_of_turns) == (not @sky.is_eclipse() and @turns.size == @puzzle.par + 2)

  if @sky.is_eclipse() { :eclipsed } else if @turns_left() == 0 { :out_of_turns } else { :playing }
}

pub fn Game.allows(self, move: Move) -> Bool {
  claim result == (not @sky.is_eclipse() and @turns.size < @puzzle.par + 2 and @sky.allows(move))

  @status() == :playing and @sky.allows(move)
}

// The move that puts the rogue in a lane, if that's allowed.
pub fn Game.move_to(self, lane: Int) -> Move? {
  claim every move: Move {
    (result == some(move)) == (@allows(move) and @sky.after(move).rogue.lane == lane)
  }

  Move.all.first_where(move => @allows(move) and @sky.rogue.lane + move.shift == lane)
}

// Does nothing if the game is over, or the move would take the rogue out of bounds.
pub fn Game.play(edit self, move: Move) {
  spec is_open = not old @sky.is_eclipse() and old @turns.size < old @puzzle.par + 2
  claim if is_open and old @sky.allows(move) {
    @sky == (old @sky).after(move) and @turns == old @turns + [Turn { before: old @sky, move }]
  } else {
    identical(self, old self)
  }

  claim @puzzle == old @puzzle and @is_hinted == old @is_hinted

  if not @allows(move) { return }
  @turns.push(Turn { before: @sky, move })
  @sky = @sky.after(move)
}

pub fn Game.mark_hinted(edit self) {
  claim @is_hinted and @puzzle == old @puzzle and @turns == old @turns and @sky == old @sky

  // A hint costs the third star and no other, however many are asked for.
  claim @stars() == min(old @stars(), 2)

  @is_hinted = true
}

// An eclipse at par earns three stars, and each spare turn that's used costs one. A hinted game
// earns at most two.
pub fn Game.stars(self) -> Stars {
  claim (result > 0) == @sky.is_eclipse()
  claim (result == 3) == (@sky.is_eclipse() and @turns.size <= @puzzle.par and not @is_hinted)
  claim (result == 2)
    == (@sky.is_eclipse()
      and (@turns.size == @puzzle.par + 1 or (@turns.size <= @puzzle.par and @is_hinted)))
  claim (result == 1) == (@sky.is_eclipse() and @turns.size == @puzzle.par + 2)

  if @sky.is_eclipse() {
    min(@turns_left() + 1, if @is_hinted { 2 } else { 3 })
  } else {
    0
  }
}

// Par is a true record: no game gets to an eclipse sooner.
pub proof fn par_is_never_beaten(game: Game) {
  claim if game.sky.is_eclipse() { game.turns.size >= game.puzzle.par }

  if game.turns.size < game.puzzle.par {
    wins_count_from_start(game, game.turns.size, game.puzzle.par - 1)
  }
}

// Three stars mean that the player found a quickest way, and found it alone.
pub proof fn three_stars_are_unaided(game: Game) {
  claim (game.stars() == 3)
    == (game.sky.is_eclipse() and game.turns.size == game.puzzle.par and not game.is_hinted)

  par_is_never_beaten(game)
}

// A win that's in reach partway through a game was in reach at its start.
proof fn wins_count_from_start(game: Game, played: Size, total: Size) {
  require played <= game.turns.size and played <= total
  claim if can_win(sky_at(game.turns, game.sky, played), total - played) {
    can_win(game.puzzle.start, total)
  }

  if played > 0 { wins_count_from_start(game, played - 1, total) }
}

// The first move of a quickest way to win from here, or none if there's no longer a way.
pub fn Game.hint(self) -> Move? {
  claim if @status() == :playing { (result is none) == not can_win(@sky, @turns_left()) }
  claim if result is some(move) {
    @allows(move) and can_win(@sky.after(move), @turns_left() - 1)
  }

  // The move wastes no turn: however soon a win could come before it, it still can.
  claim if result is some(move) {
    every turns in 1..=@turns_left() {
      if can_win(@sky, turns) { can_win(@sky.after(move), turns - 1) }
    }
  }

  route = try solver.shortest_route(@sky, @turns_left())
  move = try route.first()
  prove every turns in route.size..=@turns_left() { can_win(@sky.after(move), turns - 1) } by {
    solver.every_win_is_counted(@sky.after(move), route[1..], turns - 1)
  }

  move
}

// How many turns have to be taken back before an eclipse is within reach again.
pub fn Game.turns_astray(self) -> Int {
  claim 0 <= result <= @turns.size and @could_win_after(@turns.size - result)
  claim every fewer in 0..result { not @could_win_after(@turns.size - fewer) }
  claim never panics except ["deep recursion"]

  if solver.shortest_route(@sky, @turns_left()) is not none { return 0 }
  for played, turn in reverse @turns {
    if solver.shortest_route(turn.before, @puzzle.turn_limit() - played) is not none {
      return @turns.size - played
    }
  }

  proof solver.spare_turns_do_no_harm(@puzzle.start, @puzzle.par, @puzzle.turn_limit())
  panic("a puzzle can always be solved from its start")
}

// Whether the game could still be won in time, once this many of its turns had been played.
spec fn Game.could_win_after(self, played: Size) -> Bool {
  can_win(sky_at(@turns, @sky, played), @puzzle.par + 2 - played)
}

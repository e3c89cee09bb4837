// The game that's on the page, and everything that the player can do to it.
//
// A move changes the game at once, and the animation only follows. So nothing is lost or played
// twice when the player is quicker than the moons.
import router
import extra/undo
import ./choice { Choice }
import ./draw/scene { Scene }
import ./game { Game, Turn }
import ./sky { Move }

const turn_milliseconds = 1250.0
const rewind_milliseconds = 450.0

data Flight { turn: Turn, time: F64 }

pub var chosen = Choice.from_code(router.query("sky") else "") else Choice.level(1)
pub var attempt = Game(@chosen.puzzle())
var history = undo.History<Game>.new()

var picked = Move.hold
var hovered: Move? = none
var flight: Flight? = none

// The move that's previewed, and that Advance will make.
pub live aim = @hovered else @picked

pub live can_undo = @history.can_undo()
pub live is_playing = @attempt.status() == :playing

pub live shown = if @flight is some(flight) {
  Scene.turning(flight.turn, flight.time)
} else {
  Scene.resting(@attempt.sky, if @is_playing { @aim } else { none })
}

pub fn take_aim(move: Move) {
  if not @attempt.allows(move) { return }
  @picked = move
  @hovered = none
}

// Aims a move for only as long as the mouse is over its lane.
pub fn hover(move: Move?) { @hovered = move }

pub fn advance() {
  (move, before) = (@aim, @attempt.sky)
  if not @attempt.allows(move) { return }
  @history.change(edit @attempt, it => it.play(move))
  settle()
  fly(Turn { before, move }, is_backward: false)
}

// Takes back a turn, or a restart.
pub fn take_back() {
  undone = @attempt.turns.last()
  if not @history.undo(edit @attempt) { return }
  settle()
  if undone is some(turn) { fly(turn, is_backward: true) }
}

pub fn start_over() {
  if @attempt.turns.is_empty() { return }
  @history.change(edit @attempt, it => it = Game(it.puzzle))
  settle()
}

// Drops whatever belonged to the position that has just been left.
fn settle() {
  fly.stop()
  @flight = none
  @picked = :hold
  @hovered = none
}

action fly(turn: Turn, is_backward: Bool) {
  restart if running

  if Window.matches_media("(prefers-reduced-motion: reduce)") { return }
  length = if is_backward { rewind_milliseconds } else { turn_milliseconds }
  @flight = Flight { turn, time: if is_backward { 1.0 } else { 0.0 } }
  start = await Window.next_frame()
  loop {
    done = (await Window.next_frame() - start) / length
    if done >= 1.0 { break }
    @flight = Flight { turn, time: if is_backward { 1.0 - done } else { done } }
  }

  @flight = none
}

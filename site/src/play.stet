// The game that's on the page, and everything that the player can do to it.
//
// A move changes the game at once, and the animation only follows. So nothing is lost or played
// twice when the player is quicker than the moons.
import extra/undo
import ./address
import ./animation
import ./choice { Choice }
import ./draw/scene { Scene }
import ./game { Game, Turn }
import ./kept
import ./results
import ./sky { Move }
import ./words

// A hint is shown for as long as the aim stays where the hint left it.
data Hint { aim: Move, text: Text }

pub var chosen = address.first_request.puzzle()
pub var attempt = kept.resume(@chosen)
var history = history_of(@attempt)

// The move that the player has chosen in this turn, if any.
pub var picked: Move? = none
var hovered: Move? = none
var hint: Hint? = none

// The move that's previewed, and that Advance will make.
pub live aim = @hovered else @picked else :hold

pub live hint_text: Text? = if @hint is some(given) and given.aim == @aim {
  given.text
} else {
  none
}

pub live can_undo = @history.can_undo()
pub live is_playing = @attempt.status() == :playing

// The ending is held back until the last turn has been seen.
pub live is_over = not @is_playing and not animation.is_turning

pub live shown = match animation.act {
  some(:forward(turn)) => Scene.turning(turn, animation.elapsed)
  some(:backward(turn)) => Scene.turning(turn, 1.0 - animation.elapsed)
  some(:eclipse) => still_scene(animation.elapsed)
  none => still_scene(1.0)
}

// Nothing can be previewed that Advance would refuse.
tested claim if @is_playing { @attempt.allows(@aim) }

// No hint is given for free.
tested claim if @hint is not none { @attempt.is_hinted }

// The animation is always of the turn that was just played, or just taken back.
tested claim match animation.act {
  some(:forward(turn)) => @attempt.turns.last() == some(turn)
  some(:backward(turn)) => turn.before == @attempt.sky
  some(:eclipse) => @attempt.sky.is_eclipse()
  none => true
}

fn still_scene(eclipse_time: F64) -> Scene {
  if @attempt.sky.eclipse() is some(spoke) { return :eclipsed(@attempt.sky, spoke, eclipse_time) }
  :resting(@attempt.sky, if @is_playing { @aim } else { none })
}

// Choosing the puzzle that's already open leaves its game alone, or restarts it if it's won.
pub fn open(next: Choice) {
  if next == @chosen {
    if @attempt.status() == :eclipsed { start_over() }
    return
  }

  resume(next)
}

// Opens the puzzle's game as it's now kept, at rest, even if that puzzle is already open.
pub fn resume(next: Choice) {
  @chosen = next
  @attempt = kept.resume(next)
  @history = history_of(@attempt)
  drop_aim()
  animation.stop()
}

// A step for Undo to take back for each of the game's turns.
fn history_of(game: Game) -> undo.History<Game> {
  var steps = undo.History<Game>.new(), replay = Game(game.puzzle)
  for turn in game.turns { steps.change(edit replay, it => it.play(turn.move)) }
  steps
}

pub fn take_aim(move: Move) {
  if not @attempt.allows(move) { return }
  @picked = move
  @hovered = none
}

// Aims a move for only as long as the mouse is over its lane.
pub fn hover(move: Move?) { @hovered = move }

pub fn ask_for_hint() {
  if not @is_playing { return }
  if not @attempt.is_hinted {
    @attempt.mark_hinted()
    kept.keep(@chosen, @attempt)
  }

  if @attempt.hint() is some(move) {
    take_aim(move)
    @hint = Hint { aim: move, text: words.hint(@attempt.sky, move) }
  } else {
    @hint = Hint { aim: @aim, text: words.dead_end(@attempt.turns_astray()) }
  }
}

pub fn advance() {
  turn = Turn { before: @attempt.sky, move: @aim }
  if not @attempt.allows(turn.move) { return }
  @history.change(edit @attempt, it => it.play(turn.move))
  kept.keep(@chosen, @attempt)
  drop_aim()
  if @attempt.status() == :eclipsed {
    results.save(@chosen, @attempt.stars())
    animation.show([:forward(turn), :eclipse])
  } else {
    animation.show([:forward(turn)])
  }
}

// Takes back a turn, or a restart, but never a hint.
pub fn take_back() {
  undone = copy @attempt.turns.last()
  was_hinted = @attempt.is_hinted
  if not @history.undo(edit @attempt) { return }
  if was_hinted { @attempt.mark_hinted() }
  kept.keep(@chosen, @attempt)
  drop_aim()
  if undone is some(turn) { animation.show([:backward(turn)]) } else { animation.stop() }
}

pub fn start_over() {
  if @attempt.is_fresh() { return }
  @history.change(edit @attempt, it => it = Game(it.puzzle))
  kept.keep(@chosen, @attempt)
  drop_aim()
  animation.stop()
}

// The aim, and any hint that set it, belong to the position that has just been left.
fn drop_aim() {
  @picked = none
  @hovered = none
  @hint = none
}

// The buttons that steer the rogue, and the count of turns.
import icons { Icon }
import ./play
import ./sky { Move }
import ./words

pub view TurnCount() {
  live game = play.attempt

  <div class="turns">
    <p class="turns-left">
      <strong>"{@game.turns_left()}"</strong> if @game.turns_left() == 1 {
        " turn left"
      } else {
        " turns left"
      }
    </p>
    <div class="pips" aria-hidden="true">
      for turn in 0..@game.puzzle.turn_limit() {
        <span class.spent={turn < @game.turns.size} class.spare={turn >= @game.puzzle.par}></span>
      }
    </div>
    <div class="par">
      <p>"Par {@game.puzzle.par}"</p>
      <p class="hinted" aria-live="polite">
        if @game.is_hinted { "Hint used" }
      </p>
    </div>
  </div>
}

pub view Helm() {
  <div class="helm">
    <p class="outcome" class.hint={play.hint_text is not none} role="status">
      if play.is_playing {
        {play.hint_text else words.outcome(play.attempt.sky, play.aim)}
      }
    </p>
    <div class="moves" role="group" aria-label="Your move">
      <MoveButton move={:inward}><Icon name={icons.minimize_2}/>"Inward"</MoveButton>
      <MoveButton move={:hold}><Icon name={icons.equal}/>"Stay"</MoveButton>
      <MoveButton move={:outward}><Icon name={icons.maximize_2}/>"Outward"</MoveButton>
    </div>
    <button
      id="advance"
      class="primary advance"
      disabled={not play.is_playing}
      on.click={play.advance()}
    >
      "Advance"
    </button>
  </div>
}

view MoveButton(move: Move, children: view()) {
  <button
    class="enamel"
    aria-pressed={play.aim == move}
    disabled={not play.attempt.allows(move)}
    on.click={play.take_aim(move)}
  >
    children()
  </button>
}

pub view Tools() {
  <div class="tools">
    <button class="ghost" disabled={not play.can_undo} on.click={play.take_back()}>
      <Icon name={icons.undo_2}/>"Undo"
    </button>
    <button class="ghost" disabled={play.attempt.is_fresh()} on.click={play.start_over()}>
      <Icon name={icons.skip_back}/>"Restart"
    </button>
    <button class="ghost" disabled={not play.is_playing} on.click={play.ask_for_hint()}>
      <Icon name={icons.lightbulb}/>"Hint"
    </button>
  </div>
}

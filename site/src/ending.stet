// What takes the place of the helm when a game is over.
import icons { Icon }
import ./game
import ./play

pub view Ending() {
  <div class="ending" role="status">
    if play.attempt.status() == :eclipsed { <Victory/> } else { <Defeat/> }
  </div>
}

view Victory() {
  live turns = play.attempt.turns.size
  live par = play.attempt.puzzle.par

  <header><h3>"Grand eclipse!"</h3><Stars count={play.attempt.stars()}/></header>
  <p>
    if @turns == @par {
      "{@turns} turns. It can't be done in fewer."
    } else {
      "{@turns} turns. It can be done in {@par}."
    }
  </p>
  if play.chosen.next_level() is some(next) {
    <button class="primary" autofocus on.click={play.open(next)}>"Next level"</button>
  } else {
    <button class="primary" autofocus on.click={play.open(play.random_sky())}>
      "Try a random sky"
    </button>
  }
}

view Defeat() {
  <header><h3>"Out of turns"</h3></header>
  <p>"The moons didn't line up. Undo a few turns, or start afresh."</p>
  <button class="primary" autofocus on.click={play.start_over()}>"Try again"</button>
}

pub view Stars(count: game.Stars) {
  <span class="stars" role="img" aria-label="{count} of 3 stars">
    for star in 0..3 {
      <span class.earned={star < count}><Icon name={icons.star}/></span>
    }
  </span>
}

// What takes the place of the helm when a game is over.
import icons { Icon }
import widgets/toasts
import ./address { link_to }
import ./choice { Choice }
import ./copier { Copier }
import ./game
import ./play

pub view Ending() {
  <div id="ending" class="ending" role="status">
    if play.attempt.status() == :eclipsed { <Victory/> } else { <Defeat/> }
  </div>
}

view Victory() {
  live turns = play.attempt.turns.size
  live taken = @turns.with_noun("turn", "turns")
  live par = play.attempt.puzzle.par

  <header><h3>"Grand eclipse!"</h3><Stars count={play.attempt.stars()}/></header>
  <p>
    if play.attempt.is_hinted {
      "{@taken}, with a hint. Win in {@par} without one for three stars."
    } else if @turns == @par {
      "{@taken}. It can't be done in fewer."
    } else {
      "{@taken}. It can be done in {@par}."
    }
  </p>
  <div class="onward">
    if play.chosen.next_level() is some(next) {
      <button class="primary" autofocus on.click={play.open(next)}>"Next level"</button>
    } else {
      <button class="primary" autofocus on.click={play.open(Choice.at_random())}>
        "Try a random sky"
      </button>
    }
    <button on.click={await share()}><Icon name={icons.link}/>"Share"</button>
  </div>
}

// The message gives the result and a link to the puzzle, but not the moves.
fn share() {
  link = link_to(play.chosen)
  turns = play.attempt.turns.size.with_noun("turn", "turns")
  help = if play.attempt.is_hinted { ", with a hint" } else { "" }
  result = "{"★".repeat(play.attempt.stars())} in {turns}{help}"
  if await Copier.write("The Wrong Way Moon, {play.chosen.title()}: {result}\n{link}") is :copied {
    toasts.show("Your result and a link were copied.", kind: :success)
  } else {
    toasts.show("This browser wouldn't copy it. The link is {link}", kind: :error)
  }

  // On a phone, that's where the toast is.
  Window.scroll_into_view("ending")
}

view Defeat() {
  <header><h3>"Out of turns"</h3></header>
  <p>"The moons didn't line up. Undo a few turns, or start afresh."</p>
  <button class="primary" autofocus on.click={play.start_over()}>"Try again"</button>
}

pub view Stars(count: game.Stars) {
  <span class="stars" role="img" aria-label="{count} of 3 stars">
    for star in 0..3 {
      <span class.earned={star < count}><Icon name={icons.star}/></span>
    }
  </span>
}

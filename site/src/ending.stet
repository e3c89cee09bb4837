// What takes the place of the helm when a game is over.
import icons { Icon }
import widgets/toasts
import ./address { link_to }
import ./choice { Choice }
import ./copier { Copier }
import ./play
import ./rating { Rating }
import ./words

pub view Ending() {
  <div id="ending" class="ending" role="status">
    if play.attempt.status() == :eclipsed { <Victory/> } else { <Defeat/> }
  </div>
}

view Victory() {
  <header><h3>"Grand eclipse!"</h3><Rating stars={play.attempt.stars()}/></header>
  <p>{words.victory(play.attempt)}</p>
  <div class="onward">
    if play.chosen.next_level() is some(next) {
      <button class="primary" autofocus on.click={play.open(next)}>"Next level"</button>
    } else {
      <button class="primary" autofocus on.click={play.open(Choice.at_random())}>
        "Try a random sky"
      </button>
    }
    <button on.click={await share()}><Icon name={icons.link}/>"Share"</button>
  </div>
}

fn share() {
  link = link_to(play.chosen)
  if await Copier.write(words.shared_result(play.chosen.title(), play.attempt, link)) is :copied {
    toasts.show(words.result_copied, kind: :success)
  } else {
    toasts.show("{words.not_copied} {link}", kind: :error)
  }

  // On a phone, that's where the toast is.
  Window.scroll_into_view("ending")
}

view Defeat() {
  <header><h3>"Out of turns"</h3></header>
  <p>{words.defeat}</p>
  <button class="primary" autofocus on.click={play.start_over()}>"Try again"</button>
}

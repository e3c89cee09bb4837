// The page's frame, its dialogs and its keys.
import icons { Icon }
import notices { Notices }
import widgets/shortcuts
import widgets/toasts
import ./almanac { Almanac }
import ./bench { Bench }
import ./board { Board }
import ./commands { Order }
import ./controls { Helm, Tools, TurnCount }
import ./copier { Copier, WebClipboard }
import ./ending { Ending }
import ./help { Help }
import ./kept
import ./navigation  // Its tasks start with the page.
import ./picker { Picker }
import ./play
import ./results
import ./shelf
import ./sound
import ./speaker { Speaker, WebAudio }
import ./words
import ./workshop

with Speaker = WebAudio {}, Copier = WebClipboard {}

// Nothing is saved but results, unfinished games, the draft, the shelf and the sound switch.
claim never uses Storage.set except [
  results.save,
  kept.keep,
  workshop.keep_draft,
  shelf.save,
  shelf.remove,
  sound.toggle,
]

type Overlay = levels | help

var overlay: Overlay? = none
var listener = shortcuts.Listener()

fn press(event: KeyEvent) {
  keys = if workshop.is_open { commands.in_workshop } else { commands.in_game }
  order = @listener.press(event, keys) else return

  // A key that's held a moment too long shouldn't spend every turn.
  if not event.repeat { obey(order) }
}

fn obey(order: Order) {
  match order {
    :aim_outward => nudge_aim(1)
    :aim_inward => nudge_aim(-1)
    :advance => play.advance()
    :undo => play.take_back()
    :restart => play.start_over()
    :hint => play.ask_for_hint()
    :levels => @overlay = :levels
    :help => @overlay = :help
    :undo_edit => workshop.take_back()
    :close_workshop => workshop.close()
  }
}

// The focus goes to Advance, so that Space or Enter makes the move too.
fn nudge_aim(by: Int) {
  lane = play.attempt.sky.rogue.lane + play.aim.shift + by
  if play.attempt.move_to(lane) is some(move) { play.take_aim(move) }
  Window.focus("advance")
}

view Page() {
  <div class="app dark" on.keydown={press(event)}>
    <Masthead/>
    if workshop.is_open { <Bench/> } else { <Playfield/> }
    if @overlay == :levels { <Picker on.close={@overlay = none}/> }
    if @overlay == :help { <Help on.close={@overlay = none}/> }
    <toasts.ToastList/>
  </div>
}

view Playfield() {
  <main>
    <hgroup class="heading">
      <p class="caption">{play.chosen.caption()}</p>
      <h2>{play.chosen.title()}</h2>
      <p class="advice">
        <strong>{words.goal(play.attempt.sky)}</strong> " {play.chosen.advice()}"
      </p>
    </hgroup>
    <div class="stage"><Board/></div>
    <div class="panel">
      <TurnCount/>
      if play.is_over { <Ending/> } else { <Helm/> }
      <Tools/>
      <Almanac/>
    </div>
  </main>
}

view Masthead() {
  <header class="masthead">
    <h1>"The " <em>"Wrong Way"</em> " Moon"</h1>
    // Stet's own messages, such as that storage is full, would lie over a phone's main buttons.
    <Notices status class="trouble" show={Trouble}/>
    <div class="menu">
      <button class="ghost" aria-label="Levels" on.click={@overlay = :levels}>
        <Icon name={icons.layout_grid}/><span class="wide-only">"Levels"</span>
      </button>
      <button class="ghost" aria-label="How to play" on.click={@overlay = :help}>
        <Icon name={icons.circle_question_mark}/><span class="wide-only">"How to play"</span>
      </button>
      <button
        class="ghost"
        aria-label={if sound.is_on { "Turn sound off" } else { "Turn sound on" }}
        on.click={sound.toggle()}
      >
        <Icon name={if sound.is_on { icons.volume_2 } else { icons.volume_x }}/>
      </button>
    </div>
  </header>
}

view Trouble(notice: notices.Notice) {
  <span>{notice.text}</span>
  <notices.Button notice={notice} choice={:dismiss} class="ghost icon small" aria-label="Dismiss">
    <Icon name={icons.x}/>
  </notices.Button>
}

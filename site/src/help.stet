// The dialog that explains the game.
import icons { Icon }
import widgets/dialog
import widgets/shortcuts
import ./commands

pub view Help(on.close) {
  <dialog.Dialog class="help" aria-label="How to play" on.close={on.close()}>
    <header>
      <h2>"How to play"</h2>
      <button class="ghost icon" aria-label="Close" on.click={on.close()}>
        <Icon name={icons.x}/>
      </button>
    </header>
    <p>
      "You're the " <strong class="moon-rogue">"red moon"</strong> ", going against the traffic. "
      "Get all the " <strong class="moon-amber">"marked moons"</strong>
      " onto one spoke before your turns run out. They're the ones with a halo, and a hand that points to the hour."
    </p>
    <ol>
      <li>
        <strong>"Choose a lane. "</strong>
        "Stay in yours, or shift by one. The dark lane beside the planet is closed to you."
      </li>
      <li>
        <strong>"Everything advances. "</strong>
        "The outer lane turns by one hour, the next by two, and so on, as their arrows show. "
        "You go backward at your lane's speed."
      </li>
      <li>
        <strong>"Moons that you meet head-on drop a lane. "</strong>
        "That counts even if you cross between slots, but not if you start out side by side."
      </li>
      <li>
        <strong>"Whoever was beneath is lifted. "</strong>
        "The two trade lanes, and no moon changes lane twice in a turn."
      </li>
    </ol>
    <p>
      "Point at a lane to see what would happen, and click to go. With a finger, tap to look and tap again to go. "
      "Finish in par for three stars."
    </p>
    <shortcuts.Sheet class="keys" commands={commands.in_game}/>
  </dialog.Dialog>
}

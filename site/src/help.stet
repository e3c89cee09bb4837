// The dialog that explains the game.
import icons { Icon }
import widgets/dialog
import widgets/shortcuts
import ./commands
import ./game
import ./shelf
import ./workshop

pub view Help(on.close) {
  task show_what_applies {
    await next_draw()
    if workshop.is_open { Window.scroll_to("workshop-help") }
  }

  <dialog.Dialog class="help" aria-label="How to play" on.close={on.close()}>
    <header>
      <h2>"How to play"</h2>
      <button class="ghost icon" aria-label="Close" on.click={on.close()}>
        <Icon name={icons.x}/>
      </button>
    </header>
    <p>
      "You're the " <strong class="moon-rogue">"red moon"</strong> ", going against the traffic. "
      "Get all the " <strong class="moon-amber">"marked moons"</strong>
      " onto one spoke before your turns run out. They're the ones with a halo, and a hand that points to the hour."
    </p>
    <ol>
      <li>
        <strong>"Choose a lane. "</strong>
        "Stay in yours, or shift by one. The dark lane beside the planet is closed to you."
      </li>
      <li>
        <strong>"Everything advances. "</strong>
        "The outer lane turns by one hour, the next by two, and so on, as their arrows show. "
        "You go backward at your lane's speed."
      </li>
      <li>
        <strong>"Moons that you meet head-on drop a lane. "</strong>
        "That counts even if you cross between slots, but not if you start out side by side."
      </li>
      <li>
        <strong>"Whoever was beneath is lifted. "</strong>
        "The two trade lanes, and no moon changes lane twice in a turn."
      </li>
    </ol>
    <p>
      "Point at a lane to see what would happen, and click to go. With a finger, tap to look and tap again to go. "
      "Finish in par for three stars."
    </p>
    <p>
      <strong>"A hint costs the third star, "</strong>
      "whether or not you follow it, and more hints cost no more. "
      "Undo doesn't take a hint back, but Restart begins a game without one."
    </p>
    <shortcuts.Sheet class="keys" commands={commands.in_game}/>
    <h3 id="workshop-help">"The workshop"</h3>
    <p>
      "In Levels, " <strong>"Make a sky"</strong> " opens your draft, and "
      <strong>"Edit this sky"</strong> " starts it from the puzzle that's open."
    </p>
    <ol>
      <li>
        <strong>"Choose a piece, and then a slot. "</strong>
        "Lanes are counted from the planet. Placing yourself or a named moon again moves it. "
        "With a keyboard, Tab to the dial, find a slot with the arrows and press Enter."
      </li>
      <li>
        <strong>"Watch the verdict. "</strong>
        "A sky needs two marked moons, counting you if you're marked, and an eclipse within {game.longest_par} turns. "
        "The verdict then gives its par, and how many ways there are to win at par."
      </li>
      <li>
        <strong>"Stuck? Ask “Where could it go?” "</strong>
        "It shows each empty slot where the named moon that you've chosen would make a puzzle, with its par."
      </li>
      <li>
        <strong>"Play it, copy its link or save it. "</strong>
        "The link carries the whole sky. Levels has a shelf for {shelf.limit} of yours."
      </li>
    </ol>
    <shortcuts.Sheet class="keys" commands={commands.in_workshop}/>
  </dialog.Dialog>
}

# The Wrong Way Moon

A clockwork puzzle, drawn on a canvas. You're the red moon, circling a planet against the traffic.
Every moon that you meet head-on drops a lane, and you have a few turns to knock the marked ones
onto a single spoke, for a grand eclipse. There are 24 levels, a daily puzzle and random ones, each
with an address that you can send to a friend. Your stars and unfinished games are kept in the
browser.

Point at a lane to preview the turn, and click to play it. With a finger, tap to look and tap again
to go. Or aim with the buttons or ↑ and ↓, and press Advance or →. The almanac shows where each
marked moon is heading. Undo (←) is free, but a hint (H) costs the third star.

In Levels, "Make a sky" and "Edit this sky" open the workshop. Choose a piece and then a slot, until
the verdict gives a par, or ask where a moon could go. Then play your sky, send its link, or save it
on the shelf in Levels.

    stet run --watch       # serves it at http://127.0.0.1:8080
    stet prove             # proves the claims
    stet test --scripts    # runs the tests, for which it needs Chromium
    stet release           # writes the site to site/dist

It's written in Stet, and needs Node 22.15 or later to build. Stet's pages are experimental, and
this one has only been tried in Chromium.

## The rules

1. Positions are whole slots: twelve spokes, across four or five lanes.
2. You stay in your lane or shift by one. Then everything advances. The outer lane turns by one
   spoke, the next by two, and so on. You go backward at the speed of your lane.
3. Every moon in your lane that you meet drops one lane, even if you cross between slots. If there's
   a moon in the slot that it drops to, that one is lifted in exchange.
4. No moon changes lane more than once in a turn.
5. It's an eclipse when a turn ends with all the marked moons on exactly the same spoke.

SPEC.md leaves these open, so they were decided here:

- **You can't enter the innermost lane,** so every moon that you meet has a lane to drop to.
- **You can share a slot with another moon,** by shifting in beside it or when it's lifted to you.
  You're then back to back, and part without an encounter. Arriving at a slot head-on is one.
- **A knocked moon finishes its turn at its old speed,** and exchanges are settled where it ends up.
- **Any spoke will do** for the eclipse. In some puzzles you're one of the marked moons.
- **Par is the fewest turns possible,** and you get two more. Without a hint, par earns three stars,
  and each extra turn costs one. The stars of random and made skies aren't kept, even if one copies
  a level.
- **A saved entry that isn't a score counts as unsolved,** and the rest stand. If a puzzle has
  several, its best counts. A save that can't be read at all has no stars, and the next win sets its
  text aside under "wrong-way-moon.unread".
- **The almanac assumes that the marked moons keep their lanes,** even when you can't avoid knocking
  one. Whether you can manage that is the puzzle, and only Hint gives away a dead end.
- **A link always opens the same sky,** wherever and whenever it's opened. A level's is fixed for
  good, as a daily or random one is. Links and Share carry no moves.
- **Every date keeps its sky.** A friend's today can be your tomorrow, so future dates open and earn
  stars. Dates before 1970 repeat later ones, so 1969-12-31 has the sky of 1970-01-02.
- **The address always names the open puzzle.** With none in it, or a bad one, the page opens your
  first unsolved level, and changes the address to that level's. For a bad one it says "That link
  isn't a sky". A bare `?sky=` has no sky in it, so it says nothing.
- **Back and Forward open the puzzle that the address names,** and so does a link that only adds a
  `#`. If that's another puzzle, the workshop closes. Choosing a puzzle adds no step to the history.

On a phone, down to 360 by 640 either way up:

- **A message is in sight without scrolling, and never covers a button.** A toast lies over the words
  above the main buttons. Only the newest shows, and none while a dialog is open. That takes a browser
  with CSS anchor positioning. In an older one, as in a large window, it's in the bottom corner.
- **That a star or the sound switch couldn't be saved is said in place of the page's title.** The
  page scrolls there if it has to.
- **The workshop's messages are under its pieces,** including a link that couldn't be copied. Each
  stays until the next thing that you do there.

A hint costs the third star:

- **A win earns three stars exactly when it's at par and the game isn't hinted.** A hinted win earns
  two at par, two a turn later and one on the last turn, in every kind of puzzle. Its ending and
  Share say "with a hint".
- **A puzzle's best result never goes down.**
- **Asking for a hint marks the game as hinted,** whether or not you follow it, and also when it only
  says how many turns to undo. "Hint used" then shows beside the par. More hints cost no more, and
  once a game is over, H does nothing. Previews, the almanac, Undo and the workshop are free.
- **Undo never takes the mark away.** Undoing a restart brings back a hinted game if either that game
  or the new one was hinted. That goes for a game that was won too: its ending then has at most two
  stars, and the ones that it earned stay in Levels.
- **Restart and Try again begin a game that isn't hinted,** so Restart can be used in a hinted game
  with no turns played.

An unfinished game is kept:

- **Each puzzle keeps its own moves and its mark,** as they stand after each turn, Undo, Restart or
  first hint. A game that's out of turns is kept too, and so is a hinted one with no turns played.
  One that's won opens afresh. One that was kept before hints had a cost isn't hinted.
- **Opening it again, in any way, resumes exactly the game that you left,** at rest and in silence.
  Undo takes its turns back one at a time. The aim, a hint's words and the undoing of a restart
  aren't kept.
- **Coming back by Back or Forward is opening the puzzle again.** It shows the game as it's now kept,
  whichever tab changed it last, and so a fresh one if it was won or there was no room to keep it.
  If the workshop comes back open, it takes up the present draft, as it does when it's opened.
  Coming back changes no kept game, draft, saved sky or star.
- **Choosing the puzzle that's already open leaves its game as it stands.** If it's won, it
  restarts, and Undo takes that back.
- **Every level's game is kept, and the 20 daily, random and made ones that were changed last.**
  Opening one isn't a change, and its first hint is. A game with no turns used isn't one of the 20,
  so a hint never costs another game its moves. The last 20 hinted ones with no turns are kept too.
- **With two tabs on one puzzle, the later change is kept.** Switching between tabs never changes an
  open game, and a tab never writes another puzzle's game.
- **A kept game that's damaged, or whose moves the rules wouldn't allow, opens afresh.** It costs no
  other game. One that can't be read gives up its place among the 20. One with a bad move keeps the
  place that it had, since trying every game's moves would hold up a turn by half a second.
- **Keeping, resuming or dropping a game never adds or removes a star.**
- **With storage full, the game still plays,** but isn't kept, and nothing says so. It then opens
  afresh, and not at some earlier turn that there was room for.

In the workshop:

- **Every made sky that opens can be won in its par, and no sooner.** A link that's cut short or
  malformed, or holds a sky that the workshop wouldn't offer, is a bad address.
- **A made sky has one link, which opens exactly that sky, for good.** Its code has at most 80
  characters, and doesn't depend on the order in which the sky was built.
- **A saved sky stays until you remove it, and editing never changes a saved sky, a game or a star.**
- **A draft has four or five lanes, you, each named moon at most once, and up to 12 plain ones.** A
  piece replaces the moon in its slot, and placing you or a named moon again moves it. You can't be
  replaced, erased or put in lane 1, and lane 5 can't be removed while anything is in it.
- **A draft is playable** if it has at least two marked moons, counting you if you're marked, isn't
  already an eclipse, and can be won within 8 turns. Its ways are the lists of moves that win at par.
- **Undo takes back each change until you reload,** including Clear and "Edit this sky". An edit
  that's refused, or that changes nothing, isn't a step.
- **"Where could it go?" shows only empty slots,** so never the one that the moon is in. Changing
  the draft or the piece clears them, and stops a search that's under way.
- **The draft survives a reload, and a damaged one starts afresh.** A reload shows the puzzle, since
  that keeps the address. If there's no room to keep a change, the workshop says so.
- **With two tabs, the later change to the draft is kept.** Switching between tabs never changes an
  open workshop. Opening it takes up the other tab's draft, as a step that Undo takes back.
- **Play opens the sky as Levels would,** so it resumes a game that you left unfinished.
- **The shelf holds 24 skies, newest first,** and refuses another when it or the storage is full.
  Saving one that's there moves it to the front, even on a full shelf. Removing one leaves its game.
- **Saves from two tabs both stand,** even if two at the same instant make 25.
- **A damaged entry costs no other.** If its sky can still be read, it goes to the back of the
  shelf. If not, it's left out and takes up no place.

## What's proved

These hold for every sky, move and game. They're about the functions behind the page. That the page
passes them the right values, and shows their answers, is only tested.

Each kept game and each saved sky has an entry in the browser's storage. That no two of them share
an entry is only tested, so the proofs alone don't rule out one replacing another.

**A turn**

- The outer lane turns by one spoke, and each lane inside it by one more. You go backward at your
  lane's speed, and the others forward at theirs. Only the outer edge and the innermost lane stop
  you from shifting.
- A moon drops exactly when its path meets yours in your lane, on a slot or between two. A moon
  rises exactly when another drops into its slot. None shifts by more than one lane, and the drops
  and lifts that a preview is drawn from are the ones that then happen.
- No moon is lost, changes its mark or leaves the dial, and no two share a slot, apart from you.
- There's an eclipse exactly when all the marked moons are on one spoke. You can't make one alone.

**A game**

- Every puzzle can be solved in its par, and no game reaches an eclipse sooner.
- A move is played unless it's out of bounds, there's an eclipse or par and two more turns have been
  used. A move that's refused changes nothing.
- A game's recorded turns are the ones that were played, and lead from the puzzle's start to the
  present sky.
- An eclipse at par earns three stars, or two if the game is hinted. Hinted or not, it earns two a
  turn later and one on the last turn. Nothing else earns any.
- A new game isn't hinted, and a move never changes whether it is. Becoming hinted changes nothing
  else in a game. That Hint makes it hinted, and that it stays so after Undo, is only tested.
- A hint begins a quickest way to win from where you are. There's none only if the game is over or
  can't be won in time. At a dead end, the number of turns to undo is the fewest that will do.

**The almanac**

- It has a row for each marked moon, including you if you're marked, and no other. A row gives that
  moon's spoke and change of lane in each turn that's been played and in the one that's aimed, and
  then the spokes that it would reach by keeping its lane.
- The eclipse that it shows is the first turn in which the rows agree. That's never in the past, and
  it's now, or after the aimed move, exactly when there really is an eclipse then. A later one is no
  promise, since you may knock a moon on the way.

**Stars and links**

- Recording a result keeps the better of that puzzle's two scores, and changes no other puzzle's.
  A random or made sky's result is never recorded. That every other win is, and that your stars come
  back unchanged after a reload, is only tested.
- Only saving a result, keeping a game or the draft, saving or removing a sky, and switching the
  sound write to the browser's storage.
- A puzzle's code, as used in links and saves, reads back as that puzzle, so no two share one. Which
  sky a level, a date or a seed opens is only tested.

**Kept games**

- An unfinished game with a turn or a hint can be written down and read back exactly, hinted or not.
  That it's stored after each change, and fetched when you return to its puzzle, is only tested.
- Kept moves are replayed only if the rules allow them all, and the game then has just those turns.
- A resumed game is never a won one, and resuming writes nothing.
- Coming back by Back or Forward writes nothing to storage. That it's noticed, and that it then opens
  the right puzzle, game and draft, is only tested.
- Keeping a game writes only that puzzle's entry and the list of which games changed last, and never
  the stars or the shelf. The only other games that it can remove are daily, random and made ones.
- Of those games, the 20 that come first in that list are chosen to stay, or all if there are fewer.
  The rest of the limit is only tested: finding the games, keeping the list in order, counting those
  with no turns apart, and removing only the ones that weren't chosen.

**The workshop**

- A draft always has four or five lanes, you outside lane 1, each named moon at most once and no more
  than 12 plain ones. Its sky has just what's in its slots.
- An edit is refused exactly when the rules above say so, and then changes nothing. Otherwise the
  piece is in its slot, and nothing else changes, except that you or a named moon leave the old one.
  Adding or removing lane 5 loses no piece.
- The verdict is the first of these that applies: too few marked moons, already an eclipse, no eclipse
  within 8 turns, or the par and the number of ways to win at par. Counting the marked moons is only
  tested.
- Every made sky can be won in its par and no sooner, and every playable draft makes one.
- "Where could it go?" finds every empty slot where the moon makes the draft playable, with its true
  par, and no other slot.
- A made sky's code has at most 80 characters, and drafts with the same lanes, mark and pieces have
  the same one. It opens that sky, no other code opens that made sky, and if it's cut short it's a bad
  address. That a later version still reads it the same way is only tested.
- Keeping the draft writes only the draft's entry. Saving or removing a sky changes only that sky's
  entry. Saving deletes nothing, and says that it's saved only if the browser took it.
- An entry counts as a saved sky exactly when its name holds a playable sky's code. That a sky which
  you save then shows on the shelf is only tested.

## What's only tested

- Whole turns, against a slow version that moves the moons in small steps.
- That each level has four or five lanes and the par that it was designed for, and that its link
  opens it.
- That links go on opening the same skies. Those of all 24 levels, 100 days in a row, four other
  dates, four random seeds and two made skies are pinned, and a level's and a day's in the browser
  too.
- That the generator finds a puzzle that needs steering. It searches until it does, and nothing
  proves that it will. The tests try those links and 25 seeds. One run outside them found a puzzle
  for all million random seeds, and for every date from 1970 to 2100.
- The order of the almanac's rows, the total of stars, and which level the page opens on.
- That a bad entry in a save costs no other, over saves that mix scores with other values.
- Undo, Restart, the hint's mark, saving and resuming, against a plain model, over sessions of random
  keys.
- Kept games, the draft and the shelf, with several tabs, with damage, and with storage full.
- Editing, against a plain list of moons, and the verdict and the search, against trying every line
  of play. The workshop's Undo, and that "Edit this sky" copies the puzzle's start.
- The shelf's order and its limit of 24, and that editing changes nothing in storage but the draft.
- That the address names the open puzzle, that the aimed move is allowed, and that the turn being
  animated is the one just played or undone. That a hint is only shown in a hinted game. That the
  slots which are shown were found for the present draft and piece. Those are checked after each
  event of every page test.
- Which notes are rung, that the switch cuts them off, and that a hidden tab doesn't save them up.
- That the dial and Advance, or the workshop's dial and all its controls, are in sight together on
  phones down to 360 by 640, either way up. A smaller window has to be scrolled.
- That a page which comes back by Back or Forward shows what a new tab would at that address, and
  that switching tabs changes nothing, over random sessions in two tabs.
- That the dial comes back as it was, each time that the browser's graphics restart.
- That each message is in sight and covers no button, at 360 by 640 and 640 by 360. That it's marked
  for a screen reader is tested too, but no real one has been tried.
- That with forced colors, light or dark, the aimed move and the chosen piece stand out, and every
  piece shows its picture or letter.
- All else that the page shows and does: the previews, where moons are drawn, sharing, the mouse
  and touch.

A level's chart is checked at run time, as it's opened: one that's malformed or has no solution
panics. The tests open all 24.

The tests listen through a fake speaker, and it's a fake clipboard that refuses to copy a link. So the
real audio and a real refusal were only checked by hand in Chromium, as was the artwork.

The search runs in a worker, which the tests simulate. By hand in Chromium, with five lanes, all 16
moons and a par of 8, it took half a second and held up the page for about 10 ms at most. If the
worker can't be loaded, the workshop says so. A shelf of 24 such skies makes the first opening of
Levels take 0.3 s, since each is solved for its par.

## The code

It's all in site/src, where the moon that you steer is called the rogue.

| Files | What they have |
|-|-|
| sky, solver, game, progress, forecast | The rules, the almanac's figures and their claims |
| proofs/ | Lemmas for the almanac's claims |
| kept | The unfinished games in the browser's storage, and their claims |
| chart, levels, generator, choice, link | The puzzles, and their addresses |
| draft, handmade | A made sky's editing, code, verdict and search, and their claims |
| shelf | The saved skies in the browser's storage, and their claims |
| words, geometry, motion, score | Pure functions for what's shown and heard |
| play, workshop, animation, sound | The page's state |
| speaker, copier | The browser's audio and clipboard, behind ports |
| canvas, draw/ | The canvas |
| app, board, controls, commands, almanac, ending, picker, help | The views and the keys |
| bench, slots | The workshop's views |

The scripts in test/ drive the built site in Chromium, for what Stet's page tests can't do: bring back
a page that the browser has kept, restart its graphics and force its colors.

It uses Stet's look, icons, dialogs, toasts, notices, shortcuts, list keys and undo. It leaves out
these parts:

- extra/data_table, since the almanac isn't a list of records. Its columns are turns, there's nothing
  to sort or filter, and it has to stay a grid on a phone for a column to be read down.
- extra/gestures, since the dial takes plain clicks, and is never panned or zoomed.
- Toasts for the workshop's own messages, since those should stay until the next edit.

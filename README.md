# The Wrong Way Moon

This is a clockwork puzzle that you play in a browser. You're the red moon, circling a planet against
the traffic. Every moon that you meet head-on drops a lane, and you have a few turns to knock the
marked moons onto a single spoke, for a grand eclipse.

Each puzzle is called a sky. There are 24 levels, a daily sky, random ones and any that you make.
Each has an address that you can send to a friend. The browser keeps your stars and unfinished games.

## Your first win

You need Stet, which the game is written in, and Node 22.15 or later. Run this in the project's folder:

    stet run --watch

1. Open <http://127.0.0.1:8080/?sky=1>. This is First Contact, where you have to get Amber and Beryl
   onto one spoke. Stay is already chosen, and the page says "Stay: Beryl drops."
2. Press Advance. You meet Beryl, which drops into a faster lane. The almanac now says "This move
   brings the eclipse!"
3. Press Advance again. Beryl catches Amber at 4 o'clock, and the page says "Grand eclipse!" You earn
   three stars, since two turns is this sky's par, the fewest that can win it.

## How to play

In each turn you go inward, stay or go outward. Point at a lane to preview that move, and click to
play it. With a finger, tap to look and tap again to go. You can also aim with the buttons or ↑ and ↓,
and then press Advance or →. The almanac is the table that shows where each marked moon is heading.
Undo (←) is free, but a hint (H) costs the third star.

Levels has all the puzzles. There, "Make a sky" and "Edit this sky" open the workshop, where the sky
that you're making is the draft. Choose a piece and then a slot, until the verdict gives a par, or ask
where a moon could go. Then play your sky, send its link, or save it on the shelf in Levels.

## What's proved

`stet prove` proves these for every sky, move and game. They're about the functions behind the page.
That the page passes them the right values, and shows their answers, is only tested.

- **Moons move, drop, rise and eclipse just as [the rules](#a-turn) say.** No moon is lost, changes
  its mark or leaves the dial, and no two share a slot, apart from you. The drops and lifts that a
  preview is drawn from are the ones that then happen. You can't make an eclipse alone.
- **Every puzzle can be won in its par, and no sooner.** A move is played unless it's out of bounds
  or the game is over, and one that's refused changes nothing. A game's recorded turns are the ones
  that were played, and lead from its start to the present sky.
- **A game earns exactly the stars that the rules give.** A new game isn't hinted, no move changes
  whether it is, and becoming hinted changes nothing else. That Hint marks the game, and that Undo
  leaves the mark, is only tested.
- **A hint begins a quickest way to win.** There's none only if the game is over or can't be won in
  time. At a dead end, the number of turns to undo is the fewest that will do.
- **The almanac has just the marked moons, and its figures are right,** for the turns that were
  played, the one that's aimed, and those to come if the moons keep their lanes. Its eclipse is the
  first turn in which the rows agree. That's never in the past, and it's now or after the aimed move
  exactly when there really is one then. The order of the rows is only tested.
- **Recording a result keeps the better score, and changes no other puzzle's.** A random or made
  sky's is never recorded. That every other win is, and comes back after a reload, is only tested.
- **A puzzle's code, as used in links and saves, reads back as that puzzle,** so no two share one.
  Which sky a level, a date or a seed opens is only tested.
- **A made sky's code opens just that sky, and no other code does.** It has at most 80 characters,
  depends only on what's in the draft, and opens nothing if it's cut short. That a later version
  reads it the same way is only tested.
- **An unfinished game with a turn or a hint can be written down and read back exactly.** Its moves
  are replayed only if the rules allow them all, and a resumed game is never a won one. That it's
  stored after each change, and fetched when you return, is only tested.
- **Of the games that may be dropped, the 20 that are listed as newest are chosen to stay.** Finding
  them, keeping that list in order, counting those with no turns apart, and removing only the ones
  that weren't chosen are only tested.
- **A draft always keeps within its limits,** and its sky has just what's in its slots. An edit is
  refused exactly when the rules say so, and then changes nothing. Otherwise the piece is in its slot,
  and nothing else changes, except that you or a named moon leave the old one. Adding or removing
  lane 5 loses no piece.
- **The verdict and "Where could it go?" are exact.** Every playable draft makes a sky, with its true
  par and number of ways. The search finds every empty slot that makes the draft playable, with its
  true par, and no other. Counting the marked moons is only tested.
- **Only results, games, the draft, the shelf and the sound switch are written to storage,** and no
  name there is of two kinds. Resuming a game writes nothing, and nor does Back or Forward. That no
  two games or saved skies share an entry is only tested, so the proofs alone don't rule out one
  replacing another.
- **Keeping a game writes only its entry and the list of the newest,** and can remove no other entry
  but a daily, random or made sky's game. Keeping the draft writes only its entry.
- **Saving or removing a sky changes only its entry.** Saving deletes nothing, and says that it's
  saved only if the browser took it. An entry counts as a saved sky exactly when its name holds a
  playable sky's code. That a sky which you save then shows on the shelf is only tested.

## What's only tested

Everything else is only tested. `stet test --scripts` runs the tests, and needs Chromium.

- **Slow, plain models** are compared with whole turns, with editing, with the verdict and the
  search, and with random sessions of moves, Undo, Restart, hints and reloads.
- **Every level is opened,** and has four or five lanes and the par that it was designed for. A chart
  that's malformed or has no solution would panic as it's opened.
- **Links are pinned to their skies** for all 24 levels, 100 days in a row, four other dates, four
  random seeds and two made skies.
- **The generator searches until it finds a puzzle that needs steering,** and nothing proves that it
  will. The tests try those links and 25 seeds. One run outside them found a puzzle for all million
  random seeds, and for every date from 1970 to 2100.
- **Stars, games, the draft and the shelf** are tried with several tabs, with damage and with storage
  full. The tests also cover the shelf's order and limit, and that editing stores only the draft.
- **A page that comes back by Back or Forward** is compared with a new tab, over random sessions.
- **Five things are checked after each event of every page test.** The address names the open
  puzzle, the aimed move is allowed, the animation is of the turn just played or undone, a hint shows
  only in a hinted game, and the search's slots are for the present draft and piece.
- **The page's looks, sounds and controls** are tested, including the previews, sharing, touch, phones
  and forced colors. The tests hear which notes are rung, that the switch cuts them off, and that a
  hidden tab doesn't save them up.

## Limits

- Stet's pages are experimental, and this one has only been tried in Chromium. Its messages are
  marked for a screen reader, but no real one has been tried.
- The tests use a fake speaker, and a fake clipboard that refuses to copy. The real audio, a real
  refusal and the artwork were only checked by hand.
- The search runs in a worker, which the tests simulate. By hand, with five lanes, all 16 moons and a
  par of 8, it took half a second and held up the page for about 10 ms at most. A shelf of 24 such
  skies makes the first opening of Levels take 0.3 s, since each is solved for its par.

## The rules

SPEC.md gives the outline, and the rest was decided here.

### A turn

1. Positions are whole slots, on twelve spokes across four or five lanes.
2. You stay in your lane or shift by one, but never into the innermost, so every moon that you meet
   has a lane to drop to. Then everything advances. The outer lane turns by one spoke, the next by
   two, and so on. You go backward at the speed of your lane.
3. Every moon in your lane that you meet drops one lane, even if you cross between slots. It finishes
   the turn at its old speed. If there's a moon in the slot where it lands, that one is lifted in
   exchange.
4. No moon changes lane more than once in a turn.
5. It's an eclipse when a turn ends with all the marked moons on exactly the same spoke. Any spoke
   will do, and in some puzzles you're one of the marked moons.

You can share a slot with another moon, by shifting in beside it or when it's lifted to you. You're
then back to back, and part without an encounter. Arriving at a slot head-on is one.

The almanac assumes that the marked moons keep their lanes, even when you can't avoid knocking one, so
a later eclipse there is no promise. Only Hint gives away a dead end.

### Stars and hints

- **You get par and two more turns.** A win at par earns three stars, or two if the game is hinted.
  Hinted or not, it earns two a turn later and one on the last turn.
- **A puzzle's best result never goes down.** The stars of random and made skies aren't kept, even if
  one copies a level.
- **Asking for a hint marks the game as hinted,** whether or not you follow it, and also when it only
  says how many turns to undo. "Hint used" then shows beside the par, and a win's ending and Share say
  "with a hint". Nothing else marks a game. More hints cost no more, and once a game is over, H does
  nothing.
- **Undo never takes the mark away.** Undoing a restart brings back a hinted game if either that game
  or the new one was hinted. If it was won, its ending then has at most two stars, and the ones that
  it earned stay in Levels.
- **Restart and Try again begin a game that isn't hinted,** so Restart can be used in a hinted game
  with no turns played.

### Links and the address

- **A link always opens the same sky,** wherever and whenever it's opened. Links and Share carry no
  moves. A made sky has one link, whose code has at most 80 characters and doesn't depend on the order
  in which the sky was built.
- **Every date keeps its sky.** A friend's today can be your tomorrow, so future dates open and earn
  stars. Dates before 1970 repeat later ones, so 1969-12-31 has the sky of 1970-01-02.
- **The address always names the open puzzle.** With none in it, as in a bare `?sky=`, the page opens
  your first unsolved level, and changes the address to that level's. A bad address does the same, and
  says "That link isn't a sky". A made sky's is bad if it's cut short or malformed, or holds a sky that
  the workshop wouldn't offer.
- **Back and Forward open the puzzle that the address names, with its game as it's now kept.** So does
  a link that only adds a `#`. If that's another puzzle, the workshop closes, and otherwise an open
  workshop takes up the present draft. Coming back changes no kept game, draft, saved sky or star.
  Choosing a puzzle adds no step to the history.

### Unfinished games

- **Each puzzle keeps its own moves and its mark,** as they stand after each turn, Undo, Restart or
  first hint. A game that's out of turns is kept too, and so is a hinted one with no turns played. One
  that's won opens afresh.
- **Opening it again, in any way, resumes exactly the game that you left,** at rest and in silence.
  Undo takes its turns back one at a time. The aim, a hint's words and the undoing of a restart
  aren't kept.
- **Choosing the puzzle that's already open leaves its game as it stands.** If it's won, it restarts,
  and Undo takes that back.
- **Every level's game is kept, and the 20 daily, random and made ones that were changed last.**
  Opening one isn't a change, and its first hint is. Hinted games with no turns have 20 places of
  their own, so a hint never costs another game its moves.
- **Keeping, resuming or dropping a game never adds or removes a star.**

### The workshop

- **A draft has four or five lanes, you, each named moon at most once, and up to 12 plain ones.** A
  piece replaces the moon in its slot, and placing you or a named moon again moves it. You can't be
  replaced, erased or put in lane 1, and lane 5 can't be removed while anything is in it.
- **A draft is playable** if it has at least two marked moons, counting you if you're marked, isn't
  already an eclipse, and can be won within 8 turns. The verdict names the first of those that fails,
  or else gives the par and the ways, which are the lists of moves that win at par.
- **Undo takes back each change until you reload,** including Clear and "Edit this sky", which copies
  the puzzle's start. An edit that's refused, or that changes nothing, isn't a step.
- **"Where could it go?" shows only empty slots,** so never the one that the moon is in. Changing the
  draft or the piece clears them, and stops a search that's under way. If the search can't be loaded,
  the workshop says so.
- **The draft survives a reload.** A reload shows the puzzle, since that keeps the address.
- **Play opens the sky as Levels would,** so it resumes a game that you left unfinished.
- **The shelf holds 24 skies, newest first,** and refuses another when it's full. Saving one that's
  there moves it to the front, even on a full shelf.
- **A saved sky stays until you remove it,** and removing it leaves its game. Editing never changes a
  saved sky, a game or a star.

### Two tabs, full storage and damage

- **With two tabs, the later change to a game or the draft is kept.** A tab never writes another
  puzzle's game, and switching tabs never changes an open game or workshop. Opening the workshop takes
  up the other tab's draft, as a step that Undo takes back. Skies that are saved from both tabs all
  stand, even if two at the same instant make 25.
- **With storage full, you can still play and edit.** A game isn't kept, and nothing says so. It then
  opens afresh, and not at some earlier turn that there was room for. The page does say when it can't
  save a star, the sound switch, the draft or a sky.
- **In the saved stars, an entry that isn't a score counts as unsolved,** and the rest stand. If a
  puzzle has several, its best counts. A save that can't be read at all has no stars, and the next win
  sets its text aside under "wrong-way-moon.unread".
- **A kept game that's damaged, or whose moves the rules wouldn't allow, opens afresh,** and costs no
  other. One that can't be read gives up its place among the 20. One with a bad move keeps its place,
  since trying every game's moves would hold up a turn by half a second. One that doesn't say whether
  it's hinted isn't.
- **A damaged draft starts afresh, and a damaged entry on the shelf costs no other.** If that entry's
  sky can still be read, it goes to the back. If not, it's left out and takes up no place.

### The screen

- **The page fits a phone down to 360 by 640, either way up.** The dial and Advance are in sight
  together, and so are the workshop's dial and all its controls. A smaller window has to be scrolled.
- **On a phone, a message is in sight without scrolling, and never covers a button.** A toast lies over
  the words above the main buttons. Only the newest shows, and none while a dialog is open. That takes
  CSS anchor positioning, so in an older browser, as in a large window, it's in the bottom corner. That
  a star or the sound switch couldn't be saved is said in place of the title, and the page scrolls
  there if it has to.
- **The workshop's messages are under its pieces,** including a link that couldn't be copied. Each
  stays until the next thing that you do there.
- **With forced colors,** the aimed move and the chosen piece stand out, and every piece shows its
  picture or letter.
- **The dial comes back as it was** when the browser's graphics restart.

## The code

The program is in site/src, where the moon that you steer is called the rogue. A module's tests and
styles are beside it, under the same name. `stet release` writes the site to site/dist.

| Files | What they have |
|-|-|
| sky, solver, game, progress, forecast | The rules, the almanac's figures and their claims |
| proofs/ | Lemmas for the almanac's claims |
| chart, levels, generator, choice | The puzzles, and their codes |
| draft, handmade | A made sky's editing, code, verdict and search, and their claims |
| storage_keys | The name and form of everything in the browser's storage |
| results, kept, shelf | The stored stars, unfinished games and saved skies |
| play, workshop, animation, sound | The page's state |
| address, navigation | Reading and writing the address, links, and Back and Forward |
| words | The messages, and the game's state in sentences |
| geometry, motion, score | Pure functions for what's shown and heard |
| speaker, copier | The browser's audio and clipboard, behind ports |
| canvas, draw/ | The canvas |
| app, board, controls, commands, almanac, ending, rating, picker, help | The views and the keys |
| bench, slots | The workshop's views |
| helpers.tests, messages.tests | What the tests share, and the tests of messages on a phone |
| site/style.css, site/messages.css | The colors and the layout, and where messages go |

The scripts in test/ drive the built site in Chromium, for what Stet's page tests can't do. They bring
back a page that the browser has kept, restart its graphics and force its colors.

The page uses Stet's look, icons, dialogs, toasts, notices, shortcuts, list keys and undo. It leaves
out three parts:

- The almanac isn't an extra/data_table, since it isn't a list of records. Its columns are turns,
  there's nothing to sort or filter, and it has to stay a grid on a phone for a column to be read down.
- The dial has no extra/gestures, since it takes plain clicks, and is never panned or zoomed.
- The workshop's messages aren't toasts, since they should stay until the next edit.

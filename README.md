# The Wrong Way Moon

A clockwork puzzle, drawn on a canvas. You're the red moon, circling a planet against the traffic.
Every moon that you meet head-on drops a lane, and you have a few turns to knock the marked ones
onto a single spoke, for a grand eclipse. There are 24 levels, a daily puzzle and random ones, each
with an address that you can send to a friend. Your stars are kept in the browser.

Point at a lane to preview the turn, and click to play it. With a finger, tap to look and tap again
to go. Or aim with the buttons or ↑ and ↓, and press Advance or →. The almanac shows where each
marked moon is heading. Undo (←) and hints (H) are free.

    stet run --watch    # serves it at http://127.0.0.1:8080
    stet prove          # proves the claims
    stet test           # runs the tests, for which it needs Chromium
    stet release        # writes the site to site/dist

It's written in Stet, and needs Node 22.15 or later to build. Stet's pages are experimental, and
this one has only been tried in Chromium.

## The rules

1. Positions are whole slots: twelve spokes, across four or five lanes.
2. You stay in your lane or shift by one. Then everything advances. The outer lane turns by one
   spoke, the next by two, and so on. You go backward at the speed of your lane.
3. Every moon in your lane that you meet drops one lane, even if you cross between slots. If there's
   a moon in the slot that it drops to, that one is lifted in exchange.
4. No moon changes lane more than once in a turn.
5. It's an eclipse when a turn ends with all the marked moons on exactly the same spoke.

SPEC.md leaves these open, so they were decided here:

- **You can't enter the innermost lane,** so every moon that you meet has a lane to drop to.
- **You can share a slot with another moon,** by shifting in beside it or when it's lifted to you.
  You're then back to back, and part without an encounter. Arriving at a slot head-on is one.
- **A knocked moon finishes its turn at its old speed,** and exchanges are settled where it ends up.
- **Any spoke will do** for the eclipse. In some puzzles you're one of the marked moons.
- **Par is the fewest turns possible,** and you get two more. Par earns three stars, and each extra
  turn costs one. The stars of random puzzles aren't kept.

## What's proved

These hold for every sky and every move:

- Inner lanes are faster. You go backward at your lane's speed, and the others forward at theirs.
  Only the outer edge and the innermost lane stop you from shifting.
- A moon drops exactly when its path meets yours in your lane, on a slot or between two. A moon
  rises exactly when another drops into its slot. None shifts by more than one lane.
- No moon is lost, changes its mark or leaves the dial, and no two share a slot, apart from you.
- There's an eclipse exactly when all the marked moons are on one spoke.
- Every puzzle can be solved in its par, and not in fewer turns.
- A move is played unless it's out of bounds, there's an eclipse or the turns have run out. A move
  that's refused changes nothing.
- A game has stars only if it's an eclipse, and three only if that took no more than par.
- After the move that a hint finds, you can still win in time. It finds none only if you can't.
- Recording a result never lowers a best score.

## What's only tested

- Whole turns, against a slow version that moves the moons in small steps.
- That each level has the par that it was designed for, that following hints wins at par, and how
  many turns a hint says to undo.
- That the generator finds a puzzle, which is tried for a few dozen seeds. It searches until it does.
- All that the page shows and does: the almanac's figures, the previews, where moons are drawn,
  Undo, saving, links, the mouse, touch, the keys and the fit on small screens.

The tests check when the bells are due, but not how they sound. The artwork was checked by eye.

## The code

It's all in site/src, where the moon that you steer is called the rogue.

| Files | What they have |
|-|-|
| sky, solver, game, progress | The rules and their claims |
| chart, levels, generator, choice | The puzzles |
| forecast, words, geometry, motion, score | Pure functions for what's shown and heard |
| play, animation, sound | The page's state |
| draw/ | The canvas |
| app, board, controls, commands, almanac, ending, picker, help | The views and the keys |

It uses Stet's look, icons, dialogs, toasts, shortcuts and undo. It leaves out these parts:

- extra/data_table, since the almanac isn't a list of records. Its columns are turns, there's nothing
  to sort or filter, and it has to stay a grid on a phone for a column to be read down.
- extra/gestures, since the dial takes plain clicks, and is never panned or zoomed.

# Reviews

## 2027-01-09, of d846c16

I found one bug. Everything below was seen on the built site, in Chromium 156.

### Bug: the browser's Back opens an earlier game, and the next move loses the real one

It takes only one tab. Each case begins in a fresh browser, and "go to" means by the address bar, as
with a link from a friend. It's the same under `stet run` and on a plain file server.

1. **Moves are lost.** Go to `/?sky=24`, and then to `/?sky=3`. In Levels, choose level 24, and play
   Outward, Inward, Stay, Inward, which leaves 5 turns. Press the browser's Back.
   - It should show level 24 with 5 turns left, and four turns to undo. README.md says "Opening it
     again, in any way, resumes exactly the game that you left". Its rule for two tabs doesn't apply.
   - It showed 9 turns left, with Undo disabled, and said nothing. After Stay and a reload there were
     8 left, and the four turns were gone for good. A reload straight after Back does give 5.
2. **A hint's mark is lost.** Go to `/?sky=2`, and then to `/?sky=3`. In Levels, choose level 2, and
   press Hint and Advance twice over. Press Back.
   - It should show 3 turns left and "Hint used", since each puzzle keeps its moves and its mark.
   - It showed 5 turns left and no mark. Inward, Stay, Stay then won and saved three stars, though
     Restart was never pressed.
3. **The draft is lost.** Go to `/?sky=1`, and choose "Edit this sky". Go to `/?sky=24`, and choose
   "Edit this sky": "Par 7, 1 way". Press Back.
   - The workshop should have the present draft, with par 7, as it does whenever it's opened.
   - It had the earlier one, "Par 2, 3 ways". After a plain moon in lane 1 at 12 and a reload, "Make
     a sky" gave that one too, and the later draft was gone.

### For the owner to decide

These follow README.md or a ticket, so they aren't bugs, but each could hurt a player.

- **A hint in a stale tab erases the other tab's moves.** Open level 24 in two tabs. Play four turns
  in one, press H in the other, and reload the first: 9 turns left, and "Hint used". The other way
  round, a move in the stale tab clears the mark. Should a tab say that its game is out of date?
- **With storage full, a game is lost in silence.** Play three turns of level 24, fill the storage,
  play a fourth and reload: 9 turns left. A star, a draft or a sky that can't be saved does say so.
- **Three stars can follow a hint.** Win level 2 with a hint, Restart, and play the same moves: three
  stars, and no word of the hint. The ticket's case 5 asks for this, though the ticket also says
  that three stars should mean "I found the way myself".
- **The 21st game drops the oldest in silence.** Play a turn in each of r1 to r21, and r1 opens afresh.
  Press only H in each, and r1 loses its mark. No ticket asks for that second limit.
- **Work in the workshop can go at one press.** Remove, on the shelf, neither asks nor has an Undo.
  "Edit this sky" replaces the draft without asking, and after a reload Undo can't bring it back.
- **A daily or random link that's cut short can open another puzzle,** with no warning.
  `?sky=2027-01-09` cut to `?sky=20` is level 20, and `r12345` cut to `r1234` is another sky.
- **A save of stars that's cut short loses them all, in silence.** `{"best":{"1":3,"2":3` shows "0 of
  72 stars". The next win sets the text aside, but nothing on the page says so or brings it back.

### Tried, and found right

- 1,800 random moves, hints, undos, restarts and reloads, with 123 wins, against a separate model of
  the rules. They covered all 24 levels and 16 daily, random and made skies. The moons, par, turns,
  hints, mark and stars, shown and saved, all agreed. So did the verdicts of 60 random drafts.
- A double click, a double tap and a held Enter on Remove, which each remove one sky.
- H and R with Ctrl, H with Alt or Meta, H behind a dialog, and keys after a button is disabled.
- 21 odd addresses, including the years 0000 and 9999, 30 February and broken escapes.
- Storage that's really full, and then freed. Storage that's blocked, which the workshop calls full.
- Stars after Back, the search offline and then online, the largest sky at 360 by 640, and level 24
  at 640 by 360.

I didn't try another browser, a screen reader or the sound, or read back what Share copies.

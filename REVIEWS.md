# Reviews

The four bugs below have since been fixed, and so has the toast that covered a phone's main button.
The owner has settled the other questions as the page stands.

## 2027-01-09, of d846c16

I found one bug. Everything below was seen on the built site, in Chromium 156.

### Bug: the browser's Back opens an earlier game, and the next move loses the real one

It takes only one tab. Each case begins in a fresh browser, and "go to" means by the address bar, as
with a link from a friend. It's the same under `stet run` and on a plain file server.

1. **Moves are lost.** Go to `/?sky=24`, and then to `/?sky=3`. In Levels, choose level 24, and play
   Outward, Inward, Stay, Inward, which leaves 5 turns. Press the browser's Back.
   - It should show level 24 with 5 turns left, and four turns to undo. README.md says "Opening it
     again, in any way, resumes exactly the game that you left". Its rule for two tabs doesn't apply.
   - It showed 9 turns left, with Undo disabled, and said nothing. After Stay and a reload there were
     8 left, and the four turns were gone for good. A reload straight after Back does give 5.
2. **A hint's mark is lost.** Go to `/?sky=2`, and then to `/?sky=3`. In Levels, choose level 2, and
   press Hint and Advance twice over. Press Back.
   - It should show 3 turns left and "Hint used", since each puzzle keeps its moves and its mark.
   - It showed 5 turns left and no mark. Inward, Stay, Stay then won and saved three stars, though
     Restart was never pressed.
3. **The draft is lost.** Go to `/?sky=1`, and choose "Edit this sky". Go to `/?sky=24`, and choose
   "Edit this sky": "Par 7, 1 way". Press Back.
   - The workshop should have the present draft, with par 7, as it does whenever it's opened.
   - It had the earlier one, "Par 2, 3 ways". After a plain moon in lane 1 at 12 and a reload, "Make
     a sky" gave that one too, and the later draft was gone.

### For the owner to decide

These follow README.md or a ticket, so they aren't bugs, but each could hurt a player.

- **A hint in a stale tab erases the other tab's moves.** Open level 24 in two tabs. Play four turns
  in one, press H in the other, and reload the first: 9 turns left, and "Hint used". The other way
  round, a move in the stale tab clears the mark. Should a tab say that its game is out of date?
- **With storage full, a game is lost in silence.** Play three turns of level 24, fill the storage,
  play a fourth and reload: 9 turns left. A star, a draft or a sky that can't be saved does say so.
- **Three stars can follow a hint.** Win level 2 with a hint, Restart, and play the same moves: three
  stars, and no word of the hint. The ticket's case 5 asks for this, though the ticket also says
  that three stars should mean "I found the way myself".
- **The 21st game drops the oldest in silence.** Play a turn in each of r1 to r21, and r1 opens afresh.
  Press only H in each, and r1 loses its mark. No ticket asks for that second limit.
- **Work in the workshop can go at one press.** Remove, on the shelf, neither asks nor has an Undo.
  "Edit this sky" replaces the draft without asking, and after a reload Undo can't bring it back.
- **A daily or random link that's cut short can open another puzzle,** with no warning.
  `?sky=2027-01-09` cut to `?sky=20` is level 20, and `r12345` cut to `r1234` is another sky.
- **A save of stars that's cut short loses them all, in silence.** `{"best":{"1":3,"2":3` shows "0 of
  72 stars". The next win sets the text aside, but nothing on the page says so or brings it back.

### Tried, and found right

- 1,800 random moves, hints, undos, restarts and reloads, with 123 wins, against a separate model of
  the rules. They covered all 24 levels and 16 daily, random and made skies. The moons, par, turns,
  hints, mark and stars, shown and saved, all agreed. So did the verdicts of 60 random drafts.
- A double click, a double tap and a held Enter on Remove, which each remove one sky.
- H and R with Ctrl, H with Alt or Meta, H behind a dialog, and keys after a button is disabled.
- 21 odd addresses, including the years 0000 and 9999, 30 February and broken escapes.
- Storage that's really full, and then freed. Storage that's blocked, which the workshop calls full.
- Stars after Back, the search offline and then online, the largest sky at 360 by 640, and level 24
  at 640 by 360.

I didn't try another browser, a screen reader or the sound, or read back what Share copies.

## 2027-01-09, a second look, of 44728a8

The code hasn't changed since the review above, so its bug stands, and is worse than any here. I
looked where it didn't, and found three small bugs, none of which loses data. Each was seen in
Chromium 156, both on the released site and under `stet run`.

### Bug 1: the dial vanishes when the browser's graphics restart

Go to `/?sky=24`, play Outward and Inward, and let the moons come to rest. Then restart the browser's
GPU process. I forced that with `Browser.crashGpuProcess`, in the DevTools protocol. A player would
meet it after a graphics driver's reset, or when a phone reclaims the memory, but I tried neither.

- The dial should come back by itself, since the browser restores the canvas and tells the page so.
- The whole dial was gone, with only the background in its place. It was still gone after ten seconds
  and a visit to another tab, and came back when I aimed another move.
- The workshop's dial goes too. Choosing a piece and searching left it blank, and it came back when
  I placed a moon in a slot that I couldn't see.

### Bug 2: in high contrast, the workshop doesn't show which piece is chosen

Turn on forced colors, as a Windows contrast theme does. I emulated `forced-colors: active`, light
and dark. In level 24, choose "Edit this sky", and click Cobalt.

- Cobalt should stand out, as the aimed move does in the game in that mode. It's the only sign of
  whether the next click places a moon, moves you or erases.
- All seven pieces had the same border and background. In the light theme, Me and Eraser had no icon.

### Bug 3: after a link with a `#`, Back leaves the address naming another puzzle

This one is rare, since the page's own links have no `#`. Go to `/?sky=2`, and then to `/?sky=2#x`.
In Levels, choose level 5. Press the browser's Back, and play Stay.

- The address and the page should agree. README.md says "The address always names the open puzzle".
- The page still played level 5, while the address said `?sky=2`. A reload opened level 2.

### For the owner to decide

- **An unfinished random sky is kept, but the page has no way back to it.** Choose "A random sky",
  play two turns, and choose level 3. The game is in storage, but Levels doesn't list it, and the
  tab's history has only `?sky=3`. You need its number. Should Levels list the unfinished games?
- **On a 360 by 640 phone, a toast covers the main button for about five seconds.** After Share in
  level 1, a tap on the middle of Next level does nothing. At `/?sky=99`, "That link isn't a sky"
  covers Advance. README.md keeps toasts out of the workshop for this reason.
- **A search whose script never arrives doesn't give up.** With that one request left unanswered,
  "Searching…" still showed after 15 seconds, and a new search hung too. A 404 is reported properly.

### Tried, and found right

- What's shown, against a separate model of the rules, in 376 positions of 60 random made skies: the
  moons' colors and places in the canvas's pixels, and the almanac and the preview's sentence for all
  934 moves that could be aimed. So were 15 answers to "Where could it go?", slot by slot.
- Emulated touch on a 360 by 640 phone, with three sizes of finger: 36 taps round the game's lanes,
  and every empty slot of the workshop's five.
- Double clicks and double taps on Advance, Undo, Play, "Make a sky", Try again and Next level.
- What Share and Copy link copy, pasted into another tab, also from a plain HTTP address.
- Today's sky in Thai, Persian, Arabic and German browsers, from UTC−11 to UTC+14.
- That the real audio context starts, plays and closes, with the switch flipped eleven times.
- Forty searches in quick succession, and 150 random skies, of which the slowest opened in 0.34 s.
- A better and then a worse win with storage full, which kept the better once there was room.
- Caps Lock, Escape in Levels over the workshop, Ctrl+Z on a switch, and Levels opened during a win.

I didn't try another browser, a real phone or a screen reader, or listen to the sound.

# Reviews

## 2027-01-09, after short pins (5308ba4)

Two small bugs, both in the controls. None was found in the rules, the reach or the scores.

### Bugs

1. **A double click that closes a dialog also makes a move.**
   - Input: in a 1440 by 900 window, two friends have played the first seven of the short-pins
     ticket's moves: Wax Flower E5, Scrape Reed D5, Wax Bird B3, Scrape Fern E5, Wax Leaf B7, Scrape
     Hook I4 and Wax Boat E5. Reload, open "New cloth", and double-click Cancel, with the mouse
     slipping one pixel between the clicks.
   - Right: the dialog closes, and it's still Blend's move. Nobody aimed a stamp, and README.md says
     that a double click takes one step.
   - Seen: Blend's last move is made and saved, "Blend waxed 2 patches with the wave at G9", and
     it's time for the bath. Undo takes it back, if someone notices before the dip.
   - Begin does the same to the new game. So does "To the cloth" on a first visit, where a newcomer's
     first move is made for them ("you waxed 2 patches with the flower at E9") and the apprentice's
     turn begins. It also happens at 1920 by 950 and 1920 by 1000. It didn't with a still mouse, or at 1280
     by 800.
2. **Holding U takes back the whole round, and the draft.**
   - Input: two friends pick purple, yellow, orange, red and blue, and play those seven moves. Hold
     U for two seconds.
   - Right: one move is taken back. README.md says that a held key takes one step, and holding Enter
     on the Undo button does take just one.
   - Seen: all seven moves and all five picks go, and the page says "Moon to pick". That's saved,
     and there's no redo.

### For the owner to decide

- **With short pins the master is hardly a harder level than the artisan,** as README.md says. In
  200 more games it won 105 and lost 82. "New cloth" gives no sign of that, and Hint is the master.
- **A damaged save gives way to a new game without a word.** One that was cut short opened as a
  newcomer's game. Its text is kept under `game.unread`, but the page doesn't say that a game was lost.
- **Going back to the build before short pins misreads their saves.** There, the ticket's finished
  game opens as an unfinished one with "Pure to move", and no warning.

### What was tried

All but the master's trial games were in Chromium, on the built site.

- 60 random games against a model that was written separately, on every design, with both kinds of
  pins, and with and without a draft. All 1,452 patch cards, the counts of patches out of reach and
  the verdicts agreed. The model found reach by searching a patch's futures.
- The ticket's whole game by mouse, its three messages about pins, and the card during a draft.
- A game against the master from two tabs by turns, with Hint, and Undo during the computer's turn.
- Double clicks, double taps and held keys on Dip, Boil, "Play again", Undo and the dialogs, with
  and without reduced motion.
- Full storage, which warns and plays on, blocked storage, which plays on, and six damaged saves.
- Touch screens from 320 by 568 to 768 by 1024, and phones on their sides. Begin stayed in sight.
- Three slips in a copy. Saving around `session.save` is refused. A wrong forecast before the first
  bath, and a game that ignores its saved baths and opener, both pass every proof.

No screen reader, real phone or other browser was tried.

## 2027-01-09, a second look (305d7dc)

Four more bugs, all in the page. The first can come up in any round on a small phone, and the others
need an unusual setting or a fault. None was found in the rules or the computer's play.

### Bugs

"The seven moves" are those in the first bug above: two friends, short pins, Ceplok, Pure opening.

1. **On a small phone, the tap that makes a round's last move also dips the cloth, or undoes the move.**
   - Input: on a 375 by 667 touch screen, play the seven moves and reload. Choose Scrape, and scroll
     to the top. Tap E3 to aim, wait a second, and tap it once more to press.
   - Right: "Time for the turmeric bath", with Undo on offer. README.md says to "tap to aim and
     again to press", and that Undo goes back as far as the last bath. Nobody asked to dip.
   - Seen: the page jumps down, and that same tap presses "Dip in turmeric". The move and the bath
     are both saved, so the move can never be taken back.
   - At 320 by 568, do the same on B4. That tap presses Undo: the move vanishes with no message, and
     it's still "Blend to move".
   - Scrape Bud is allowed on 73 patches there. At 375 by 667, 16 of them dipped (A3 to H4) and 2
     were undone (A5 and B5). It was 17 and 2 at 320 by 568, and 8 and 2 at 390 by 664. It also dips
     at 360 by 640 and 667 by 375, in the last round, with long pins, and when the computer opened.
     It didn't happen at 390 by 844 or 412 by 732, or with a mouse.
2. **In high-contrast mode, "New cloth" doesn't show what's chosen.**
   - Input: turn on forced colors, as Windows' contrast themes do. Open "New cloth", and click Master.
   - Right: the chosen colors, pins, opponent, side, opener and design can be told from the rest.
   - Seen: no choice has any mark, before the click or after it. The beads under the baths vanish
     too, so nothing on the screen shows how many moves are left.
3. **If the connection stalls after the page has loaded, the computer doesn't move.**
   - Input: open a newcomer's game. Have the server take further requests and never answer them, as
     on a train or a poor Wi-Fi. Wax Flower E5.
   - Right: the apprentice replies in about two seconds. The master does so when the connection is
     dropped outright, or the server answers 404.
   - Seen: it was still "The apprentice's move" four minutes later, with no message. After Undo,
     Hint only spun.
4. **After the browser resets its graphics, the cloth is blank, and so is its saved picture.**
   - Input: finish the ticket's game, with the canvas accelerated. Restart the browser's GPU process,
     as a driver's reset does (`Browser.crashGpuProcess` in the DevTools protocol). Wait until the
     canvases are restored, point at the cloth, and click "Save a picture of it".
   - Right: the cloth is drawn again, and the picture shows it.
   - Seen: the outlines and numbers float over nothing. batik-ceplok.png is downloaded, with no
     warning, and is empty. The saved game is unharmed.

### For the owner to decide

- **Enter, pressed twice on "New cloth", replaces the game that's under way.** The first press opens
  the dialog, and the second begins, though the focus is on "Pure and Blend". The warning shows only
  between the two, and the game can't be had back. A held Enter is safe.
- **In a wide, short window the list of baths spills out of its column,** though README.md says that
  no panel does. It's by 43 pixels at 1280 by 550, and at 1280 by 490 it touches "How to play".

### What was tried

All but the first were in Chromium, on the built site. Touch and forced colors were emulated.

- 180 games with long pins, in this build and the one before short pins (16be939), at every level,
  on every design and order of baths, with and without a draft. The picks, moves and scores were the same.
- A round's last move by finger on every patch, at five phone sizes. Double taps on the button that
  confirms a move, on Undo and on "New cloth", at ten sizes. A long touch.
- "New cloth" by keys alone, and "Save a picture of it", which is right in an ordinary game.
- A reload in each half of a dip, a tab frozen during one, and Hint on a processor slowed six times.
- Widths from 320 to 2560, in short and tall windows, during a draft, a round and the verdict.
- 3,353 random clicks, keys and reloads, which finished six games with no panic or error.

No screen reader, real phone or other browser was tried.

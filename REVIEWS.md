# Reviews

## 2027-01-09, after short pins (5308ba4)

Two small bugs, both in the controls. None was found in the rules, the reach or the scores.

### Bugs

1. **A double click that closes a dialog also makes a move.**
   - Input: in a 1440 by 900 window, two friends have played the first seven of the short-pins
     ticket's moves: Wax Flower E5, Scrape Reed D5, Wax Bird B3, Scrape Fern E5, Wax Leaf B7, Scrape
     Hook I4 and Wax Boat E5. Reload, open "New cloth", and double-click Cancel, with the mouse
     slipping one pixel between the clicks.
   - Right: the dialog closes, and it's still Blend's move. Nobody aimed a stamp, and README.md says
     that a double click takes one step.
   - Seen: Blend's last move is made and saved, "Blend waxed 2 patches with the wave at G9", and
     it's time for the bath. Undo takes it back, if someone notices before the dip.
   - Begin does the same to the new game. So does "To the cloth" on a first visit, where a newcomer's
     first move is made for them ("you waxed 2 patches with the flower at E9") and the apprentice's
     turn begins. It also happens at 1920 by 950 and 1920 by 1000. It didn't with a still mouse, or at 1280
     by 800.
2. **Holding U takes back the whole round, and the draft.**
   - Input: two friends pick purple, yellow, orange, red and blue, and play those seven moves. Hold
     U for two seconds.
   - Right: one move is taken back. README.md says that a held key takes one step, and holding Enter
     on the Undo button does take just one.
   - Seen: all seven moves and all five picks go, and the page says "Moon to pick". That's saved,
     and there's no redo.

### For the owner to decide

- **With short pins the master is hardly a harder level than the artisan,** as README.md says. In
  200 more games it won 105 and lost 82. "New cloth" gives no sign of that, and Hint is the master.
- **A damaged save gives way to a new game without a word.** One that was cut short opened as a
  newcomer's game. Its text is kept under `game.unread`, but the page doesn't say that a game was lost.
- **Going back to the build before short pins misreads their saves.** There, the ticket's finished
  game opens as an unfinished one with "Pure to move", and no warning.

### What was tried

All but the master's trial games were in Chromium, on the built site.

- 60 random games against a model that was written separately, on every design, with both kinds of
  pins, and with and without a draft. All 1,452 patch cards, the counts of patches out of reach and
  the verdicts agreed. The model found reach by searching a patch's futures.
- The ticket's whole game by mouse, its three messages about pins, and the card during a draft.
- A game against the master from two tabs by turns, with Hint, and Undo during the computer's turn.
- Double clicks, double taps and held keys on Dip, Boil, "Play again", Undo and the dialogs, with
  and without reduced motion.
- Full storage, which warns and plays on, blocked storage, which plays on, and six damaged saves.
- Touch screens from 320 by 568 to 768 by 1024, and phones on their sides. Begin stayed in sight.
- Three slips in a copy. Saving around `session.save` is refused. A wrong forecast before the first
  bath, and a game that ignores its saved baths and opener, both pass every proof.

No screen reader, real phone or other browser was tried.

# Reviews

## 2027-01-08, at 9dc6dd6 (after the spade)

**No bug found.** There are six things for the owner to decide, below.

### What was tried

All of it was on the built page in Chromium, unless it says otherwise.

- 90 random nights, in two tabs that took turns, against a separate model of SPEC.md's rules. They had 1,183 words, 132 refused words, 63 digs, 250 hints, 112 undos, new letters and reloads. What fits, the fates, the third word's warning and the scores all agreed. So did the blue on the bare squares, read from the canvas 1,246 times.
- Outside the page, that model replayed all 1,102 model walls, which all hold, and found no pond in any day from December 2025 to the end of 2029. 25 of the walls were also watched to their end.
- Double clicks and taps on digging, sleeping, starting over, trying again and leaving a model, in five or more sizes of window. Keys while each dialog is open, and a drag that ends off the canvas.
- Storage that's full or blocked, ten odd or damaged logbooks (one with two digs), and the calendar at UTC+14 and UTC-11. A logbook of 1,101 finished nights (1 MB) opens in 0.2 s, and a move takes 0.1 s.

### For the owner to decide

Columns and rows count from 1. "The four words" are the ticket's, on 2027-01-04.

1. **Most letters can't be dug out, though the button offers them.** This is README.md's open question. Lay the four words and pick 4, 5. "Dig out the R" is enabled, but pressing it gives "Digging there would leave STE, which isn't in the word list." That keeps SPEC.md's rule, but the ticket says that pressing it throws the letter away. Only 32 of the 182 letters in the six beaches' models can go.
2. **A tab from before the spade erases a night that has a dig, even from another beach.** Leave such a tab (bfebc28) open on Bucket Cove. In a new one, lay the four words and dig out the S at 14, 7. The old tab says that some nights couldn't be read. Press "New letters" there, and reload the new tab: the whole night is gone. The ticket leaves old tabs as they are, but here that costs a night, and a rollback would cost every night with a dig.
3. **A hint replaces a night that was cut short.** Save a night on 2027-02-26 whose one move is TRANSL across from 3, 4. The page says "Your next move will replace it." Press Hint, and the saved night has no moves. Undo, in a longer night, drops the rest too. It looks deliberate, and matters only if the word is later put back on the list.
4. **The limit on copying is easy to get round.** With 2027-01-04's model watched, lay STERN across from 1, 5, make it STERNS, and lay the model's other three words. That's the model's very wall, and it earns three stars, in 5 words. The rule looks only at the first word, as its ticket asked.
5. **Damage that still looks like a logbook isn't reported.** If a night's `"moves"` becomes `"mover"`, or `"diaries"` becomes `null`, the beach opens empty with no warning. It took editing the save by hand.
6. **The word list's license is still unknown,** as README.md says. Settle that before publishing.

Two gaps that the owner has already accepted are still there. Two tabs that save in the same millisecond lose a move, even on different beaches (15 tries of 15). A save from a tab that's older than the calendar (64d1f93) drops every count of stars and every watched mark, which turned a two-star day into three.

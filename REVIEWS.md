# Reviews

## 2027-01-08, at 9dc6dd6 (after the spade)

**No bug found.** There are six things for the owner to decide, below.

### What was tried

All of it was on the built page in Chromium, unless it says otherwise.

- 90 random nights, in two tabs that took turns, against a separate model of SPEC.md's rules. They had 1,183 words, 132 refused words, 63 digs, 250 hints, 112 undos, new letters and reloads. What fits, the fates, the third word's warning and the scores all agreed. So did the blue on the bare squares, read from the canvas 1,246 times.
- Outside the page, that model replayed all 1,102 model walls, which all hold, and found no pond in any day from December 2025 to the end of 2029. 25 of the walls were also watched to their end.
- Double clicks and taps on digging, sleeping, starting over, trying again and leaving a model, in five or more sizes of window. Keys while each dialog is open, and a drag that ends off the canvas.
- Storage that's full or blocked, ten odd or damaged logbooks (one with two digs), and the calendar at UTC+14 and UTC-11. A logbook of 1,101 finished nights (1 MB) opens in 0.2 s, and a move takes 0.1 s.

### For the owner to decide

Columns and rows count from 1. "The four words" are the ticket's, on 2027-01-04.

1. **Most letters can't be dug out, though the button offers them.** This is README.md's open question. Lay the four words and pick 4, 5. "Dig out the R" is enabled, but pressing it gives "Digging there would leave STE, which isn't in the word list." That keeps SPEC.md's rule, but the ticket says that pressing it throws the letter away. Only 32 of the 182 letters in the six beaches' models can go.
2. **A tab from before the spade erases a night that has a dig, even from another beach.** Leave such a tab (bfebc28) open on Bucket Cove. In a new one, lay the four words and dig out the S at 14, 7. The old tab says that some nights couldn't be read. Press "New letters" there, and reload the new tab: the whole night is gone. The ticket leaves old tabs as they are, but here that costs a night, and a rollback would cost every night with a dig.
3. **A hint replaces a night that was cut short.** Save a night on 2027-02-26 whose one move is TRANSL across from 3, 4. The page says "Your next move will replace it." Press Hint, and the saved night has no moves. Undo, in a longer night, drops the rest too. It looks deliberate, and matters only if the word is later put back on the list.
4. **The limit on copying is easy to get round.** With 2027-01-04's model watched, lay STERN across from 1, 5, make it STERNS, and lay the model's other three words. That's the model's very wall, and it earns three stars, in 5 words. The rule looks only at the first word, as its ticket asked.
5. **Damage that still looks like a logbook isn't reported.** If a night's `"moves"` becomes `"mover"`, or `"diaries"` becomes `null`, the beach opens empty with no warning. It took editing the save by hand.
6. **The word list's license is still unknown,** as README.md says. Settle that before publishing.

Two gaps that the owner has already accepted are still there. Two tabs that save in the same millisecond lose a move, even on different beaches (15 tries of 15). A save from a tab that's older than the calendar (64d1f93) drops every count of stars and every watched mark, which turned a two-star day into three.

## 2027-01-08, at 992ea99 (a second look)

**One bug found,** in the picture. There are also three small things for the owner to decide. Columns and rows count from 1.

### The bug: after the browser resets its graphics, the beach stays wrongly drawn and taps pick the wrong square

A browser resets its graphics when a driver or its GPU process restarts, and then gives the page its canvas back.

**Input.** Use Chromium with its canvas on the GPU, in a window 1440 by 900 at two pixels to the point. With no GPU, the flags `--use-angle=swiftshader --ignore-gpu-blocklist --enable-unsafe-swiftshader` do that. On 2027-01-04, lay STERNS across from 1, 5 and IMPURE across from 6, 4. Force a reset with the DevTools command `Browser.crashGpuProcess`, and wait a few seconds. Click the last S of STERNS, where it's now drawn.

**Right answer.** The picture is as it was, the click picks 6, 5, and the button reads "Dig out the S". The rest of the page is still running, the heights have to be readable, and a click has to pick the square that it's on.

**What it did.** The sand and the grass turned black, and every height vanished but the tents'. The beach shrank into the top left corner, at under half its width. The click picked 3, 2, which is in the sea, and the button stayed at "Dig (1)". The old cursor stayed on the picture beside the new one. There was no warning.

- On a phone 390 by 844, the beach grew instead. Dev's tent and the last two columns were cut off, and a tap on that S picked 7, 6.
- At 1280 by 800 and one pixel to the point, the sizes nearly agreed, and the click picked the S.
- It happened on all six resets. Waiting 30 seconds and starting over didn't mend it. A reload, a resize or another beach did, and the saved night wasn't harmed.

### What else was tried

All of it was on the release build in Chromium, and found nothing wrong.

- Going back to the page, and waking a frozen tab, after another tab had played.
- Reloading, changing beach, starting over and typing while a tide comes in.
- Laying words, digging, sleeping, watching and trying again by keyboard alone. Enter held down on three tools, and shifted and accented letters.
- Quick double clicks or taps on every beach card and eight calendar days, in six sizes of window, by night and at dawn.
- A tap while zoomed in, a phone that's turned, and one 320 wide. The postcard of a night with a dig.
- The calendar across midnight at a month's end, and the clock in 1970, 2025, 2029, 2099 and on a leap day.
- 458 charted days, from October 2027 on, each opened from the calendar and given its first hint. Each had a par and a hint that fits. The slowest took 0.1 s to open, and 0.9 s to hint.
- Everyday words and coarse ones, looked up in the two lists, and the memory in use after opening "Beaches" 20 times.

### For the owner to decide

1. **A slow double tap in "Beaches" can spend a hint or new letters.** At 390 by 844, tap today's card twice, 0.4 s apart. The second tap lands on "Hint", and leaves two. At 820 by 1180, doing so on 2027-01-02 takes new letters, which can't be undone. Taps 0.2 s apart do no harm.
2. **A reload opens whichever beach any tab last used.** Watch 2027-01-04's model, pick Soggy Bottom in a second tab, and reload the first. It opens Soggy Bottom, though the calendar's ticket says that a reload returns to my own dawn. Nothing is lost.
3. **Once the hints have run out, an earlier one can't be seen again.** On 2027-01-04, take and lay STERNS and IMPURE as hints, take the third hint, undo IMPURE and erase it. "Hint (0)" is disabled, though IMPURE was paid for. README.md says both that seeing a hint again is free, and that only the last is kept on offer.

# Vowels Let the Water In

The campers have pitched below the high-water line. Build a crossword sea wall round their tents, knowing that consonants are sandbags and vowels leak. The tide comes in after every third word, each one climbs higher, and after the fourth, dawn shows who slept dry.

There are six beaches, and a new one every day, with a calendar of those since January 2026. Each charted beach has a par, and a wall that holds, which can be watched at dawn. The page is written in Stet, whose pages are experimental. It has been tried only in Chromium.

    stet run --watch           # serves the page, and prints its address
    stet test --scripts        # needs Chromium
    stet prove
    stet release               # writes the site to site/dist
    slow/models.sh             # charts every beach again, in a few minutes, and compares
    slow/graphics_reset.mjs    # crashes Chromium's GPU process under the page, in about a minute

## Playing

Pick a square, and type a word or tap its letters. Drag it or use the arrows to move it, tap it or press Space to turn it, and press Enter to lay it. Blue shows what the next tide will flood, counting your word as soon as it's legal, and dotted trails show how the water will reach each tent. When no trail is left, sleep till dawn. Once a night, pick a letter of the wall and dig it out.

## The rules

- Water reaches exactly the squares that are joined to the sea by low ground or vowels, and never slips through a diagonal. Tide N covers ground up to height N. Consonants, rocks and the edge of the picture stop it.
- Every run of two or more letters is a word from the built-in list. Each word after the first has to touch the wall, and no letter goes on a tent, on a rock or in the sea.
- The preview shows the same flood that will arrive.

The brief left these open, and this is how they were decided:

- A vowel that the water touches leaks even on high ground. Y is always a consonant.
- A tent that's flooded once stays soaked. The water drains between tides, and letters are never washed away.
- Sleeping till dawn lets the remaining tides come with no more words, so a finished wall needs no padding and nobody can be stuck.
- The rack has seven consonants and three vowels, and is never dealt a J, a Q or a Z. A night has three new racks and three hints, and neither brings the tide nearer. Seeing a hint again is free. A word can be undone until a tide, a new rack or a dig follows it.
- Hint is disabled, and still shows its count, whenever sleeping now would flood no dry tent. That includes when everyone is soaked. Only the wall as laid counts, and not a word in hand.
- With no hints left, the button reads "Last hint", and offers the most recently paid hint that can be laid now, just where it was first offered. If none can, or no dry tent is at risk, it's a disabled "Hint (0)".
- A new hint never makes a word from avoided.txt, across or down, and never lengthens a run into one. If nothing else fits, there's no hint and none is spent. A player may still lay those words, one that's in the wall doesn't stop hints, and a hint that was paid for earlier may be shown again.
- A beach deals the same letters for the same moves. Its latest night and best score are kept in the browser. Two tabs on the same beach follow each other's moves, and one that has fallen behind catches up instead of saving.
- A reload stays on that tab's beach, with its night as it now stands, and doesn't count as using the beach. A newly opened tab starts on the beach that any tab last used, and so does a reload if the browser lets a tab remember nothing. A tab that the browser duplicates or restores keeps its beach.
- A saved night, score, count of stars or mark of a watched model that can't be read is lost by itself, and the others come back. The page says so until the next move or visit, which drops the damaged entry. Losing a mark lifts that beach's limit on copying. A logbook that can't be read at all gives a fresh start, and that includes any whose text is no longer JSON.
- A night with no list of moves is damaged, and so is a section of the logbook that's null. A section that's absent, as in older saves, isn't. **Damage that leaves a valid logbook can't be noticed,** such as an entry or a last move that's cut out, a changed number, or a misspelled name of a beach or a section. A night whose list of hints is missing or null opens with none spent.
- A square's height is written over the blue, and keeps a readable size on a phone.
- After the browser resets its graphics, the beach and the pictures in "Beaches" come back as soon as it's drawing again. The night and the word in hand are kept.

### The spade

- **Digging.** A night has one dig. With no word in hand and a letter picked, "Dig (1)" reads "Dig out the L", and throws that letter away. The square is bare sand again, at its old height. The wall may end up in pieces, and a later word may touch any of them. There's no digging while a tide comes in, at dawn or while watching.
- **What's left has to spell words.** A dig that would leave a run which isn't a word, across or down, is refused. Pressing the button then names that run, and the spade isn't spent. A letter that's left by itself is fine.
- **A dig isn't a word.** It brings no tide nearer, doesn't count against par, and costs no hint, new letters or star. It changes neither the rack nor what an earlier tide did. It can't be undone, and nor can the words before it.
- **It's saved with the night,** and other tabs follow it. Starting over or trying again gives the spade back, and a night that was saved before there were spades has its spade unused. A tab that still runs a version from before then can't read a night with a dig, and treats it as damaged.
- **Hints** work from the wall as it stands, and never suggest digging. No model digs.

### Models, stars and the calendar

- **Models.** The six beaches and every day from 2026-01-01 to 2028-12-31 are charted, with no stubborn day left out: each has a fixed model night. It saves everyone in nine words or fewer, from the usual letters, and makes no word that hints avoid. Where hint after hint did that when the models were made, those are its words. A day's par is its model's words plus two. Other dates have no model and no par.
- **Watching.** At dawn on a charted beach, "Show a wall that holds" steps through the model, from the empty beach to its own dawn. Later tides can be previewed, but nothing can be played or started over. It's never scored, spends no hint, and changes neither the saved night nor the best score. If another tab plays meanwhile, the watching goes on, and "Back to my night" shows the night as it then stands.
- **Stars.** Saving anyone earns one star, saving everyone two, and doing so within par three. Where there's no par, saving everyone earns three. Dawn shows that night's stars. The list and the calendar show the most that the beach has ever earned, which never goes down. The best score is the most dry, and then the fewest words.
- **Copying.** Once a model has been opened, a night on that beach whose first word is the model's earns two stars at most, wherever the word is laid, and even after new letters. The page says so before it's laid, and at dawn if it cost a star. This doesn't apply on a beach that has three stars.
- **Old scores.** A score with no count of stars beside it has the stars that it had before days had pars, so a day that was won then keeps three. A count that's damaged falls back on the same rule, which can raise it, but doesn't lower it unless that beach's best was lost too.
- **The calendar** runs from January 2026 to the present month, and opens any day up to today, by the player's clock. A day shows its stars if it has a score. Otherwise it's begun if its night has a move or a hint, so a visit doesn't begin it, and starting over clears it. "Other days you've played" has the days with a night or a score that the calendar can't open.

## What's proved

These hold for every beach and every move. They're about the rules: that the page uses them rightly, and draws their answers, is only tested. Nothing proves that the page can't panic or run forever.

- **Water.** A square floods just when a route leads to it from the sea, over bare low ground and vowels, with no diagonal step. A square of beach with no wet square beside it stays dry, and a higher tide reaches all that a lower one does. "The sea" is every square of height 0 (flood.stet).
- **Trails.** A flooded tent has a trail, and a dry one has none. It starts in the sea, ends at the tent, keeps to wet squares and never takes a diagonal, so it crosses no sandbag (flood.stet).
- **Words.** In every wall, each run of two or more letters, across or down, is in the word list (runs.stet, words.stet). A word's letters land where they were put, and no other square changes. Each word after the first puts a new letter beside an old one, and no letter is ever on a tent, on a rock or in the sea (wall.stet, game.stet).
- **The rack.** A word's new letters have to be on the rack, twice if they're used twice. The rest of the rack stays as it is, so a crossing letter isn't spent. The rack always has seven consonants and three vowels (rack.stet, game.stet, night.stet).
- **Moves.** A move is a word, new letters, a dig or sleeping. A night starts with a bare beach, three new racks and one dig. Until it's over, no move that keeps the rules is refused. That a listed word is always found in the list is only tested. A refused move changes nothing, and no move changes the beach or a past flood. Taking new letters changes only the rack and uses up one of the three, and sleeping only brings tides (game.stet).
- **The spade.** A dig is allowed just when the night isn't over, the spade is unused, the square holds a letter, and every run that's left is a word. It empties that square and spends the spade. Nothing else changes: not the rack or its later letters, a past flood, the new racks, the hints or the count of words. It never takes the beach's last letter (wall.stet, game.stet). A night never has two digs, however it's undone or resumed, and a night with none has its spade (night.stet).
- **Tides and the preview.** Until the player sleeps, a tide comes after every third word, and brings the flood that was previewed for that word. The preview of any tide counts the word in hand if it fits, and otherwise ignores it. Sleeping brings the floods that were previewed for the wall alone, without the word in hand (game.stet).
- **"The wall will hold!"** That's the prompt just when someone is still dry, and no tide to come would reach a dry tent. It isn't shown with a word in hand, or over a warning about the save. Sleeping soaks the tents that were counted as at risk and no others, so someone who's told this and then sleeps loses no more tents (wording.stet, game.stet).
- **Fates.** Campers are judged by the floods that have come and the previews of the rest, so a word in hand counts before it's laid. They're "safe" just when none of those reaches the tent. Otherwise the first tide that does is named, and they're "soaked" once it has been shown coming in (outlook.stet).
- **Dawn.** The verdict and the score count just the tents that no flood reached. The stars follow from the score by the rules above. The limit for copying applies just when the beach is marked as watched, doesn't have three stars, and the night's first word is the model's (wording.stet, logbook.stet, night.stet).
- **Watching.** A model is checked each time that it's opened, and isn't shown unless its moves are all allowed and keep everyone dry until dawn, within par. Each step is just what a player would have after the same moves (walkthrough.stet). Marking a model as watched changes no saved night, best score or star (logbook.stet).
- **Days.** A day's par is its model's words plus two, and a day with no model has none (daily.stet). The calendar opens just the days from 2026 up to today, and shows a day's stars just when it has been scored (almanac.stet).
- **Undo.** It works just when the last move was a word that brought no tide. It takes off only that word, and never gives back a new rack, a hint or the spade (night.stet).
- **Hints.** Taking one changes nothing in the game. None is given or paid for unless a tide to come would reach a dry tent, with the wall as it's laid. Each is paid for once, and there's no fourth. When they've run out and someone is at risk, the most recently paid one that can be laid is given again, if there is one. A new hint never makes a word that hints avoid, across or down, or lengthens a run into one (night.stet, runs.stet). That a new hint can be laid is only tested.

The rest are about saves, within one version of the page. They don't stop a damaged entry, or a tab that runs an older version, from losing a night, a count of stars or a watched mark.

- **Resuming.** A night's moves rebuild exactly that night. A saved night comes back whole unless one of its moves is refused (night.stet, logbook.stet).
- **Saving.** A save is refused, and changes nothing, just when the beach has a saved night other than the one that this tab last saw. Otherwise this night becomes the beach's saved night, if the browser can store it. No save lowers any beach's stars, even those of an old score, or drops a watched mark (logbook.stet). Only a move, an undo, a hint or starting over saves a night (app.stet).
- **Scores.** Only a finished night is scored. It never makes the best score worse, and leaves its beach with the stars that it had, or the night's if they're more. No other beach's night, score or stars change. This is proved of the step that records a night (logbook.stet). That a save takes that step, and does nothing else, is only tested.
- **Damage.** Once a damaged logbook has been split into its entries, and any night with no list of moves set aside, each that can be read by itself is kept, whatever is wrong with the others, and none is made up. If two have the same name, one is kept (logbook.stet). That a logbook reads back just as it was written is only tested.

## What's only tested

The proofs stop at the files that have vars or views, and at the browser's storage.

- That the page gives those rules the right game, draft and tide, and paints and describes their answers. For one whole night, page tests read the preview and the arriving water back from the canvas, on every square but the tents', for each of the four tides. They also do that with a later tide picked, and while asleep. The trails and the tents are read back at a few points.
- That the page asks before sleeping if a tent is at risk, and that a third word's warning names the right campers. The compiler checks that only the action which asks calls `session.turn_in`.
- That the spade's button digs the picked square, says why it won't, and can't be pressed with a word in hand, while a tide comes in, at dawn or while watching. That a dig is written to storage and read back, reaches other tabs, and can't be repeated from one that missed it.
- That the search finds every listed word, that a spent letter is replaced by a fresh draw, and that a trail is a shortest one.
- That no beach has a pond of height 0, which would count as sea. The six beaches and a year of daily ones are tried.
- That each charted beach has a model which passes that check, in nine words or fewer and with no avoided word. All 1,102 are replayed. That a model is the hints' night wherever they win is tested for the six beaches and twelve days, and by slow/models.sh for all.
- That the page shows each step of a model as a player would see it, lets nothing be played meanwhile, marks the model as watched, and warns of its opening.
- The stars that an old score is given, which days are begun, a month's days and total, and which are "other days".
- That the heights are dark and at least eight pixels tall on a phone, at three squares, and that the calendar and the watching controls fit one.
- That the pictures come back after a graphics reset, pixel for pixel and within two frames, and that a click then picks the right square. test/wiped_canvases.mjs wipes each canvas in turn, and slow/graphics_reset.mjs has real resets. They drive Chromium themselves, since a page test can't reset a 2D canvas.
- That saves from an earlier version still replay. old_saves.tests holds fixed the six beaches, each daily beach of 2027, their letters after every swap, the word list and one saved night, and digging.tests has another from before the spade. A change to any of those, even taking one word off the list, can cut a saved night short. The player is then told, and the whole save is kept until their next move, undo or hint.
- Noticing a null section or a night with no list of moves, splitting a damaged logbook into its entries, putting those that were kept back together, and telling the player. Drawn junk is put at every depth of a night or a score, and in place of a count of stars or a mark. Five kinds of junk are put at every depth of the logbook, and none may cost a move, a score, a star or a mark without a warning.
- That a tab keeps track of the night that it last saw, follows other tabs, and changes nothing else in the logbook but which beach is open and which models were watched. A browser has no lock on its storage, so if two tabs save within a few milliseconds, one move can still be lost.
- Which beach a new or a reloaded tab opens on.
- That the words which hints avoid are those in avoided.txt, and that it has each one's regular forms.
- That the Hint button is enabled just when a hint is needed and can be had, and reads "Last hint" just when it repeats one after they've run out.
- Which word a hint suggests, and that there is one whenever a short word that isn't avoided fits. Its search for words and its count of sandbags are each compared with a plain search, and the first also on a wall that a dig has cut in two.
- The postcard, keys, gestures, and that the beach and the rack fit together in 62 shapes of window.

Nothing is left to a `tested claim`. At run time, each saved move is checked against the rules as it's replayed, and a daily beach is redrawn until its count of sandbags looks fair.

The sounds run during the tests, but nothing checks how they sound.

## The code

The page is all in site/src.

| | |
|-|-|
| The rules | words, grid, beach, runs, wall, flood, rack, game |
| Built on them, with no state | coast, daily, models, walkthrough, night, logbook, almanac, draft, outlook, wording, postcard, and for hints, choices, gaps and hints |
| Lemmas | proofs/ |
| State | session, input, sound |
| The picture | staging makes a scene, paint/ paints it, and picture has the canvas |
| Views | app, controls, panels, dawn, menu, chooser, calendar, help |

survey/ is the program that wrote models.txt. It follows the hints, and where they lose, it keeps several of the best walls after each word. The page only reads its answers, so a par takes no wait. **The models are fixed,** since pars and watched openings depend on them. If the hints change, slow/models.sh will differ, and the old lines should stay. To chart more days, move `last_day` and add just the new lines.

The dialogs, toasts, tooltips, shortcuts and icons are Stet's own. extra/undo isn't used, because a night is saved as its moves, and replaying all but the last gives an undo that survives a reload. extra/zoomable isn't used, because a drag on the beach moves the word, and the browser's own pinch still zooms. extra/sortable isn't used, because the rack keeps its consonants and vowels apart. extra/data_table isn't used for the calendar, which is a grid of buttons with no rows to sort or filter, and this copy of Stet has no date picker.

words.txt has about 52,000 words of two to nine letters. It was taken from Vim's English spelling dictionary, with a two-letter list written by hand. Entries that it spells only with capitals were taken off, along with the other abbreviations and the worst slurs that were noticed, and a few second spellings such as LEARNT were added. **That dictionary's license notice wasn't to hand, so check it and add it before publishing.**

avoided.txt has about 700 of those words, which hints avoid: swearing, sexual words and slurs, with their other forms. They were picked by hand, and some have an innocent meaning too.

**Neither list can be perfect.** Some names and abbreviations will still count as words, some plain words will be refused, and a hint may still offer a word that someone finds coarse. Adding a word to either list does no harm to saved nights. If one is taken off words.txt, a saved night that laid it, or left it by a dig, stops there with a warning, and keeps its best score. A model that used it, or that makes a newly avoided word, fails its test.

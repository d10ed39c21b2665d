# Vowels Let the Water In

The campers have pitched below the high-water line. You build a crossword sea wall round their tents, knowing that consonants are sandbags and vowels leak. The tide comes in after every third word, and climbs higher each time. After the fourth tide, dawn shows who slept dry.

There are six beaches, and a new one every day. The game is a web page written in Stet, whose pages are experimental, and it has been tried only in Chromium.

## Your first night

Run this from the project's top, and open the address that it prints, http://127.0.0.1:8080.

    stet run --watch

The page opens on Bucket Cove. Columns and rows count from 1, starting at the sea in the top left corner.

| Do this | The page says |
|-|-|
| Type SLANTS. Column 5, row 5 is already picked. | SLANTS fits. |
| Press Enter, click column 10, row 6, and type ORDERS. | ORDERS fits. |
| Press Enter, click column 2, row 6, and type RELOAD. | RELOAD fits. The tide will follow it. |
| Press Enter, and wait for the tide to go out. Click column 13, row 4, press Space, and type AGENTS. | AGENTS fits. |
| Press Enter. | The wall will hold! You can sleep till dawn. |
| Press "Sleep till dawn", and watch the last three tides. | Good morning. Everyone slept dry! |

That earns three stars. You can also spell by tapping the rack, move a word by dragging it or with the arrows, and turn it by tapping it. Blue shows what the next tide will flood, and dotted trails show how the water will reach each tent. At dawn you can copy a postcard of your wall.

## The rules

Each rule is marked as **proved**, for every beach and every move, or as only **tested**. The proofs cover the rules' own code. That the page uses that code rightly, draws its answers and stores them is only tested, and nothing proves that the page can't panic or run forever.

### Water

- **Proved.** Water reaches exactly the squares that are joined to the sea by low ground or vowels, and never slips through a diagonal. Tide N covers bare ground up to height N, so it reaches all that a lower tide does. Consonants, rocks and the edge of the picture stop it. A vowel that it touches leaks even on high ground.
- **Proved.** The water drains between tides and washes no letter away, but a tent that has been flooded stays soaked.
- **Proved.** The preview shows the same flood that will arrive, and counts the word in hand if that fits. A camper is "safe" just when no past or previewed flood reaches the tent. Otherwise the first tide that does is named, and they're "soaked" once it has been shown.
- **Proved.** Just the tents that a flood reaches have a trail, which runs from the sea over wet squares, with no diagonal step.
- **Tested.** A trail is a shortest one. A third word names the campers whom its tide would soak. Y is always a consonant.
- **Tested.** No beach has a pond of height 0, which would count as sea. The six beaches and a year of daily ones are tried.

### Words and moves

- **Proved.** Every run of two or more letters, across or down, is in the built-in word list. A word lands where it was put, and changes no other square. Each word after the first puts a new letter beside an old one, and no letter goes on a tent, on a rock or in the sea.
- **Proved.** The rack always has seven consonants and three vowels. A word's new letters come from it, twice if they're used twice, and the rest stay, so a crossing letter isn't spent.
- **Proved.** A move is a word, new letters, a dig or sleeping. Until the night is over, no move that keeps the rules is refused. A refused move changes nothing, and no move changes the beach or a past flood.
- **Proved.** A night starts with a bare beach and three lots of new letters, which change only the rack. Until you sleep, a tide comes just after every third word.
- **Proved.** Sleeping brings the remaining tides against the wall as it's laid, without the word in hand. So a finished wall needs no padding, and nobody can be stuck. It soaks just the tents that are *at risk*, meaning those that are dry now and that a tide to come would reach. The prompt is "The wall will hold!" just when someone is dry and nobody is at risk.
- **Proved.** Undo takes back the last word, unless a tide, new letters or a dig has followed it. It gives back no new letters, hint or spade.
- **Tested.** Every listed word is found in the list. A spent letter is replaced by a fresh draw, which is never a J, a Q or a Z, and a beach deals the same letters for the same moves.
- **Tested.** The page asks before sleeping if a tent is at risk, and the compiler checks that nothing goes round that action. It asks before starting over, except at dawn. A word in hand or a warning about the save takes the prompt's place.

### The spade

- **Proved.** A night has one dig, which throws a letter away and leaves bare sand at its old height. Until dawn, a letter can be dug out just when every run that's left is a word. It may leave single letters or a wall in pieces, any of which a later word may touch, but it never takes the beach's last letter.
- **Proved.** A dig isn't a word, so it doesn't count against par. It changes nothing else, not even the rack's later letters, and no undo or reload gives a second one.
- **Tested.** With a letter picked and no word in hand, "Dig (1)" reads "Dig out the L". If the dig is refused, the page names the run that it would leave. There's no digging while a tide comes in or while watching. Starting over gives the spade back, and a night that was saved before there were spades has its spade unused.

### Hints

- **Proved.** A night has three hints, and taking one changes nothing in the game. Each is paid for once, so seeing it again is free. None is given unless a tent is at risk. Once they've run out, the most recently paid one that can be laid is given again, just where it was first offered.
- **Proved.** A new hint never makes a word that hints avoid, across or down, or lengthens a run into one. If no hint is found, none is spent.
- **Tested.** A hint can be laid on the wall as it stands, and is never a dig. There is one whenever a short word that isn't avoided fits. Its search for words and its count of sandbags are each compared with a plain search.
- **Tested.** The avoided words are those in avoided.txt, which has each one's regular forms. A player may still lay them, one that's in the wall doesn't stop hints, and one that was paid for earlier may be shown again.
- **Tested.** The button reads "Last hint" when it would repeat one after they've run out. When no hint is needed, or they've run out and none fits, it's disabled and shows its count.

### Stars, models and the calendar

- **Proved.** Only a finished night is scored, and dawn's verdict counts just the tents that no flood reached. Saving anyone earns one star, saving everyone two, and doing so within par three. Where there's no par, saving everyone earns three.
- **Proved.** A beach keeps its best score, which is the most dry and then the fewest words, and the most stars that it has ever earned. Recording a night changes no other beach's night, score or stars. That a save does nothing more than record it is only tested.
- **Tested.** The six beaches and every day from 2026-01-01 to 2028-12-31 are *charted*. Each has a fixed *model* night, which saves everyone in nine words or fewer from the usual letters, with no dig and no avoided word. All 1,102 are replayed. Where hint after hint won when the models were made, those are the model's words.
- **Proved.** A charted day's par is its model's words plus two, and any other day has no par.
- **Proved.** A model is checked each time that it's opened, and isn't shown unless it keeps everyone dry until dawn, within par. Each step is what a player would have after the same moves. Marking it as watched changes no saved night, score or star.
- **Tested.** At dawn on a charted beach, "Show a wall that holds" steps through the model, from the empty beach to its own dawn, and marks it as watched. Later tides can be previewed, but nothing can be played or started over, and it isn't scored and spends no hint. If another tab plays meanwhile, the watching goes on, and "Back to my night" shows the night as it then stands.
- **Proved.** Once a model has been watched, there's a limit on *copying*: a night that opens with the model's first word earns two stars at most, wherever the word is laid, and even after new letters. This doesn't apply on a beach that has three stars. That the page says so beforehand, and at dawn if it cost a star, is only tested.
- **Tested.** Dawn shows that night's stars, and the list and the calendar show the beach's most. An old score with no count of stars has the stars that it had before days had pars, so a day that was won then keeps three. A damaged count falls back on the same rule, which can raise it, but doesn't lower it unless the best score was lost too.
- **Proved.** The calendar opens just the days from January 2026 up to today, and a day shows its stars just when it has been scored.
- **Tested.** Today goes by the player's clock, the calendar stops at the present month, and each month totals its stars. An unscored day is "begun" if its night has a move or a hint, so a visit doesn't begin it, and starting over clears it. "Other days you've played" has the played days that the calendar can't open. A daily beach is redrawn until its count of sandbags looks fair.

### Saves and tabs

The browser keeps a *logbook*, with each beach's latest night, best score, stars and watched mark. The proofs here hold within one version of the page.

- **Proved.** A night is saved as its moves, which rebuild it exactly. It comes back whole unless one of them is now refused.
- **Proved.** Only a move, an undo, a hint or starting over saves a night. A save is refused just when the beach has a saved night that this tab hasn't seen, and otherwise it's kept, if the browser can store it. No save lowers a beach's stars or drops a watched mark.
- **Tested.** Two tabs on the same beach follow each other's moves, and one that has fallen behind catches up instead of saving. A tab changes nothing else in the logbook but which beach was last used and which models were watched.
- **Tested.** A reload stays on its tab's beach, and doesn't count as using it. A new tab starts on the beach that any tab last used, and so does a reload if the tab could remember nothing. A duplicated or restored tab keeps its beach, which is the browser's doing and isn't tested.
- **Tested.** A logbook reads back as it was written, and old saves still replay. If a saved move is refused, the night stops there and the page says so. The best score stays, and so does the whole saved night until the next move, undo or hint.
- **Proved.** Once a damaged logbook has been split into entries, each that can be read by itself is kept, and none is made up. If two have the same name, one is kept.
- **Tested.** A damaged night, score, count of stars or watched mark is lost by itself, and the page says so until the next move or visit drops the entry. Losing a mark lifts that beach's limit on copying. The tests put junk at every depth of a logbook.
- **Tested.** A night with no list of moves is damaged, and so is a section that's null. An absent section isn't, and a night with no list of hints opens with none spent. A logbook that can't be read at all gives a fresh start, as does one that's no longer JSON, or is damaged and has only its watched marks left.

### The page

- **Tested.** The blue on the canvas matches the proved flood on every square but the tents', for each tide of one whole night. The trails and the tents are read back at a few points.
- **Tested.** The beach and the rack fit together in 62 shapes of window, and the calendar and the watching controls fit a phone. A square's height is written over the blue, and stays readable on a phone. The postcard, the keys and the gestures are tested too.
- **Tested.** After the browser resets its graphics, the beach and the pictures in "Beaches" come back within two frames, pixel for pixel. The night and the word in hand are kept.

## Known limits

- **The word list's license is unknown, so check it and add its notice before publishing.** words.txt has about 52,000 words of two to nine letters, taken from Vim's English spelling dictionary. Names, abbreviations and the worst slurs were taken off where they were noticed, and the two-letter words and a few second spellings were added by hand.
- Neither word list can be perfect. Some names and abbreviations still count, some plain words are refused, and a hint may offer a word that someone finds coarse. The 700 or so swear words, sexual words and slurs in avoided.txt were picked by hand, and some have an innocent meaning too.
- Damage that leaves a valid logbook can't be noticed, such as an entry or a last move that's cut out, a changed number, or a misspelled name of a beach or a section.
- A browser has no lock on its storage, so if two tabs save within a few milliseconds, one move can be lost.
- A tab that still runs an older version can lose newer data when it saves. One from before the spade takes a night with a dig for damage, and one from before the calendar drops the counts of stars and the watched marks.
- The limit on copying looks only at the first word, so the model's wall can still earn three stars if it's begun another way.
- Double taps are left as they are, whatever their gap, so the second tap of a slow one in "Beaches" can land on Hint or New letters.
- After a real graphics reset at a phone's size, some pixels occasionally come back up to three shades in 255 off, which fails slow/graphics_reset.mjs. The cause isn't known.
- The sounds run during the tests, but nothing checks how they sound.

## Working on it

    stet test --scripts        # runs the tests, and needs Chromium
    stet prove                 # proves the claims
    stet release               # writes the site to site/dist
    slow/models.sh             # charts every beach again, in a few minutes, and compares
    slow/graphics_reset.mjs    # crashes Chromium's GPU process under the page, in about a minute

The page is all in site/src, with its tests beside it. AGENTS.md says where a new test goes.

| Layer | Files |
|-|-|
| The rules | words, grid, beach, runs, wall, flood, rack and game, with their lemmas in proofs/ |
| The beaches | coast, daily, models and campers |
| A night | night, draft, outlook and walkthrough, and for hints, choices, gaps and hints |
| The logbook | logbook for saving, stars for counting them, salvage for reading damaged text, and almanac for the calendar's days |
| What's said | wording and postcard |
| The page's state | own_night for storage and other tabs, tab_site for a tab's own beach, tides for their animation, watching for a model, shown for which game is on show, and hand for the word in hand |
| The player's actions | session, questions, input and sound |
| The picture | staging makes a scene, paint/ paints it with layout, outline and surge, and picture has the canvas |
| The views | app, remark, controls, panels, dawn, menu, chooser, calendar and help |

The first five layers have no state, so their claims can be proved, and none is left as a `tested claim`. The scripts in test/ and slow/ drive Chromium themselves, since a page test can't reset a 2D canvas.

**Saved nights depend on the beaches, their letters and the word list,** so old_saves.tests holds those fixed for the six beaches and 2027. Adding a word to either list does saves no harm. Taking one off words.txt cuts short any night that laid it, or left it by a dig. A model that used it, or that makes a newly avoided word, fails its test.

**The models are fixed,** since pars and watched openings depend on them. survey/ wrote models.txt by following the hints, and where they lost, by keeping several of the best walls after each word. The page only reads its answers. The tests compare the models with the hints for the six beaches and twelve days, and slow/models.sh does so for all. If the hints change, that will differ, and the old lines should stay. To chart more days, move `last_day` and add just the new lines.

The dialogs, toasts, tooltips, shortcuts and icons are Stet's own, but four of its parts were left:

- extra/undo isn't used, because replaying all but the last saved move gives an undo that survives a reload.
- extra/zoomable isn't used, because a drag on the beach moves the word, and the browser's own pinch still zooms.
- extra/sortable isn't used, because the rack keeps its consonants and vowels apart.
- extra/data_table isn't used for the calendar, which has no rows to sort or filter. This copy of Stet has no date picker.

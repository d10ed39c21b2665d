# Vowels Let the Water In

The campers have pitched below the high-water line. Build a crossword sea wall round their tents, knowing that consonants are sandbags and vowels leak. The tide comes in after every third word, each one climbs higher, and after the fourth, dawn shows who slept dry.

There are six beaches, each with a par, and a new one every day. The page is written in Stet, whose pages are experimental. It has been tried only in Chromium.

    stet run --watch    # serves the page, and prints its address
    stet test           # needs Chromium
    stet prove
    stet release        # writes the site to site/dist

## Playing

Pick a square, and type a word or tap its letters. Drag it or use the arrows to move it, tap it or press Space to turn it, and press Enter to lay it. Blue shows what the next tide will flood, counting your word as soon as it's legal, and dotted trails show how the water will reach each tent. When no trail is left, sleep till dawn.

## The rules

- Water reaches exactly the squares that are joined to the sea by low ground or vowels, and never slips through a diagonal. Tide N covers ground up to height N. Consonants, rocks and the edge of the picture stop it.
- Every run of two or more letters is a word from the built-in list. Each word after the first has to touch the wall, and no letter goes on a tent, on a rock or in the sea.
- The preview shows the same flood that will arrive.

The brief left these open, and this is how they were decided:

- A vowel that the water touches leaks even on high ground. Y is always a consonant.
- A tent that's flooded once stays soaked. The water drains between tides, and letters are never washed away.
- Sleeping till dawn lets the remaining tides come with no more words, so a finished wall needs no padding and nobody can be stuck.
- The rack has seven consonants and three vowels. A night has three new racks and three hints, and neither brings the tide nearer. A word can be undone until a tide or a new rack follows it.
- A beach deals the same letters for the same moves. Its latest night and best score are kept in the browser. If two tabs play the same beach, the last to move is the one that's kept.
- Saving anyone earns one star, saving everyone two, and doing so within par three. The daily beach has no par, so saving everyone there earns three. Nothing checks that it can be won.

## What's proved

These hold for every beach and every move, in calls that return.

- A square is flooded if and only if some route leads to it from the sea, from side to side, over bare low ground and vowels. A square of beach with no wet square beside it stays dry, and a higher tide reaches all that a lower one does (flood.stet).
- In every wall, each run of two or more letters, across or down, is in the word list (runs.stet, words.stet). Laying a word never moves a letter, or puts one on a tent, on a rock or in the sea (wall.stet).
- Until the player goes to sleep, there has been one tide for every three words. The flood that a third word brings is the one that `Game.preview` gave for it, and sleeping brings the floods that were forecast for the standing wall. A refused move changes nothing, and no move changes a past flood (game.stet).
- A camper's fate is "safe" just when none of the floods that it's judged by reaches the tent (outlook.stet).

## What's only tested

- That the page paints and describes those floods. Page tests read the preview, the arriving tide, the trails and the tents back from the canvas's pixels.
- That good words are accepted and land where they were put, that words interlock, and that their letters come from the rack.
- That each of the six beaches can be won within par.
- Hints, undo, scores, saving, the daily beach, keys, gestures and small windows.

The sounds run during the tests, but nothing checks how they sound.

## The code

It's all in site/src.

| | |
|-|-|
| The rules | words, grid, beach, runs, wall, flood, rack, game |
| Built on them, with no state | coast, daily, night, logbook, draft, outlook, wording, postcard, and for hints, choices, gaps and hints |
| State | session, input, sound |
| The picture | staging makes a scene, paint/ paints it, and picture has the canvas |
| Views | app, controls, panels, dawn, menu, chooser, help |

The dialogs, toasts, tooltips, shortcuts and icons are Stet's own. extra/undo isn't used, because a night is saved as its moves, and replaying all but the last gives an undo that survives a reload. extra/zoomable isn't used, because a drag on the beach moves the word, and the browser's own pinch still zooms. extra/sortable isn't used, because the rack keeps its consonants and vowels apart.

words.txt has about 52,000 words of two to nine letters. It was taken from Vim's English spelling dictionary, with a two-letter list written by hand. Abbreviations and offensive words were removed where they were noticed, and some will remain. **That dictionary's license notice wasn't to hand, so check it and add it before publishing.**

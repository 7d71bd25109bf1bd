# The Ever Ruffling Crossword

This is a word game that you play in a browser, alone or against Granny. You lay words on a crocheted blanket where five squares meet at every corner, so there's more room the farther out you go. The blanket has no edge. It's shown as a disk, whose squares shrink toward the rim and swell as you drag them to the middle.

The page is written in Stet, whose compiler proves which moves are accepted, and how turns are taken. Scoring and all that the page shows are [only tested](#what-is-proved-and-what-is-only-tested). Stet's pages are experimental, and this one has only been tried in Chromium.

## Your first move

You need Stet, and Node 22.15 or later. Run this in the project's folder, and open the address that it prints:

    stet run --watch

On a first visit you have a rack of seven tiles, and 73 more in the bag. Every blanket starts with YARN, ROW and LOOP, one square short of a loop. These steps work whatever rack you're dealt:

1. Click **Hint**. It lays some of your tiles on the blanket, and the line above the rack shows what they would score.
2. Click **Stitch it**, or press Enter. The points go to your score, the word appears under **Your words**, and your rack is filled up from the bag.

To lay a word of your own, tap a square, and tap it again to turn the arrow. Then type the word, tap the tiles on your rack, or drag them onto the blanket. The **?** button lists the keys and the two-letter words.

## The rules

### Words, loops and points

A word passes through opposite sides of each square, and a square keeps its letter by whatever route it's reached. A walk around a corner comes back a quarter turned, so there's no across or down, and a run of letters may be read from either end. A chain of stitches shows which way each word reads.

A move is accepted if all of these hold, and refused otherwise:

- Its tiles come from your rack, and each has an empty square to itself.
- They lie in one unbroken run, and one of them is beside a letter that was there.
- Every run of two or more letters is then in the word list.
- It's worked in a yarn that you already have.

A pearl triples a letter, a gold bead doubles a word, and using all seven tiles adds 30 points.

Filling all five squares at a corner closes a loop. A flower opens there, and you get 20 points and a new yarn to work in. A closed bud marks each corner that needs one more letter, and points to its square. A wider ring around an empty square earns nothing until its corners are filled. The first 60 yarns have names. After those come numbered dye lots, some of which look much like earlier colors.

### The bag

Every bag has the same 80 tiles. **Swap** sends your rack to the bottom of the bag, and in a solo game both it and **Hint** are free. Once the bag is empty, **Finish** gives up your last tiles. When they're all gone, you can keep going with another bag, or start afresh.

**In the bag** lists the letters that you might still draw, from A to Z, with their values and how many are left. It totals the vowels and the consonants, of which Y is one, and it lists nothing once the bag is empty. Looking takes no turn and saves nothing. Keys don't reach the blanket while the list is open, and a half-laid word stays where it is. Granny still takes her turn meanwhile, and a turn in another tab still puts that word back on the rack.

The list never gives away the order of the bag, and tells you no more of Granny's tiles than counting would. In a match it counts her seven tiles with the bag's, and says so, since a list of the bag alone would let you work out her rack. Counting can still tell you all of them, once the bag is empty or has only tiles that you swapped away. If the match ends with tiles in the bag, it lists those alone.

### Playing Granny

**Play Granny** starts a match, and **Rematch** starts another at the same level. Every other new game is solo.

- You share one bag. You get the top seven tiles and go first, and she gets the next seven, which are hidden until the end.
- You take turns, and each of you plays by the rules above. While it's her turn you can look around and shuffle your rack, but you can't lay tiles.
- **Swap** costs the turn, and once the bag is empty **Pass** takes its place. There's no Hint, Finish or new bag.
- Of every legal move, she plays the best within her limit, which is 15 points for Gentle, 30 for Keen and none for Sharp. If all are over it, she plays the lowest, and with no move she swaps or passes. Of equal moves, she plays the one that joins the blanket nearest its center. Her letters are on dark diamonds.
- Whoever lays a corner's fifth letter gets its points and its yarn. You both have Madder, and neither may work in a yarn that the other earned. She uses her newest.
- The match ends when a move empties a rack and the bag, or after four turns in a row without a move. Each of you then loses the value of your own tiles, even below zero, and the higher score wins.

### Asking first

**New blanket**, **Start afresh**, **Play Granny** and **Rematch** ask before they replace a blanket, unless it has no move yet and isn't locked. **Finish** always asks. A yes counts only for the blanket that you were asked about. If you began another or took a turn after the question opened, the yes changes nothing, and the page says that the blanket has changed in another tab. Granny's reply alone doesn't spoil a yes, but any change to a save that can't be read does.

### Saving

A game or a match is saved in your browser as a list of turns, which are played again through the rules, so a forged save can't break them. Only turns are saved, so a reload puts a half-laid word back on the rack, and the newest yarn on the hook. A tab that has missed another's turns catches up, and drops the turn that it was about to take.

A blanket is **locked** if its save can't be read, has a move that the rules refuse, or is a match with any refused turn. In a solo game, a refused turn that isn't a move, such as a swap, locks nothing. A later release may have written such a save, so no tile can be laid on it, and neither you nor Granny takes a turn. A page from before matches can't read one, so it finds a match locked too.

A locked solo game is drawn and scored without its refused moves, and a locked match as it stood before its first refused turn. You can still drag it about and save a picture. The page says what's wrong and offers to start afresh, and the lock goes once its cause has gone from the save.

A browser that's killed can lose its last minute of saves, so the game is also kept in a **spare** copy that outlasts a crash. The spare comes back if the save that's left is an earlier one of the same blanket, or one that you gave up by starting afresh. It replaces no move that you didn't give up.

- The page knows the saves that you gave up by their digests, or short fingerprints. Those take about 20 bytes for each turn, and are never cleared.
- If the save that's left has a move of some other game, or can't be read and isn't the very text that was given up, it stays. The next turn or fresh start then replaces the spare.
- A locked save doesn't get the spare's later turns until a page accepts all its moves.
- Granny waits a second before she replies, which is time for the spare to come back. A reply that she owes as the page opens isn't put in the spare until the next turn, in case the spare is later still. If it is, and a new word list has also changed her choice, her new move stays and the spare isn't used.

### The view

Home takes you back to the start, and a word in your list takes you to that word. The cursor comes too, unless a word is half laid. A word in the list also scrolls the page, if it has to, until the whole disk is in sight.

A held arrow key takes the cursor through the same squares as slow presses do, since each press goes by where the view will come to rest. If you press an arrow while Granny is thinking, the view stays with the cursor and doesn't go to her word. From round 200 on, where steps are slow, a repeat that has waited half a second is dropped, so that the cursor stops when you let go.

On a sideways phone of 568 by 320 or larger, the whole disk, the rack, the line above it, **Stitch it** and a match's scores are in sight together. The whole list of letters to come is in sight on those screens, and on upright ones from 320 by 480. A smaller screen may scroll.

If the browser's graphics restart, the disk is painted again as soon as the canvas is back. The save, the view and a half-laid word stay as they were.

## What is proved, and what is only tested

A proof covers every input, and a test covers the inputs that it tries. These commands check both:

    stet prove          # proves the claims
    stet test           # runs the tests, of which the page's need Chromium
    stet test --scripts # also runs test/, which drives the built page in Chromium

**The surface.** It's proved that:

- A walk around any corner, however far out, visits five different squares and ends where it began.
- Retracing a step or circling a corner leads back to the same square's name, under which its letter is kept.
- A line leaves each square opposite the side that it came in by. No line is a closed ring, so checking a move always comes to an end.

That a corner's five squares are drawn meeting at one point is only tested. So is that each place in the disk has just one name, and each name one place, by comparing the names with trigonometry.

**Moves and yarns.** It's proved that:

- On any board, every run of two or more letters is in the word list, read from one end or the other.
- A move is accepted just when the four conditions above hold, and **Stitch it** judges it by the same rule.
- A move loses or gains no tile, and draws from the top of the bag.
- The game counts each corner that has five letters exactly once, and no other corner. A move earns exactly one yarn for each corner that it closes, and no other turn earns any.
- No turn takes away a letter, a yarn or a move, and a refused turn changes nothing. That covers any method that's added to a game later.
- Swapping, finishing and opening a bag change only the rack and the bag.

Which reason is given for a refusal is only tested. To the proofs a yarn is a number, so it's only tested that every two of the first 60 colors are at least 15 apart in CIE Lab, and that no two of the first 500 are the same.

**Matches.** It's proved that:

- You go first, and nobody has two turns running. The page checks each turn before saving it, and that check refuses a player who's out of turn.
- Every turn, of any kind that's added later too, is taken only while the match is on, leaves the other rack alone, and keeps each tile on a rack, in the bag or in a move.
- Both players' moves are judged by the same rule, come from their own racks, and draw from the top of the bag.
- Each loop's yarn goes to the player who closed it, and nobody works in the other's.
- On your turn or hers, a swap is allowed just when the bag has tiles, and a pass just when it hasn't.
- The match is over just when the bag and a rack are empty, or the last four turns had no move.

That the player who's next is always allowed to go, and that several tabs take each turn just once, are only tested. So are the final sums and who wins.

**Granny.** It's proved that:

- The move that she chooses depends only on the blanket, her level and her rack, and never on your tiles or the bag's.
- Given some moves, their points and a limit, she picks the highest within the limit, or the lowest if all are over it.
- The tiles left on the racks aren't listed or counted in a score until the end.

It's only tested that she finds every legal move, scores each as the rules do, and uses her own level's limit and her newest yarn. Her search is compared with a slow model on racks of up to four tiles. It's also only tested that she plays the move that she chose, that she swaps or passes only when she has none, and that nothing else on the page gives her tiles away.

**The letters to come.** The compiler checks that the list's own buttons never write to storage, and it's proved that:

- The counts run from A to Z, and they and the two totals are exact, whatever order the tiles are in.
- In a match, the tiles counted are the bag's and hers, or the bag's alone once it's empty or the match is over.
- Until the match ends, the counts are the same whichever of the unseen tiles she holds.

That a solo game counts its bag, that the page shows those counts and no more, and that the open list leaves the blanket and a half-laid word alone are only tested.

**Asking first.** It's proved that:

- The page begins a new blanket only after a check has found nothing to lose, or after a yes and a check that the yes still counts.
- The second check passes an unchanged save, or one with just Granny's reply added, and none in which anything but her turns has changed.

It's only tested that the first check is right, that it's the right question, and that the second check is given the saves from before and after the question. The message and **Finish** are only tested too.

**Saving.** The compiler checks that only a new blanket, a turn and recovery from a crash write to storage. It's proved that:

- A saved move that the rules accept is played again with the same letters, squares and yarn, whichever player made it.
- The page saves a turn only after a check has found no lock. It asks for the latest save before that check, and before it checks for something to lose.
- The spare is chosen if the save was given up, or is an earlier save of the same blanket and isn't locked. Unless the save was given up, the spare is never chosen over one that's locked, or that has a move which the spare lacks.

The JSON, the browser's storage and the replay of a whole list are only tested. So is that a turn only adds to the save, that the lock is right, that no tile is laid on a locked blanket, and that recovery adds nothing to one. Telling which saves were given up, and putting the spare back, are only tested. To check that a save still plays in the next release, one test fails if any word leaves the list, and another replays a long game from the first release.

**Everything else is only tested.** That includes scoring, the list of words that a move made, hints, the cursor, the camera, the handlers and all that the page shows. A held key is compared with a model of slow presses. A graphics restart is tested by crashing Chromium's graphics, and comparing the disk and its saved picture pixel for pixel.

The proofs also stop short in three ways:

- They say nothing of a call that panics. That playing a move doesn't panic is only tested.
- The claims have their own definitions of a run, a word, a join and a full corner, and the code is proved against those. But the two share the word list, the test of whose turn it is, and the surface itself, which is the squares' names and the steps from one to the next.
- To the proofs, a word is whatever is in the list. That the list's words are spelled rightly is only tested, on samples.

## Known limits

- Holding Escape shuts the list or the help, and then unpicks a half-laid word.
- SOLILOQUYS is accepted, and stays because a save may use it. SOLILOQUIES and some ordinary words are missing, and Granny may play an offensive word.
- With fewer than seven tiles in the bag, Swap gives some back, but says that they're at the bottom.
- A fresh start in another tab leaves this tab's view where it was.
- An unreadable save's list says that the bag is empty.
- A screen reader isn't told which way the arrow points.
- With full storage, play goes on, and a reload loses those moves.
- A blanket of ten bags or more can be slow.
- A picture that's saved during a graphics restart may be blank.
- Granny's report can replace the line about a stale yes within a second.

## The code

`stet release` writes the site to site/dist. The screen layouts are explained at the end of site/style.css, and the rest is in site/src, with each file's tests beside it.

| In site/src | What's there |
|-|-|
| rules/ | The rules and their claims. Start at square.stet and heading.stet for the surface, game.stet for a move, matches.stet for a match, and history.stet for a save |
| rules/saves/ | A game that an earlier release saved, which the tests replay. Don't edit it |
| words/ | The word list |
| disk/ | The geometry of the Poincaré disk, and the camera |
| picture/ | What to draw, and the crochet that it's drawn in |
| session.stet | The save, the game that it replays as, and its lock |
| turns.stet, opponent.stet | Beginning a blanket and taking your turns, and Granny's turns |
| spare.stet | When the spare is written, and recovery from a crash |
| questions.stet | Asking first |
| hand.stet, remarks.stet, viewpoint.stet | What isn't saved: the half-laid word and the cursor, the latest remark, and where you're looking |
| app.stet, keys.stet, *_view.stet | The views and their handlers. The claims in app.stet cover every handler and task |
| helpers.tests | The bags, saves and steps that the page's tests share |

### The word list

The list has about 51,000 words, written for this game as stems and their regular endings. It aims at the words of up to nine letters that an ordinary adult knows, with their regular forms, and crochet's own. It has few technical or rare words, few stems of ten letters or more, and not every British spelling. Names, abbreviations and slurs are meant to be left out.

It hasn't been checked against a dictionary. It accepted 197 of a fresh sample of 200 everyday eight-letter words, and the other three were then added, but the sample had the same author as the list.

To add words, start a new paragraph in the right files in site/src/words, and add a row to `released_words` in lexicon.tests. Never remove a word, since a saved game may use it.

### Stet's parts

The page uses Stet's look, icons, dialog, tooltips, shortcuts, extra/gestures and extra/sortable/dragging. It leaves out these parts:

- extra/zoomable pans a flat picture, and this surface is curved.
- extra/sortable's list reorders rows, but here a drag carries a tile from the rack to the canvas.
- extra/data_table has nothing to show, since the words are a row of buttons and not a table. The letters to come are a grid of tiles, since 26 rows wouldn't fit on a phone.
- A menu could hold Granny's levels, but its arrow keys and typeahead would compete with the blanket's, so they're in a dialog.
- Toasts would repeat the status line above the rack, where the player is already looking.

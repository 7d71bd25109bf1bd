# The Ever Ruffling Crossword

A word game on a crocheted blanket where five squares meet at every corner, so there's more room the farther out you go. The blanket has no edge. It's shown as a disk, whose squares shrink toward the rim and swell as you drag them to the middle.

It's a web page written in Stet. Stet's pages are experimental, and this one has only been tried in Chromium.

    stet run --watch    # serves the page, and prints its address (needs Node 22.15 or later)
    stet prove          # proves the claims
    stet test           # runs the tests, of which the page's need Chromium
    stet test --scripts # also runs test/, which drives the built page in Chromium
    stet release        # writes the site to site/dist

## How to play

- Tap a square, and tap it again to turn the arrow. Then type a word, tap tiles on your rack, or drag them onto the blanket. **Stitch it**, or Enter, plays the move.
- Fill all five squares at a corner to close a loop. A flower opens there, and you get 20 points and a new yarn to work in. A closed bud marks each corner that needs one more letter, and points to its square.
- A pearl triples a letter, a gold bead doubles a word, and using all seven tiles adds 30.
- **Swap** sends your rack to the bottom of the bag, and **Hint** lays out a move for you. Both are free in a solo game.
- A bag has 80 tiles. When they're gone you can keep going with another, or start afresh. The game is saved in your browser.
- **In the bag** opens a list of the letters that you might still draw, from A to Z, with their values and how many are left. It also totals the vowels and the consonants, of which Y is one. Once the bag is empty, it lists nothing. Looking is free, and leaves a half-laid word where it is. The whole list is in sight on any screen from 320 by 480 upright, or from 568 by 320 sideways, and a smaller one may scroll.

Home, or a word in your list, takes you back there. The cursor comes too, unless a word is half laid. A word also scrolls the page, if it has to, until the whole disk is in sight. The **?** button lists the keys and the two-letter words.

On a sideways phone of 568 by 320 or larger, the whole disk, the rack, the line above it, **Stitch it** and a match's scores are in sight together. A smaller screen may scroll.

## Playing Granny

**Play Granny** replaces the blanket with a match, and asks first as **New blanket** does. So does **Rematch**, at the same level. Every other new game is solo.

- You share one bag of 80. You get the top seven tiles and go first, and she gets the next seven. **Swap** costs the turn, and once the bag is empty **Pass** takes its place. There's no Hint, Finish or new bag.
- Of every legal move, she plays the best within her limit: 15 points for Gentle, 30 for Keen and none for Sharp. If all are over it she plays the lowest, and with no move she swaps or passes. Her letters are on dark diamonds.
- Whoever lays a corner's fifth letter gets its 20 points and its yarn. You both have Madder, and neither may work in a yarn that the other earned. She uses her newest.
- The match ends when a move empties a rack and the bag, or after four turns in a row without a move. Each of you then loses the value of your own tiles, even below zero.
- The list behind **In the bag** counts her tiles with the bag's, and says so, which makes its totals seven more than the bag's. Every bag has the same 80 tiles, so with a list of the bag alone you could take away that, your rack and the stitched tiles, and be left with her rack. If the match ends with tiles in the bag, it then lists those alone.
- A match is saved as a solo game is. If any of its saved turns is refused, it's locked, and she takes no turn either. A page from before matches can't read one, so it finds it locked too.

## The rules that it keeps

**Exactly five squares meet at each corner.** It's proved that a walk around any corner, however far out, visits five different squares and ends where it began. That those five are drawn meeting at one point is only tested.

**A square keeps its letter by whatever route it's reached.** Each square has an exact name, and its letter is kept under that name. It's proved that retracing a step or circling a corner leads back to the same name. That each place in the disk has just one name, and each name one place, is only tested, by comparing the names with trigonometry.

**Words pass through opposite sides of each square.** It's proved that a line leaves each square opposite the side that it came in by, and that an accepted move's tiles all lie in one unbroken run of such a line. It's also proved that no line is a closed ring, so checking a move always comes to an end.

**A move is accepted only if every run it touches is a word.** It's proved that on any board, every run of two or more letters is in the word list, read from one end or the other. It's also proved that a move is accepted if all of these hold, and refused otherwise:

- Its tiles come from the rack, and each has an empty square to itself.
- They lie in one unbroken run, and one of them is beside a letter that was there.
- Every run is then a word.
- Its yarn has been earned.

In a match, it also has to be that player's turn, and the rack and the yarn have to be their own. It's proved that **Stitch it** judges a move by the same rule, and that a move loses or gains no tile and draws from the top of the bag. Which reason is given for a refusal is only tested.

**Closing a loop of words around a corner earns a new yarn color.** It's proved that the game counts each corner that has five letters exactly once, and no other corner. It's proved that a move earns exactly one yarn for each corner that it closes, that no other turn earns any, and that a move is worked in a yarn that the player had before it. To the proofs a yarn is a number. That the first 60 yarns' colors are plainly different, and that no two of the first 500 are the same, are only tested.

**No turn takes away a letter, a yarn or a move.** That's proved of every method that changes a game, including any that's added later. It's also proved that a refused turn changes nothing, and that swapping, finishing and opening a bag change only the rack and the bag.

**A blanket isn't replaced without asking.** It's proved that the page deals a new game only after a yes to a question, or after a check has found nothing to lose. The compiler checks that only a new game, a turn and recovery from a crash write to storage. That it's the right question, that the check is right, and that a turn only adds to the save are only tested. A tab that has missed another's moves catches up, and drops the turn that it was about to take.

**A yes never unravels a blanket that you began, or a turn that you took, after the question opened.** It changes nothing then, and the page says that the blanket has changed in another tab. Granny's reply alone doesn't spoil a yes, and any change to a save that can't be read does. That goes for **New blanket**, **Start afresh**, **Play Granny** and **Rematch**, and for **Finish** too.

It's proved that after a yes, the page deals only once a check has passed. It's proved that this check passes an unchanged save, or one with just her reply added, and none in which anything but her turns has changed. That it's given the save from before the question and the one from after it is only tested. So are the message and **Finish**.

**A saved game comes back as it was left.** A save is a list of turns that's played again through the rules, so a forged one can't break them. It's proved that a saved move which the rules accept is played again with the same letters, squares and yarn. The JSON, the browser's storage and the replay of a whole list are only tested.

That a save still plays in the next release is only tested. One test fails if any word leaves the list, and another replays a long game from the first release.

**Nothing is added to a save that has a refused move, or that can't be read.** A later release may have written it, so the blanket is locked. It's drawn and scored without the refused moves, and can be dragged about and saved as a picture, but no tile can be laid and no turn taken. The page says what's wrong and offers to start afresh. The lock goes once the save has no refused move. In a solo game, a refused turn that isn't a move, such as a swap, locks nothing.

It's proved that the page saves a turn only after a check has found no lock. That the check is right, that no tile can be laid, and that recovery from a crash adds nothing to such a save are only tested.

**Recovery from a crash replaces no move that wasn't given up.** A browser that's killed can lose its last minute of saves, so the game is also kept in a spare copy that outlasts a crash. The page also keeps a digest, or short fingerprint, of each save that you give up by starting afresh.

It's proved that the spare is chosen if the save was given up, or is an earlier save of the same blanket and isn't locked. Unless the save was given up, it's proved that the spare is never chosen over one that's locked, or that has a move which the spare lacks. Telling which saves were given up, and putting the spare back, are only tested.

- The digests take about 20 bytes for each turn of an unravelled blanket, and are never cleared.
- If the save that's left has a move of some other game, or can't be read and isn't the very text that was given up, it stays. The next turn or fresh start then replaces the spare.
- A locked save doesn't get the spare's later turns until a page accepts all its moves.
- Granny waits a second before she replies, which is time for the spare to come back. A reply that she owes as the page opens isn't put in the spare until the next turn, in case that's later still. If it is, and a new word list has also changed her choice, her new move stays and the spare isn't used.

**In a match, turns strictly alternate, and no tile is lost, doubled or played from the other's rack.** It's proved that in any match you go first and nobody has two turns running. It's proved of every turn, including any kind that's added later, that it's taken only while the match is on, leaves the other rack alone, and keeps each tile on a rack, in the bag or in a move. It's also proved that:

- Both players' moves are judged by the same rule, and draw from the top of the bag.
- Each loop's yarn goes to the player who closed it, and nobody works in the other's.
- On your turn or hers, a swap is allowed just when the bag has tiles, and a pass just when it hasn't.
- The match is over just when the bag and a rack are empty, or the last four turns had no move.
- A saved move of either player that the rules accept is played again as it was saved.

It's proved that the page checks each turn before saving it, and that this check refuses a player who's out of turn. That the player who's next is always allowed to go, and that several tabs take each turn just once, are only tested. So are the final sums and who wins.

**Granny's tiles are hidden until the match ends, and she never goes by yours or the bag's.** It's proved that the move she chooses depends only on the blanket, her level and her rack. That she then plays that move, and swaps or passes only when she has none, is only tested. It's proved that the tiles left on the racks aren't listed or counted in a score until the end. That nothing else on the page gives hers away is only tested.

**The list of letters to come never gives away the order of the bag, and tells you no more of Granny's tiles than counting would.** Counting can tell you all of them, once the bag is empty or has only tiles that you swapped away. It's proved that:

- The counts run from A to Z, and they and the two totals are exact, whatever order the tiles are in.
- In a match, the tiles counted are the bag's and hers, or the bag's alone once it's empty or the match is over.
- Until the match ends, the counts are the same whichever of the unseen tiles she holds.

That a solo game counts its bag, and that the page shows those counts and no more, are only tested.

**Looking at that list takes no turn and saves nothing.** The compiler checks that the list's own buttons never write to storage. That keys don't reach the blanket while it's open, and that a half-laid word stays, are only tested. Granny still takes her turn meanwhile, and a turn in another tab still puts a half-laid word back on the rack.

**Granny plays the best move within her limit.** Only the last step is proved: given some moves, their points and a limit, she picks the highest within the limit, or the lowest if all are over it. That she finds every legal move, scores each as the rules do, and uses her own level's limit and her newest yarn is only tested. Her search is compared with a slow model on racks of up to four tiles.

**A held arrow key takes the cursor through the same squares as slow presses do.** Each press goes by the view as it will be once it has caught up. If you press an arrow while Granny is thinking, the view stays with the cursor and doesn't go to her word. From round 200 on, where steps are slow, a repeat that has waited half a second is dropped, so that the cursor stops when you let go. That's all only tested, and the squares are compared with a model of slow presses.

**A restart of the browser's graphics changes nothing.** The disk is painted again as soon as the browser gives the canvas back, and the save, the view and a half-laid word stay as they were. That's only tested, by crashing Chromium's graphics and comparing the disk and its saved picture pixel for pixel.

### Where the proofs stop

- They say nothing of a call that panics. That playing a move doesn't panic is only tested.
- The claims have their own definitions of a run, a word, a join and a full corner, and the code is proved against those. The two share the word list, the test of whose turn it is, and the surface itself: the squares' names, and the steps from one to the next.
- To the proofs, a word is whatever is in the list. That the list's words are spelled rightly is only tested, on samples.
- Scoring, the list of words that a move made, hints, the cursor, the camera, the handlers and all that the page shows are only tested.

## Where the brief was silent

- **A run may be read from either end.** A walk around a corner comes back a quarter turned, so there can be no across and down. A chain of stitches shows which way each word reads.
- **A loop is the five squares of one corner.** A wider ring around an empty square earns nothing until its corners are filled.
- **Each game starts with YARN, ROW and LOOP,** one square short of a loop, so that the first move can show what a loop is.
- **The word list has about 51,000 words,** written for this game as stems and their regular endings. It aims at the words of up to nine letters that an ordinary adult knows, with their regular forms, and crochet's own. It accepted 197 of a fresh sample of 200 everyday eight-letter words, or 98.5%, and the other three were then added. The sample had the same author as the list, so a player may find more gaps. The list hasn't been checked against a dictionary. It has few technical or rare words, few stems of ten letters or more, and not every British spelling. Names, abbreviations and slurs are meant to be left out.
- **To add words,** start a new paragraph in the right files in site/src/words, and add a row to `released_words` in lexicon.tests. Never remove one, since a saved game may use it.
- **Only turns are saved.** A reload puts a half-laid word back on the rack, and the newest yarn on the hook.
- **Of equal moves, Granny plays the one that joins the blanket nearest its center.**
- **While it's her turn, you can't lay tiles.** You can still look around, and shuffle your rack.
- **A match with no move yet is replaced without asking,** as a solo game is, unless it's locked. A locked match is shown as it stood before its first refused turn.
- **The first 60 yarns have names,** and every two are at least 15 apart in CIE Lab. Numbered dye lots begin at 61, and some of those look much like earlier colors.

## The code

| In site/src | What's there |
|-|-|
| rules/ | The surface (start at square.stet and heading.stet), the board, the game, a match, Granny's choice, the letters to come, the save, its recovery and when a yes still counts, with their claims |
| rules/saves/ | A game that an earlier release saved, which the tests replay. Don't edit it |
| words/ | The word list |
| disk/ | The geometry of the Poincaré disk, and the camera |
| picture/ | What to draw, and the crochet that it's drawn in |
| session.stet, viewpoint.stet | The page's state |
| app.stet, keys.stet, *_view.stet | The views and their handlers |

The page uses Stet's look, icons, dialog, tooltips, shortcuts, extra/gestures and extra/sortable/dragging. It leaves out these parts:

- extra/zoomable pans a flat picture, and this surface is curved.
- extra/sortable's list reorders rows, but here a drag carries a tile from the rack to the canvas.
- extra/data_table has nothing to show, since the words are a row of buttons and not a table. The letters to come are a grid of tiles, since 26 rows wouldn't fit on a phone.
- A menu could hold Granny's levels, but its arrow keys and typeahead would compete with the blanket's, so they're in a dialog.
- Toasts would repeat the status line above the rack, where the player is already looking.

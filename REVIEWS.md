# Reviews

## 2027-01-08, of c1d2dbb

I found two bugs, both small. I found no wrong score, lost save or panic.

### Bugs

**1. The list of letters to come doesn't fit on a small phone, or on one that's held sideways.**

- Input: Chromium emulating a phone with a touch screen, so that `(pointer: coarse)` matches. Open a solo game with the bag HTEMABC EEQUSSEYA, or a match with HTEMABC DUGHTER FINOPLSAW, and tap **In the bag**.
- Right answer: all 26 letters in sight. The ticket says "The whole list fits on a phone without scrolling".
- What it did: the list scrolls, and these letters are cut off or out of sight.

| Screen | Solo | Match |
|-|-|-|
| 320 by 480 | V to Z | S to Z |
| 320 by 568 | fits | Y and Z |
| 640 by 320 | fits | V to Z |
| 740 by 300 | V to Z | V to Z |
| 360 by 640, the ticket's own case | fits | fits |

The test "on a phone, all the letters, both totals and Close are in sight together" passes, though it tries 320 by 480 and 640 by 320. I had no real phone, and a phone's fonts may move these limits.

**2. SOLILOQUYS is accepted, and SOLILOQUIES isn't in the list.**

- Input: with the bag SLOILOQ UYSEEEEEEE, play SOL, ending on square [0, 0], and lengthen it to SOLILOQUY. Then add S.
- Right answer: it's refused. The plural is SOLILOQUIES, and SPEC.md accepts a move only if every run is a word.
- What it did: the verdict is "SOLILOQUYS 22", and a save with that move scores it.

Few players will meet this. README.md also says that no word may leave the list, so the two rules meet here.

### For the owner to decide

- **In a match, the list counts Granny's tiles with the bag's,** as the top of README.md says. So it can show a U when the bag has none.
- **Late in a match, the list still makes her rack easy to work out.** With HTEMABC DUGHTER F, swap. The bag is then your own C, and the list is C, D, E, G, H, R, T and U. Counting all 80 tiles would tell you the same, but the list does the counting.
- **A few ordinary words are missing,** as README.md warns: YESES, MAYBES, BUTS, IDES and RATER. The list has RAPIST, CRIPPLE and POOF, and nothing keeps Granny from playing them.
- **Holding Escape a little too long** shuts the list, and then unpicks the half-laid word.
- **A save that can't be read** has a list that says "The bag is empty", though what's in its bag isn't known.
- **When the browser's storage is full,** play goes on under a notice that it couldn't be saved, and a reload loses those moves.
- **A very long blanket is slow.** With words that kept heading outward, Stitch it took 0.5 s after 10 bags and 3.5 s after 20, on a busy desktop machine. That save was about 700 KB.

### What I tried

All of it was on the built site, in Chromium.

- Six whole matches, two at each level, against a move finder and scorer that I wrote apart from the game's. Each of her 77 turns was the best within her limit, and came within 1.3 s. The open list, the loops, the final sums and the winner all agreed. So did the scores of a solo game of 20 bags, which went 291 rounds out.
- Killing the browser after moves, after a fresh start and in a match. A fresh start while another tab was frozen, or in the back-and-forward cache. A save that was cut short, and full storage.
- Double clicks and double taps on the buttons that end or replace a game, at eight screen sizes.
- With the list open: taps outside it, and typing after Tab has left it. Tapping a word brought the whole disk into sight at eight sizes.
- About 900 random keys, clicks and drags across two tabs.
- The word list's irregular plurals and doubled letters, and some 400 everyday words.
- Slips planted in a scratch copy. A Close button that saves was refused by the compiler. Three others passed the proofs of matches.stet, history.stet and granny.stet: refusing every turn after the 50th, Granny giving up her turn when you hold a Z, and raising her limit by 9.

## 2027-01-08, a second review, of b571bec

I looked where the review above didn't, and found two more bugs. Neither costs a point or a stitched move, and I saw no panic.

### Bugs

**1. When the browser's graphics restart, the disk goes blank, and then comes back without its crochet.**

- Input: Chromium with an accelerated canvas (`--use-angle=swiftshader --enable-unsafe-swiftshader --ignore-gpu-blocklist --enable-gpu-rasterization`). Open a save with the bag HTEMABC EEQUSSEYA and H stitched. Send DevTools' `Browser.crashGpuProcess`, and wait for the canvas's `contextrestored`. Click **Save a picture**, and then press Space.
- Right answer: the blanket is drawn as before, and the picture shows it. The browser has given the canvas back, and the game hasn't changed.
- What it did:
  - The disk was still blank ten seconds later, with no message. The picture that it saved was wholly transparent.
  - Space brought back flat squares and their letters, but no stitches, edging, flower, bud or chains. README.md says that a bud marks each corner that needs one more letter, and that a chain shows which way each word reads.
  - After another move, the old flower and all the chains were still missing, though the new flower and bud were drawn. A reload brought it all back.

I forced the restart. A player would meet it when a graphics driver resets, or a phone takes back its graphics memory, and I had no real device to see how often that is.

**2. Holding an arrow key turns the cursor back, and can unpick a half-laid word.**

- Input: with the bag HTEMABC EEQUSSEYA, and reduced motion off, hold Right for two or three seconds. I sent 30 repeats a second, after half a second's delay.
- Right answer: the cursor keeps going outward, as it does at 12 repeats a second, or with reduced motion on. How to play gives the key as "Go right".
- What it did: the cursor went out about ten squares, turned back, and then ran to and fro through the opening words. Its rounds, as the canvas's label gives them, were 1 2 3 4 5 6 7 8 9 10 9 8 7 6 5 4 3 2 1 2 3 4 5 6 5 4 3 2 1 0, and so on. Held for five minutes, it was still within seven rounds of the center.
- With H laid first, the cursor came back over it and put it on the rack.

It turned back in every run at 17 to 30 repeats a second. Held Left turned back too, but later. Held Up and Down left their lines after about a dozen squares.

### For the owner to decide

- **`stet release` failed both times that I ran it,** with no download in sight at app.tests:138 and then at tools_view.tests:53. Both tests give a picture one second. Each passes alone, and the gate passed. The built page saved 20 pictures of 20, half of them on a loaded machine, so I take it for the tests' timing. It could fail a landing too.
- **A yes to "Start a new blanket?" can unravel one that was begun after the question.** Leave the question open in one tab. In another, start a new blanket and play four moves. Back in the first, **Unravel it** destroys that game. The page behind the question does show it by then.
- **With fewer than seven tiles in the bag, Swap gives most of them back,** but says "Your old tiles are at the bottom of the bag." With HTEMABC Q, the new rack is QHTEMAB.
- **A fresh start in another tab leaves this tab's view where it was.** Twelve rounds out, it says "These words are one square short of a loop", with no word in sight until Home.
- **On a small sideways phone, the rack is below the screen.** At 640 by 360 or 568 by 320, it and the whole disk can't be in sight together. At 568 by 320, the end of Granny's report is cut off too. 667 by 375 and 844 by 390 are fine.
- **A screen reader isn't told which way the arrow points.** The canvas's label gives only the letter under the cursor, and its round.

### What I tried

All but the last two were on the built site, in Chromium.

- Eight real kills of the browser, each of which took turns from the save, and then three tabs opened at once. They covered a first visit, a fresh start, a match and a second kill. Every tab came back with the very same save.
- Storage blocked altogether. A solo game and a match both played on.
- A whole match against Sharp with the processor slowed four times, and again six times. Every reply came within 1.5 s. The same match beside two tabs slowed 8 and 20 times took each turn once.
- The keyboard's focus after the dialogs, and after buttons that disable themselves. Escape in the middle of a drag, capitals, modifiers and other alphabets.
- A pinch, two tiles held at once, taps that slip, long presses, and a flick that takes no time.
- Dragging more than 1,300 rounds out, laying tiles there, and coming home. It slowed down, but nothing broke.
- A solo game and a match at 12 screen sizes.
- Sixty games played by hints, in a test that I didn't commit, with 60 random edits of each hint's tiles. Each hint scored what was found for it, and no edit doubled a tile or covered a letter.
- The word list, for stray characters, for slurs, and against the English in this machine's manuals. I found nothing new but a few gaps, such as FINDABLE and GOTCHA.

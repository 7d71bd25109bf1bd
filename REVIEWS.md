# Reviews

## 2027-01-08, of c1d2dbb

I found two bugs, both small. I found no wrong score, lost save or panic.

### Bugs

**1. The list of letters to come doesn't fit on a small phone, or on one that's held sideways.**

- Input: Chromium emulating a phone with a touch screen, so that `(pointer: coarse)` matches. Open a solo game with the bag HTEMABC EEQUSSEYA, or a match with HTEMABC DUGHTER FINOPLSAW, and tap **In the bag**.
- Right answer: all 26 letters in sight. The ticket says "The whole list fits on a phone without scrolling".
- What it did: the list scrolls, and these letters are cut off or out of sight.

| Screen | Solo | Match |
|-|-|-|
| 320 by 480 | V to Z | S to Z |
| 320 by 568 | fits | Y and Z |
| 640 by 320 | fits | V to Z |
| 740 by 300 | V to Z | V to Z |
| 360 by 640, the ticket's own case | fits | fits |

The test "on a phone, all the letters, both totals and Close are in sight together" passes, though it tries 320 by 480 and 640 by 320. I had no real phone, and a phone's fonts may move these limits.

**2. SOLILOQUYS is accepted, and SOLILOQUIES isn't in the list.**

- Input: with the bag SLOILOQ UYSEEEEEEE, play SOL, ending on square [0, 0], and lengthen it to SOLILOQUY. Then add S.
- Right answer: it's refused. The plural is SOLILOQUIES, and SPEC.md accepts a move only if every run is a word.
- What it did: the verdict is "SOLILOQUYS 22", and a save with that move scores it.

Few players will meet this. README.md also says that no word may leave the list, so the two rules meet here.

### For the owner to decide

- **In a match, the list counts Granny's tiles with the bag's,** as the top of README.md says. So it can show a U when the bag has none.
- **Late in a match, the list still makes her rack easy to work out.** With HTEMABC DUGHTER F, swap. The bag is then your own C, and the list is C, D, E, G, H, R, T and U. Counting all 80 tiles would tell you the same, but the list does the counting.
- **A few ordinary words are missing,** as README.md warns: YESES, MAYBES, BUTS, IDES and RATER. The list has RAPIST, CRIPPLE and POOF, and nothing keeps Granny from playing them.
- **Holding Escape a little too long** shuts the list, and then unpicks the half-laid word.
- **A save that can't be read** has a list that says "The bag is empty", though what's in its bag isn't known.
- **When the browser's storage is full,** play goes on under a notice that it couldn't be saved, and a reload loses those moves.
- **A very long blanket is slow.** With words that kept heading outward, Stitch it took 0.5 s after 10 bags and 3.5 s after 20, on a busy desktop machine. That save was about 700 KB.

### What I tried

All of it was on the built site, in Chromium.

- Six whole matches, two at each level, against a move finder and scorer that I wrote apart from the game's. Each of her 77 turns was the best within her limit, and came within 1.3 s. The open list, the loops, the final sums and the winner all agreed. So did the scores of a solo game of 20 bags, which went 291 rounds out.
- Killing the browser after moves, after a fresh start and in a match. A fresh start while another tab was frozen, or in the back-and-forward cache. A save that was cut short, and full storage.
- Double clicks and double taps on the buttons that end or replace a game, at eight screen sizes.
- With the list open: taps outside it, and typing after Tab has left it. Tapping a word brought the whole disk into sight at eight sizes.
- About 900 random keys, clicks and drags across two tabs.
- The word list's irregular plurals and doubled letters, and some 400 everyday words.
- Slips planted in a scratch copy. A Close button that saves was refused by the compiler. Three others passed the proofs of matches.stet, history.stet and granny.stet: refusing every turn after the 50th, Granny giving up her turn when you hold a Z, and raising her limit by 9.

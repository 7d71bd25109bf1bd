// Runs: unbroken, straight lines of letters.
import ../words/lexicon
import ./heading { Heading, lines_never_circle_back, progress, steps_can_be_retraced }
import ./square { Square, depth }

pub type Letters = Map<Square, u8>

// Each square of a run is straight ahead of the one before and has a letter, and the squares just
// beyond its two ends are empty.
pub spec fn is_run(letters: Letters, run: [Heading]) -> Bool {
  run.size > 0
    and is_straight(run)
    and (every i in 0..run.size { letters.has(run[i].square) })
    and not letters.has(run[0].behind().square)
    and not letters.has(run[run.size - 1].ahead().square)
}

pub spec fn is_straight(run: [Heading]) -> Bool {
  every i in 1..run.size { run[i] == run[i - 1].ahead() }
}

// The whole run that this heading is part of, in the same direction.
pub fn run_through(letters: Letters, heading: Heading) -> List<Heading> {
  require letters.has(heading.square)
  claim terminates
  claim is_run(letters, result) and result.has(heading)
  claim every other: List<Heading> {
    if is_run(letters, other) and other.has(heading) { other == result }
  } by {
    only_one_run(letters, other, result, heading)
  }

  var run: List<Heading> = [heading]
  while letters.has(run[0].behind().square) {
    decreases reach(letters) + progress(run[0])
    invariant run.size > 0 and is_straight(run) and run.has(heading)
    invariant every i in 0..run.size { letters.has(run[i].square) }

    proof steps_can_be_retraced(run[0])
    proof lines_never_circle_back(run[0].behind())
    run.insert(0, run[0].behind())
  }

  while letters.has(run[run.size - 1].ahead().square) {
    decreases reach(letters) - progress(run[run.size - 1])

    proof lines_never_circle_back(run[run.size - 1])
    run.push(run[run.size - 1].ahead())
  }

  run
}

// No letter is farther along a line than this, in either direction.
spec fn reach(letters: Letters) -> Int {
  opaque

  claim every square, _ in letters { depth(square) + 2 <= result }

  letters.keys().sum(square => depth(square)) + 2
}

pub fn spelling(letters: Letters, run: [Heading]) -> List<u8> {
  run.map(heading => letters.get(heading.square) else '?')
}

// The board has no across or down, since a walk around a corner comes back a quarter turned. So a
// run may be read from either end.
pub fn is_word(spelled: [u8]) -> Bool {
  claim result == is_one_of(lexicon.words, spelled)

  is_listed(spelled) or is_listed(spelled.reversed())
}

fn is_listed(spelled: [u8]) -> Bool { spelled.utf8() is some(text) and lexicon.has(text) }

pub spec fn is_one_of(words: [Text], spelled: [u8]) -> Bool {
  opaque
  any word in words { word.bytes == spelled or word.bytes == spelled.reversed() }
}

// What the claims mean by a run that's a word. It uses neither `spelling` nor `is_word`, so that a
// slip in one of those can't change the rule too.
pub spec fn holds_one_of(words: [Text], letters: Letters, run: [Heading]) -> Bool {
  opaque
  any word in words { holds(letters, run, word.bytes) }
}

spec fn holds(letters: Letters, run: [Heading], word: [u8]) -> Bool {
  if word.size != run.size { return false }
  (every i in 0..run.size { letters.get(run[i].square) == word[i] })
    or every i in 0..run.size { letters.get(run[i].square) == word[run.size - 1 - i] }
}

pub proof fn runs_are_read_truly(words: [Text], letters: Letters, run: [Heading]) {
  require is_run(letters, run)
  claim is_one_of(words, spelling(letters, run)) == holds_one_of(words, letters, run)

  spelled = spelling(letters, run)
  prove every word: List<u8> {
    holds(letters, run, word) == (word == spelled or word == spelled.reversed())
  }
}

pub proof fn only_its_squares_matter(words: [Text], a: Letters, b: Letters, run: [Heading]) {
  require every heading in run { a.get(heading.square) == b.get(heading.square) }
  claim holds_one_of(words, a, run) == holds_one_of(words, b, run)
}

// Two runs that pass through a square in the same direction are the same run.
pub proof fn only_one_run(letters: Letters, a: [Heading], b: [Heading], shared: Heading) {
  require is_run(letters, a) and is_run(letters, b) and a.has(shared) and b.has(shared)
  claim a == b

  i = a.find(shared) else return
  j = b.find(shared) else return
  start_together(letters, a, b, i, j)
  prove every k in 0..min(a.size, b.size) { a[k] == b[k] }
}

proof fn start_together(letters: Letters, a: [Heading], b: [Heading], i: Int, j: Int) {
  require is_run(letters, a) and is_run(letters, b)
  require 0 <= i < a.size and 0 <= j < b.size and a[i] == b[j]
  claim a[0] == b[0]

  if i > 0 { steps_can_be_retraced(a[i - 1]) }
  if j > 0 { steps_can_be_retraced(b[j - 1]) }
  if i > 0 and j > 0 { start_together(letters, a, b, i - 1, j - 1) }
}

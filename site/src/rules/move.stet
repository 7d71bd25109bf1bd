// A move: tiles in one unbroken line that joins the crossword, and the words that they make.
import ../words/lexicon
import ./board { Tile }
import ./heading { Heading, headings_from }
import ./run { Letters, is_run, run_through }
import ./scoring

pub type Misplaced = no_tiles | not_in_line | not_joined

// The tiles are in reading order.
pub data Word { tiles: List<Tile>, points: Int }

pub fn Word.text(self) -> Text { @tiles.map(tile => tile.letter).utf8_lossy() }

pub fn covers(run: [Heading], tiles: [Tile]) -> Bool {
  tiles.all(tile => run.any(heading => heading.square == tile.square))
}

pub fn touches(letters: Letters, tiles: [Tile]) -> Bool {
  tiles.any(tile => headings_from(tile.square).any(out => letters.has(out.ahead().square)))
}

// Takes the letters as they'd be after the move, and fails unless one run has all of its tiles.
pub fn check_line(after: Letters, tiles: [Tile]) {
  claim if succeeds {
    any run: List<Heading> { is_run(after, run) and covers(run, tiles) }
  }

  first = tiles.first() else fail Misplaced.no_tiles
  for heading in headings_from(first.square) {
    if covers(run_through(after, heading), tiles) { return }
  }

  fail Misplaced.not_in_line
}

// Each word that the tiles are part of, once, with the longest first.
pub fn words_made(after: Letters, tiles: [Tile]) -> List<Word> {
  var words = List<Word>()
  for at, tile in tiles {
    // The other two sides are on the same two lines.
    for side in 0..2 {
      run = run_through(after, Heading { square: tile.square, side })
      if run.size == 1 or tiles[..at].any(earlier => covers(run, [earlier])) { continue }
      ordered = in_reading_order(after, run, tiles)
      words.push(Word { tiles: ordered, points: scoring.word_points(ordered, tiles) })
    }
  }

  words.sorted_by(word => -word.tiles.size)
}

// A run that's a word both ways, such as LOOP, is read in the order that its tiles were laid.
fn in_reading_order(letters: Letters, run: [Heading], laid: [Tile]) -> List<Tile> {
  var word = run.map(heading => Tile { square: heading.square, letter: letters[heading.square] })
  places = laid.filter_map(tile => word.find(tile))
  if places[0] > places[places.size - 1] { word.reverse() }
  if not lexicon.has(word.map(tile => tile.letter).utf8_lossy()) { word.reverse() }
  word
}

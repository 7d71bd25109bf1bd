// A move: the tiles that were laid, the words that they made, and what those were worth.
import ../words/lexicon
import ./board { Tile, covers }
import ./heading { Heading }
import ./run { Letters, run_through }
import ./scoring
import ./square { Square }

pub const rack_size = 7

pub data Move { tiles: List<Tile>, yarn: Int, words: List<Word>, loops_closed: Int }

pub fn Move.main_word(self) -> read Word { @words[0] }

pub fn Move.middle_square(self) -> Square {
  tiles = @main_word().tiles
  tiles[(tiles.size - 1) / 2].square
}

pub fn Move.points(self) -> Int {
  rack_bonus = if @tiles.size == rack_size { scoring.whole_rack_bonus } else { 0 }
  @words.sum(word => word.points) + @loops_closed * scoring.loop_bonus + rack_bonus
}

// The tiles are in reading order.
pub data Word { tiles: List<Tile>, points: Int }

pub fn Word.text(self) -> Text { @tiles.map(tile => tile.letter).utf8_lossy() }

// Each word that the tiles are part of, once. The first is the one that has them all.
pub fn words_made(after: Letters, tiles: [Tile]) -> List<Word> {
  var words = List<Word>()
  for at, tile in tiles {
    // The other two sides are on the same two lines.
    for side in 0..2 {
      run = run_through(after, Heading { square: tile.square, side })
      if run.size == 1 or tiles[..at].any(earlier => covers(run, [earlier])) { continue }
      ordered = in_reading_order(after, run, tiles)
      words.push(Word { tiles: ordered, points: scoring.word_points(ordered, tiles) })
    }
  }

  words.sorted_by(word => (-tiles.count(tile => word.tiles.has(tile)), -word.tiles.size))
}

// A run that's a word both ways, such as LOOP, is read in the order that its tiles were laid.
fn in_reading_order(letters: Letters, run: [Heading], laid: [Tile]) -> List<Tile> {
  var word = run.map(heading => Tile { square: heading.square, letter: letters[heading.square] })
  places = laid.filter_map(tile => word.find(tile))
  if places[0] > places[places.size - 1] { word.reverse() }
  if not lexicon.has(word.map(tile => tile.letter).utf8_lossy()) { word.reverse() }
  word
}

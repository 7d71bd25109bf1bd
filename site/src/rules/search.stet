// Finds the words that a rack could make on the blanket.
import ../words/lexicon { Prefix }
import ./board { Tile }
import ./heading { Heading, headings_from }
import ./loops { nearly_closed }
import ./run { Letters, is_word }
import ./square { Square }

// The empty squares that are beside a letter.
pub fn openings(letters: Letters, look_first: [Square]) -> List<Square> {
  lettered = look_first.filter(square => letters.has(square)) + letters.keys()
  beside = nearly_closed(letters) + lettered.flat_map(headings_from).map(out => out.ahead())
  Map.of(beside, it => (it.square, true)).keys().filter(square => not letters.has(square))
}

// A square of a line. It has a letter, or else some of the rack's letters would fit there, given
// the letters that cross the line at it.
pub data Cell { at: Heading, letter: u8?, crossing: List<u8>, fits: List<u8> }

// `opening` is the cell that a word has to cover.
pub data Line { cells: List<Cell>, opening: Int }

// Two lines that have the same pattern take the same words, in the same places.
pub fn Line.pattern(self) -> Text {
  cells = @cells.map(cell => if cell.letter is some(letter) {
    "{Char(letter)}"
  } else {
    "[{cell.fits.utf8_lossy()}]"
  })

  "{@opening}{cells.join("")}"
}

// A word, and the cell where it starts.
pub data Placing { word: Text, start: Int }

pub fn Line.tiles(self, placing: Placing) -> List<Tile> {
  var tiles = List<Tile>()
  for at, letter in placing.word.bytes {
    cell = @cells[placing.start + at]
    if cell.letter is none { tiles.push(Tile { square: cell.at.square, letter }) }
  }

  tiles
}

// The start of a word, and what it leaves on the rack.
data Stem { prefix: Prefix, rest: List<u8> }

// Most words start out in the open, where every line is alike. So the stems that the rack can make
// by itself are worked out just once, and kept by their size.
pub type Search { letters: Letters, rack: List<u8>, kinds: List<u8>, stems: List<List<Stem>> }

pub fn Search.new(letters: Letters, rack: [u8]) -> Search {
  kinds = Map.of(rack, letter => (letter, true)).keys()
  var stems: List<List<Stem>> = [[Stem { prefix: Prefix(), rest: rack }]]
  for size in 0..rack.size {
    stems.push(stems[size].flat_map(stem => kinds.filter_map(letter => stem.then(letter))))
  }

  Search { letters, rack, kinds, stems }
}

fn Stem.then(self, letter: u8) -> Stem? {
  slot = try @rest.find(letter)
  Stem { prefix: try @prefix.then(letter), rest: @rest[..slot] + @rest[slot + 1..] }
}

// The tiles for each word that reads along this heading, and covers its square.
pub fn Search.proposals(self, heading: Heading) -> List<List<Tile>> {
  line = @line_through(heading)
  @placings(line).map(placing => line.tiles(placing))
}

pub fn Search.line_through(self, heading: Heading) -> Line {
  behind = @reach(heading.turned(2))[1..].reversed().map(step => step.turned(2))
  Line { cells: (behind + @reach(heading)).map(step => @cell_at(step)), opening: behind.size }
}

// A line goes on to the first empty square that the rack couldn't reach.
fn Search.reach(self, start: Heading) -> List<Heading> {
  var heading = start, steps = List<Heading>(), empty = 0
  while empty <= @rack.size {
    if not @letters.has(heading.square) { empty += 1 }
    steps.push(heading)
    heading = heading.ahead()
  }

  steps
}

fn Search.cell_at(self, at: Heading) -> Cell {
  left = letters_ahead(@letters, at.turned(1)).reversed()
  right = letters_ahead(@letters, at.turned(3))
  crossing = left + right
  fits = @kinds.filter(letter => crossing.is_empty() or is_word(concat([left, [letter], right])))
  Cell { at, letter: @letters.get(at.square), crossing, fits }
}

pub fn letters_ahead(letters: Letters, from: Heading) -> List<u8> {
  var heading = from.ahead(), found = List<u8>()
  while letters.get(heading.square) is some(letter) {
    found.push(letter)
    heading = heading.ahead()
  }

  found
}

pub fn Search.placings(self, line: Line) -> List<Placing> {
  var found = List<Placing>()
  for start in 1..=line.opening {
    if line.cells[start - 1].letter is not none { continue }
    var clear = 0
    while start + clear < line.opening and line.cells[start + clear].is_clear() { clear += 1 }
    for stem in @stems[clear] { line.extend(stem, start, edit found) }
  }

  found
}

fn Cell.is_clear(self) -> Bool { @letter is none and @crossing.is_empty() }

// Tries each way of going on from a stem that starts at this cell.
fn Line.extend(self, stem: Stem, start: Int, edit found: List<Placing>) {
  at = start + stem.prefix.size
  cell = @cells.get(at) else return
  if cell.letter is some(letter) {
    prefix = stem.prefix.then(letter) else return
    return @extend(Stem { prefix, rest: copy stem.rest }, start, edit found)
  }

  if at > @opening and stem.prefix.word() is some(word) { found.push(Placing { word, start }) }
  for letter in cell.fits { @extend(stem.then(letter) else continue, start, edit found) }
}

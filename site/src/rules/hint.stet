// Finds a move for a player who's stuck. The search only proposes, and the rules decide.
import ../words/lexicon
import ./board { Tile }
import ./game { Game }
import ./heading { Heading, headings_from }
import ./loops { nearly_closed }
import ./move { Move }
import ./run { Letters, is_word }
import ./scoring
import ./square { Square }
import ./verdict { judge }

// The search stops once it has a move on this many lines, which keeps it quick on a large board.
const enough_lines = 24

// A square of a line. It has a letter, or else some of the rack's letters would fit there.
data Cell { square: Square, letter: u8?, fits: List<u8> }

// Tries the corners that are about to close, then the letters in the order given, and then the
// rest.
pub fn suggest(game: Game, look_first: [Square]) -> Move? {
  var found = List<Move>()
  for heading in openings(game.board.letters, look_first).flat_map(headings_from) {
    best = proposals(game, heading).max_by(tiles => scoring.word_points(tiles, tiles)) else continue
    if judge(game, best) is :playable(played) { found.push(played) }
    if found.size == enough_lines { break }
  }

  found.max_by(played => (played.loops_closed, played.points()))
}

// The empty squares that are beside a letter.
fn openings(letters: Letters, look_first: [Square]) -> List<Square> {
  lettered = look_first.filter(square => letters.has(square)) + letters.keys()
  beside = nearly_closed(letters) + lettered.flat_map(headings_from).map(out => out.ahead())
  Map.of(beside, it => (it.square, true)).keys().filter(square => not letters.has(square))
}

// The tiles for each word that reads along this heading, and covers its square.
fn proposals(game: Game, heading: Heading) -> List<List<Tile>> {
  before = cells_from(game, heading.turned(2))[1..].reversed()
  var search = Search {
    cells: before + cells_from(game, heading),
    opening: before.size,
    rack: game.rack,
  }

  for start in 1..=before.size {
    if search.cells[start - 1].letter is none { search.extend("", start) }
  }

  search.found
}

// The line goes on to the first empty square that the rack couldn't reach.
fn cells_from(game: Game, start: Heading) -> List<Cell> {
  var heading = start, cells = List<Cell>()
  while cells.count(cell => cell.letter is none) <= game.rack.size {
    left = letters_ahead(game.board.letters, heading.turned(1)).reversed()
    right = letters_ahead(game.board.letters, heading.turned(3))
    is_alone = left.is_empty() and right.is_empty()
    fits = game.rack.filter(letter => is_alone or is_word(concat([left, [letter], right])))
    cells.push(Cell {
      square: heading.square,
      letter: game.board.letters.get(heading.square),
      fits,
    })

    heading = heading.ahead()
  }

  cells
}

fn letters_ahead(letters: Letters, from: Heading) -> List<u8> {
  var heading = from.ahead(), found = List<u8>()
  while letters.get(heading.square) is some(letter) {
    found.push(letter)
    heading = heading.ahead()
  }

  found
}

type Search {
  cells: List<Cell>,
  // The cell that a word has to cover.
  opening: Int,
  rack: List<u8>,
  laid: List<Tile> = [],
  found: List<List<Tile>> = [],
}

// Tries each way of going on from the cell `at`, given the letters that come before it.
fn Search.extend(edit self, so_far: Str, at: Int) {
  if at == @cells.size or not lexicon.has_prefix(so_far) { return }
  cell = copy @cells[at]
  if cell.letter is some(letter) { return @extend("{so_far}{Char(letter)}", at + 1) }
  if at > @opening and lexicon.has(so_far) { @found.push(@laid) }

  for letter in cell.fits {
    slot = @rack.find(letter) else continue
    @laid.push(Tile { square: cell.square, letter: @rack.remove(slot) })
    @extend("{so_far}{Char(letter)}", at + 1)
    _ = @laid.pop()
    @rack.push(letter)
  }
}

// A draft is a move that's still being laid out: some tiles from the rack, and a cursor.
import ./board { Tile }
import ./game { Game }
import ./heading { Heading, Side, headings_from }
import ./move { Move }
import ./square { Square }

// How far along a line the cursor looks for letters, when it's choosing which way to face.
const lookahead = 10

// `slot` is the tile's place in the rack.
pub data Pinned { slot: Size, at: Heading }

pub type Draft {
  pub readonly pinned: List<Pinned>,
  pub readonly cursor: Heading,
  // Where the word begins, which is what it swings around when it's turned.
  start: Heading,
}

pub fn Draft.new(cursor: Heading) -> Draft { Draft { pinned: [], cursor, start: cursor } }

// A draft with this move's tiles all laid out.
pub fn of_move(game: Game, played: Move) -> Draft {
  word = played.main_word().tiles
  start = headings_from(word[0].square).first_where(it => it.ahead().square == word[1].square)
  var draft = Draft(start else panic("a word's letters are side by side"))
  for tile in word { _ = draft.spell(game, tile.letter) }
  draft
}

pub fn Draft.tiles(self, game: Game) -> List<Tile> {
  @pinned.map(pin => Tile { square: pin.at.square, letter: game.rack[pin.slot] })
}

pub fn Draft.is_untouched(self) -> Bool { self == Draft(@cursor) }

pub fn Draft.holds(self, slot: Int) -> Bool { @pinned.any(pin => pin.slot == slot) }

pub fn Draft.is_free(self, game: Game, square: Square) -> Bool {
  not game.board.letters.has(square) and not @has_pin_on(square)
}

fn Draft.has_pin_on(self, square: Square) -> Bool { @pinned.any(pin => pin.at.square == square) }

// Pins a tile on the first free square from the cursor.
pub fn Draft.pin(edit self, game: Game, slot: Size) {
  if slot >= game.rack.size or @holds(slot) { return }
  while not @is_free(game, @cursor.square) { @cursor = @cursor.ahead() }
  @pinned.push(Pinned { slot, at: @cursor })
  @cursor = @cursor.ahead()
}

// Pins a tile on this very square, or returns false if that has a letter.
pub fn Draft.pin_on(edit self, game: Game, slot: Size, square: Square, usual: Side) -> Bool {
  if not @is_free(game, square) { return false }
  @select(game, square, usual)
  @pin(game, slot)
  true
}

// A letter that's already under the cursor is stepped over, so a word can be typed in full. Returns
// false if the letter is neither there nor on the rack.
pub fn Draft.spell(edit self, game: Game, letter: u8) -> Bool {
  if game.board.letters.get(@cursor.square) == letter {
    @cursor = @cursor.ahead()
    return true
  }

  for slot, on_rack in game.rack {
    if on_rack == letter and not @holds(slot) {
      @pin(game, slot)
      return true
    }
  }

  false
}

pub fn Draft.take_back(edit self) { @cursor = @pinned.pop()?.at else @start }

// Moves the cursor, and takes back any tile that's pinned there. It faces the `usual` side unless
// the letters nearby suggest another.
pub fn Draft.select(edit self, game: Game, square: Square, usual: Side) {
  if @pinned.find_where(pin => pin.at.square == square) is some(found) {
    @cursor = @pinned.remove(found).at
  } else if square != @cursor.square {
    @cursor = @along_line(square) else likely_heading(game, Heading { square, side: usual })
  }

  if @pinned.is_empty() { @start = @cursor }
}

// Swings the whole word a quarter turn to the right, around its first square.
pub fn Draft.turn(edit self, game: Game) {
  line = @word_line()
  first = line.first_where(step => step.square == @start.square or @has_pin_on(step.square))
    else panic("the line passes through the start")

  // Tiles can be laid in any order. Any that are off the line go last.
  ordered =
    @pinned.sorted_by(pin => line.find_where(step => step.square == pin.at.square) else line.size)
  self = Draft(first.turned(3))
  for pin in ordered { @pin(game, pin.slot) }
}

// Of the two lines through the start, the one that has more of the tiles.
fn Draft.word_line(self) -> List<Heading> {
  (faced, crossing) = (line_through(@start), line_through(@start.turned(3)))
  if @pins_on(crossing) > @pins_on(faced) { crossing } else { faced }
}

fn Draft.pins_on(self, line: [Heading]) -> Int { line.count(step => @has_pin_on(step.square)) }

fn line_through(middle: Heading) -> List<Heading> {
  behind = line_ahead(middle.turned(2)).map(step => step.turned(2))
  behind.reversed() + [middle] + line_ahead(middle)
}

// The heading that leads on from this square, if it's in line with the first pinned tile.
fn Draft.along_line(self, square: Square) -> Heading? {
  first = try @pinned.first()
  headings_from(first.at.square).flat_map(line_ahead).first_where(step => step.square == square)
}

pub fn line_ahead(start: Heading) -> List<Heading> {
  var line: List<Heading> = [start.ahead()]
  while line.size < lookahead { line.push(line[line.size - 1].ahead()) }
  line
}

// From a letter, a word most likely heads into the open. From an empty square, it most likely
// carries on from a letter next to it, or else heads for the nearest one.
fn likely_heading(game: Game, usual: Heading) -> Heading {
  letters = game.board.letters
  choices = [usual, usual.turned(3), usual.turned(1), usual.turned(2)]
  best = if letters.has(usual.square) {
    choices.min_by(it => (letters.has(it.ahead().square), letters.has(it.behind().square)))
  } else {
    choices.min_by(it => {
      distance = line_ahead(it).find_where(step => letters.has(step.square)) else lookahead
      (not letters.has(it.behind().square), distance)
    })
  }

  best else usual
}

// The letters on the board, which can only ever spell words.
import ../words/lexicon
import ./heading { Heading, headings_from }
import ./run {
  Letters, holds_one_of, is_run, is_word, only_its_squares_matter, run_through, runs_are_read_truly,
  spelling,
}
import ./square { Square }

part proofs/board

pub data Tile { square: Square, letter: u8 }

// Tiles along a straight line. A dot skips a square.
pub fn along(start: Heading, word: Str) -> List<Tile> {
  var heading = start, tiles = List<Tile>()
  for letter in word.bytes {
    if letter != '.' { tiles.push(Tile { square: heading.square, letter }) }
    heading = heading.ahead()
  }

  tiles
}

pub type Misplaced = no_tiles | square_taken | not_in_line | not_joined
pub data NotAWord { letters: List<u8> }

// A lone letter needn't be a word, since each letter of a word is alone in the other direction.
spec fn is_sound(letters: Letters, run: [Heading]) -> Bool {
  opaque
  not is_run(letters, run) or run.size == 1 or holds_one_of(lexicon.words, letters, run)
}

spec fn spells_only_words(letters: Letters) -> Bool {
  opaque
  every run: List<Heading> { is_sound(letters, run) }
}

pub type Board { pub readonly letters: Letters }
  claim spells_only_words(@letters)

pub fn Board.new() -> Board { Board { letters: Map() } }

// The board with these tiles added. It fails unless they're in one unbroken line, and every run
// that they touch is a word.
pub fn Board.with_tiles(self, tiles: [Tile]) -> Board {
  claim succeeds == would_fit(@letters, tiles)
  claim if succeeds { adds_only(@letters, tiles, result.letters) }
  claim if succeeds { are_in_line(result.letters, tiles) }

  letters = added(@letters, tiles)
  proof only_one_outcome(@letters, tiles, letters)
  check_line(letters, tiles)
  check_words(@letters, tiles, letters)
  Board { letters }
}

// What the board asks of a move.
pub spec fn would_fit(before: Letters, tiles: [Tile]) -> Bool {
  opaque
  tiles.size > 0 and have_room(before, tiles) and any after: Letters {
    adds_only(before, tiles, after) and are_in_line(after, tiles) and spells_only_words(after)
  }
}

// Each tile has an empty square to itself.
spec fn have_room(letters: Letters, tiles: [Tile]) -> Bool {
  every later in 0..tiles.size {
    not letters.has(tiles[later].square)
      and every earlier in 0..later { tiles[earlier].square != tiles[later].square }
  }
}

// Each tile lands on a square that was empty, and every other square keeps what it had.
pub spec fn adds_only(before: Letters, tiles: [Tile], after: Letters) -> Bool {
  (every tile in tiles {
    not before.has(tile.square) and after.get(tile.square) == tile.letter
  })
    and every square: Square {
      (any tile in tiles { tile.square == square }) or after.get(square) == before.get(square)
    }
}

fn added(before: Letters, tiles: [Tile]) -> Letters {
  claim succeeds == have_room(before, tiles)
  claim if succeeds { adds_only(before, tiles, result) }

  var letters = before
  for tile in tiles {
    if letters.has(tile.square) { fail Misplaced.square_taken }
    letters[tile.square] = tile.letter
  }

  letters
}

pub spec fn are_in_line(letters: Letters, tiles: [Tile]) -> Bool {
  any run: List<Heading> { is_their_run(letters, run, tiles) }
}

spec fn is_their_run(letters: Letters, run: [Heading], tiles: [Tile]) -> Bool {
  opaque
  is_run(letters, run) and every tile in tiles {
    any heading in run { heading.square == tile.square }
  }
}

pub fn covers(run: [Heading], tiles: [Tile]) -> Bool {
  tiles.all(tile => run.any(heading => heading.square == tile.square))
}

// One of the tiles shares a side with a square that has a letter.
pub spec fn are_joined(letters: Letters, tiles: [Tile]) -> Bool {
  any tile in tiles {
    any side in 0..4 {
      letters.has(Heading { square: tile.square, side }.across().square)
    }
  }
}

pub fn touches(letters: Letters, tiles: [Tile]) -> Bool {
  claim result == are_joined(letters, tiles)

  tiles.any(tile => headings_from(tile.square).any(out => letters.has(out.ahead().square)))
}

// Takes the letters as they'd be after the move, and fails unless one run has all of its tiles.
fn check_line(after: Letters, tiles: [Tile]) {
  claim succeeds == (tiles.size > 0 and are_in_line(after, tiles))

  first = tiles.first() else fail Misplaced.no_tiles
  for side in 0..4 {
    invariant every run: List<Heading> {
      every heading in run {
        heading.square != first.square
          or heading.side >= side
          or not is_their_run(after, run, tiles)
      }
    }

    if are_along(after, Heading { square: first.square, side }, tiles) { return }
  }

  fail Misplaced.not_in_line
}

fn are_along(letters: Letters, heading: Heading, tiles: [Tile]) -> Bool {
  require letters.has(heading.square)
  claim result == any run: List<Heading> { run.has(heading) and is_their_run(letters, run, tiles) }

  covers(run_through(letters, heading), tiles)
}

fn check_words(before: Letters, tiles: [Tile], after: Letters) {
  proved require spells_only_words(before) and adds_only(before, tiles, after)
  claim succeeds == spells_only_words(after)

  for at, tile in tiles {
    invariant every i in 0..at { is_sound_at(after, tiles[i].square) }

    check_runs(after, tile.square)
  }

  prove every run: List<Heading> { is_sound(after, run) } by {
    stays_sound(before, tiles, after, run)
  }
}

spec fn is_sound_at(letters: Letters, square: Square) -> Bool {
  every run: List<Heading> {
    every heading in run { heading.square != square or is_sound(letters, run) }
  }
}

fn check_runs(letters: Letters, square: Square) {
  require letters.has(square)
  claim succeeds == is_sound_at(letters, square)

  for side in 0..4 {
    invariant every run: List<Heading> {
      every heading in run {
        heading.square != square or heading.side >= side or is_sound(letters, run)
      }
    }

    check_run(letters, Heading { square, side })
  }
}

fn check_run(letters: Letters, heading: Heading) {
  require letters.has(heading.square)
  claim succeeds == every run: List<Heading> { not run.has(heading) or is_sound(letters, run) }

  found = run_through(letters, heading)
  spelled = spelling(letters, found)
  proof runs_are_read_truly(lexicon.words, letters, found)
  if found.size > 1 and not is_word(spelled) { fail NotAWord { letters: spelled } }
}

// What the tiles are worth, and where the beads are that multiply them.
import ./board { Tile }
import ./square { Square }

pub const loop_bonus = 20
pub const whole_rack_bonus = 30

pub table value(letter: u8) -> Int {
  'Q' or 'Z'                      => 9
  'J' or 'X'                      => 7
  'K' or 'V'                      => 5
  'F' or 'W' or 'Y'               => 4
  'B' or 'C' or 'H' or 'M' or 'P' => 3
  'D' or 'G' or 'U'               => 2
  else                            => 1
}

pub table Bead | letter_factor: Int | word_factor: Int {
  pearl        | 3                  | 1
  gold         | 1                  | 2
}

pub fn bead_on(square: Square) -> Bead? {
  match scatter(square) {
    6 => :pearl
    9 => :gold
    else => none
  }
}

// A number below 13 that looks random, but depends only on the square.
fn scatter(square: Square) -> Int {
  :worked(stitch) = square else return 0
  (scatter(stitch.into) * 5 + stitch.place + 1) % 13
}

// A bead counts only in the move that covers it.
pub fn word_points(word: [Tile], laid: [Tile]) -> Int {
  var points = 0, factor = 1
  for tile in word {
    if laid.has(tile) and bead_on(tile.square) is some(bead) {
      points += value(tile.letter) * bead.letter_factor
      factor *= bead.word_factor
    } else {
      points += value(tile.letter)
    }
  }

  points * factor
}

test "a pearl triples its letter and a gold bead doubles its word, but only once" {
  on_pearl = Tile { square: Square.center.child(5), letter: 'K' }
  plain = Tile { square: Square.center.child(6), letter: 'A' }
  on_gold = Tile { square: Square.center.child(8), letter: 'B' }
  word = [on_pearl, plain, on_gold]
  expect word_points(word, word) == (15 + 1 + 3) * 2
  expect word_points(word, [on_pearl]) == 15 + 1 + 3
  expect word_points(word, [plain]) == 5 + 1 + 3
}

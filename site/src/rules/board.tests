pub const east = Heading { square: :center, side: 0 }
pub const north = Heading { square: :center, side: 1 }

pub fn cat() -> Board { Board().with_tiles(along(east, "CAT")) }

test "a word may be read from either end, but not scrambled" {
  expect Board().with_tiles(along(east, "KOOH")).letters.size == 4
  expect Board().with_tiles(along(east, "OKOH")) fails NotAWord { .. }
}

test "a tile that isn't a capital is in no word" {
  tile = Tile { square: east.behind().square, letter: each('s', '?', 0, 0xD3) }
  expect cat().with_tiles([tile]) fails NotAWord { .. }
}

test "a run counts from end to end, including the letters that were there" {
  expect cat().with_tiles(along(east.behind(), "S...TER")).letters.size == 7
  expect cat().with_tiles(along(east, "...DOG")) fails NotAWord { .. }
  expect cat().with_tiles(along(east.behind(), "Z")) fails NotAWord { .. }
}

test "a word is refused if it spoils a run that it crosses" {
  past_the_end = east.ahead().ahead().ahead().turned(1)
  expect cat().with_tiles(along(past_the_end, "SEW")).letters.size == 6
  expect cat().with_tiles(along(past_the_end, "NEW")) fails NotAWord { .. }
  expect cat().with_tiles(along(past_the_end.behind().behind(), "SEW")) fails NotAWord { .. }
}

test "a square takes only one tile" {
  expect cat().with_tiles(along(east, "B")) fails Misplaced.square_taken
  expect Board().with_tiles(along(east, "AT") + along(east, "A")) fails Misplaced.square_taken
}

test "a letter is found by going the long way around a corner" {
  long_way = north.ahead().turned(3).ahead().turned(3).ahead().turned(3).ahead()
  expect cat().letters.get(long_way.square) == 'A'
}

test "a gap or a bend breaks the line" {
  expect cat().with_tiles(along(north, ".O.L")) fails Misplaced.not_in_line
  bend = along(north, ".OW") + along(north.ahead().ahead().turned(1), ".E")
  expect cat().with_tiles(bend) fails Misplaced.not_in_line
}

test "tiles join by a side, and not by a corner" {
  expect touches(cat().letters, along(north, ".O"))
  expect not touches(cat().letters, along(north.ahead().turned(1), ".O"))
}

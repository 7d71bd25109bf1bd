import ./board { along, cat, east, north }

fn cat_with(tiles: [Tile]) -> Letters {
  var letters = cat().letters
  for tile in tiles { letters[tile.square] = tile.letter }
  letters
}

fn made(tiles: [Tile]) -> List<Text> { words_made(cat_with(tiles), tiles).map(word => word.text()) }

test "tiles may lie on both sides of the letters that are there" {
  tiles = along(east.behind(), "S...S")
  check_line(cat_with(tiles), tiles)
}

test "a gap or a bend breaks the line" {
  gap = along(north, ".O.L")
  expect check_line(cat_with(gap), gap) fails Misplaced.not_in_line
  bend = along(north, ".OW") + along(north.ahead().ahead().turned(1), ".E")
  expect check_line(cat_with(bend), bend) fails Misplaced.not_in_line
}

test "tiles join by a side, and not by a corner" {
  expect touches(cat().letters, along(north, ".O"))
  expect not touches(cat().letters, along(north.ahead().turned(1), ".O"))
}

test "a move makes its own word and each one that it crosses" {
  past_the_end = east.ahead().ahead().ahead().turned(1)
  expect made(along(past_the_end, "SEW")) == ["CATS", "SEW"]
}

test "a word is read the way that it was laid, if it can be" {
  through_t = east.ahead().ahead().turned(each(1, 3))
  expect made(along(through_t, ".OOL")) == ["TOOL"]
  expect made(along(through_t, ".OOL").reversed()) == ["LOOT"]
  expect made(along(through_t, ".INK")) == ["KNIT"]
}

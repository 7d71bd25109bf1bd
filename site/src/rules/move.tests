import ./board { along, cat, east }

fn made(tiles: [Tile]) -> List<Text> {
  words_made(cat().with_tiles(tiles).letters, tiles).map(word => word.text())
}

test "a move's own word comes first, even if one that it crosses is longer" {
  past_the_end = east.ahead().ahead().ahead().turned(1)
  expect made(along(past_the_end, "SEW")) == ["SEW", "CATS"]
}

test "a word is read the way that it was laid, if it can be" {
  through_t = east.ahead().ahead().turned(each(1, 3))
  expect made(along(through_t, ".OOL")) == ["TOOL"]
  expect made(along(through_t, ".OOL").reversed()) == ["LOOT"]
  expect made(along(through_t, ".INK")) == ["KNIT"]
}

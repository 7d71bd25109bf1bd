import ./board { along, east }

fn ring(corner: Heading) -> List<Tile> { corner.corner().flat_map(heading => along(heading, "A")) }

fn letters_of(tiles: [Tile]) -> Letters { Map.of(tiles, tile => (tile.square, tile.letter)) }

test "four letters don't close a corner, and the fifth does" {
  last = each(0..5)
  five = ring(east)
  four = five.filter(tile => tile != five[last])
  expect nearly_closed(letters_of(four)) == [east.corner()[last]]
  expect nearly_closed(letters_of(four[1..])).is_empty()
    and nearly_closed(letters_of(five)).is_empty()
  expect with_new_loops([], letters_of(four), four).is_empty()
  expect with_new_loops([], letters_of(five), [five[last]]) == [east.corner()[last]]
}

test "a corner counts once, however many of its tiles are new" {
  five = ring(east)
  expect with_new_loops([], letters_of(five), five).size == 1
  expect with_new_loops([east.around()], letters_of(five), five) == [east.around()]
}

test "one tile can close two corners" {
  letters = letters_of(ring(east) + ring(east.turned(1)))
  expect with_new_loops([], letters, along(east, "A")) == [east, east.turned(1)]
}

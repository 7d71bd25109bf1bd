import ./board { along, east }
import ./heading { Side, walk }

test "a square's path leads back to it" (turns: List<Side>) {
  square = walk(turns).square
  expect square_at(path_to(square)) == square
}

test "a saved game comes back as it was left" {
  history = History { turns: [:open_bag("HTABCDEFGI"), played(along(east, "H.T"), 0), :swap_rack] }
  game = json.decode<History>(json.encode(history)).replay()
  expect game.score() == 31 and game.yarn_count() == 2
  expect game.rack == "IABCDEF".bytes and game.bag == "G".bytes
}

test "a forged turn is left out" {
  forged: Turn = each(
    played(along(east, "V"), 0),
    played(along(east, "M"), 0),
    played(along(east, "H"), 5),
    Turn.play([SavedTile { path: [0, 2], letter: 'H' }], 0),
    Turn.open_bag("ZZZ"),
  )
  game = History { turns: [:open_bag("HV"), forged] }.replay()
  expect game.moves.is_empty() and game.rack == "HV".bytes
}

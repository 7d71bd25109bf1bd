import ./board { NotAWord, east, north }

pub fn dealt(tiles: Str) -> Game {
  var game = Game()
  game.open_bag(tiles.bytes)
  game
}

test "a game opens with three words, one tile short of a loop" {
  game = dealt("ABCDEFGHI")
  expect game.opening.flat_map(sewn => sewn.words.map(word => word.text()))
    == ["YARN", "ROW", "LOOP"]
  expect game.score() == 0 and game.yarn_count() == 1
  expect game.rack == "ABCDEFG".bytes and game.bag == "HI".bytes
}

test "closing a loop earns a yarn and a bonus, and the rack is refilled" {
  var game = dealt("HBCDEFGXY")
  game.play(along(east, "H"), 0)
  expect game.yarn_count() == 2
  expect game.score() == 4 + 4 + 20
  expect game.rack == "BCDEFGX".bytes and game.bag == "Y".bytes
}

test "playing the whole rack earns a bonus, and the last tile ends the game" {
  var game = dealt("ENNOATG")
  from_p = first_corner.corner()[3].ahead().ahead().turned(3)
  game.play(along(from_p, ".ENTAGON"), 0)
  expect game.score() == game.moves[0].words[0].points + 30
  expect game.is_finished()
}

test "a move is refused for each thing that can be wrong with it" {
  var game = dealt("HVATEFG")
  expect game.play([], 0) fails Misplaced.no_tiles
  expect game.play(along(east, "M"), 0) fails NotAllowed.not_on_rack
  expect game.play(along(east.behind(), "HH"), 0) fails NotAllowed.not_on_rack
  expect game.play(along(east, "H"), 1) fails NotAllowed.yarn_not_earned
  expect game.play(along(east, "V"), 0) fails NotAWord { .. }
  expect game.play(along(north.turned(2), ".AT"), 0) fails Misplaced.not_joined
}

test "a move may be worked in any yarn that's been earned, and in no other" {
  var game = dealt("HT")
  game.play(along(east, "H"), 0)
  expect game.play(along(east, "..T"), each(-1, 2)) fails NotAllowed.yarn_not_earned
  expect game.play(along(east, "..T"), each(0, 1)) succeeds
  expect game.yarn_count() == 2
}

test "a swapped rack goes to the bottom of the bag" {
  var game = dealt("ABCDEFGHI")
  game.swap_rack()
  expect game.rack == "HIABCDE".bytes and game.bag == "FG".bytes
  expect game.fasten_off() fails NotAllowed.bag_has_tiles
}

test "a finished game can go on with another bag" {
  var game = dealt("HQ")
  game.play(along(east, "H"), 0)
  expect game.swap_rack() fails NotAllowed.bag_is_empty
  expect game.open_bag("AB".bytes) fails NotAllowed.still_playing
  game.fasten_off()
  expect game.is_finished()
  game.open_bag("AB".bytes)
  expect game.rack == "AB".bytes and game.score() == 28
  expect game.board.letters.get(:center) == 'H' and game.yarn_count() == 2
}

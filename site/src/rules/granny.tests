import ./board { along, east }
import ./game { Game, dealt }
import ./move { Move }
import ./search { every_move, game_under_way }
import ./verdict { judge }

fn played(game: Game, tiles: [Tile]) -> Move {
  :playable(judged) = judge(game, tiles) else panic("the rules refuse her move")
  judged
}

fn her_move(game: Game, level: Level) -> Move? {
  played(game, try choose(game.board.letters, game.rack, level))
}

fn summary(game: Game, level: Level) -> Text {
  chosen = her_move(game, level) else return "no move"
  "{chosen.words.map(word => word.text()).join(" ")} {chosen.points()}"
}

fn after_h(rack: Str) -> Game {
  var game = dealt("H{rack}")
  game.play(along(east, "H"), 0)
  game
}

test "each level goes right up to its limit" {
  game = after_h("DUGHTER")
  expect Level.all.map(level => her_move(game, level)?.points()) == [15, 30, 67]

  // EW is a word from both ends, and is listed as WE whoever lays it.
  expect summary(game, :sharp) == "TRUDGE HOG WE 67"
}

test "of four moves, each level takes the best that it's allowed" {
  game = dealt("VVVVVVX")
  expect Set.of(options_for(game.board.letters, game.rack).all.map(it => it.points))
    == Set.of([8, 22, 36, 41])
  expect Level.all.map(level => summary(game, level)) == ["OX 8", "AX 22", "VOX AX 41"]
}

test "a move that's over her limit is played if there's no other" {
  expect summary(after_h("VVVVVVJ"), each(Level.all)) == "HAJ 25"
}

expect summary(after_h(each("VVVVVVV", "")), :sharp) == "no move"
expect summary(dealt("DUGHTER"), :sharp) == "DAUGHTER DO 72"

test "with every move over her limit, she plays the lowest" {
  options =
    [40, 16, 31].map(points => Option { line: 0, placing: Placing { word: "", start: 0 }, points })
  expect favorite(options, 15)?.points == 16
}

test "she prices each of her moves just as the rules would score it" {
  set_time_limit(120s)
  (seed, moves) = each((1, 0), (2, 3), (3, 7), (4, 13))
  game = game_under_way(seed, moves, 7)
  options = options_for(game.board.letters, game.rack)
  expect options.all.size > 100
  for option in options.all {
    expect option.points == played(game, options.lines[option.line].tiles(option.placing)).points()
  }
}

test "she weighs every move that the search finds, however alike their lines are" {
  set_time_limit(120s)
  game = game_under_way(each(1..=4), each(5, 13), 7)
  (letters, rack) = (game.board.letters, game.rack)
  (options, search) = (options_for(letters, rack), Search(letters, rack))
  found = openings(letters, []).flat_map(headings_from).flat_map(it => search.proposals(it))
  expect Set.of(options.all.map(it => options.lines[it.line].tiles(it.placing))) == Set.of(found)
}

test "she scores what the slow model says that she should" {
  set_time_limit(120s)
  game = game_under_way(each(7..12), each(1, 6, 11), 3)
  scores = every_move(game).map(it => it.points())
  for (level, most) in [(Level.gentle, 15), (Level.keen, 30), (Level.sharp, 9999)] {
    expected = scores.filter(it => it <= most).max() else scores.min()
    expect her_move(game, level)?.points() == expected
  }
}

test "the order of the blanket's letters and of her rack doesn't sway her" {
  game = game_under_way(each(1..=3), 4, 7)
  (letters, level) = (game.board.letters, each(Level.all))
  backward = Map.of(letters.keys().reversed(), square => (square, letters[square]))
  expect choose(backward, game.rack.reversed(), level) == choose(letters, game.rack, level)
}

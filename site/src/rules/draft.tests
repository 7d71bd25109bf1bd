import random
import ./board { along, east }
import ./game { dealt }

// The A of YARN is one step east of the center.
fn typed(game: Game, keys: Str) -> Draft {
  var draft = Draft(east)
  for letter in keys.bytes { _ = draft.spell(game, letter) }
  draft
}

test "a word can be typed with or without the letters that it crosses" {
  game = dealt("HATE")
  expect typed(game, each("HAT", "HT")).tiles(game) == along(east, "H.T")
}

test "each tile of the rack can be pinned once" {
  game = dealt("TTH")
  var draft = typed(game, "TTTZ")
  draft.pin(game, 0)
  draft.pin(game, 3)
  expect draft.tiles(game) == along(east, "T.T")
}

test "taking a tile back returns the cursor to its square" {
  game = dealt("HT")
  var draft = typed(game, "HAT")
  draft.take_back()
  expect draft.cursor == east.ahead().ahead() and draft.tiles(game) == along(east, "H")
  draft.select(game, :center, 3)
  expect draft == Draft(east)
}

test "turning swings the word around its first square" {
  game = dealt("HT")
  var draft = typed(game, "HAT")
  draft.turn(game)
  expect draft.tiles(game) == along(east.turned(3), "HT")
  for _ in 0..3 { draft.turn(game) }
  expect draft == typed(game, "HAT")
}

test "the cursor faces the way that a word is likely to go" (usual: Side) {
  game = dealt("HT")
  var draft = Draft(east)
  past_a = east.ahead().ahead()
  draft.select(game, past_a.square, usual)
  expect draft.cursor == past_a
  draft.select(game, past_a.ahead().square, usual)
  expect draft.cursor == past_a.ahead().turned(2)
  draft.select(game, east.ahead().square, usual)
  expect draft.cursor == east.ahead() or draft.cursor == east.across()
}

test "once a tile is pinned, the cursor keeps to its line" (usual: Side) {
  game = dealt("HT")
  var draft = typed(game, "H")
  farther = east.ahead().ahead().ahead()
  draft.select(game, farther.square, usual)
  expect draft.cursor == farther
}

test "four turns bring back a word whose first letter was changed" {
  game = dealt("HTEM")
  var draft = typed(game, "HATE")
  draft.select(game, :center, 0)
  _ = draft.spell(game, 'M')
  for _ in 0..4 { draft.turn(game) }
  expect draft.tiles(game) == along(east, "M.TE")
}

test "in whatever order its tiles were dropped, a turned word reads the same on a new line" (
  seed: Int,
  side: Side,
  usual: Side,
) {
  var rng = random.new(seed)
  word = "ABCDEFG"[..2 + rng.below(6)]
  game = dealt(word)
  in_the_open = east.behind().behind().turned(1).ahead().ahead().turned(side)
  laid = along(in_the_open, word)
  var draft = Draft(east)
  for tile in rng.sample(laid, laid.size) {
    expect draft.pin_on(game, tile.letter - 'A', tile.square, usual)
  }

  draft.turn(game)
  from = draft.pinned[0].at
  spelled = if from.square == laid[0].square { word } else { word.bytes.reversed().utf8_lossy() }
  expect draft.tiles(game) == along(from, spelled)
  expect draft.tiles(game).count(tile => laid.has(tile)) == 1
}

import ../words/lexicon
import ./bag
import ./board { Tile, along }
import ./draft
import ./game { dealt, first_corner }
import ./search { letters_ahead }

test "a hint closes a loop if it can" { expect suggest(dealt("QUIZHTE"), [])?.loops_closed == 1 }

// The first move in README.md relies on this. Every first rack has a vowel.
test "there's a hint for a first rack, whatever is dealt" (seed: Int) {
  expect suggest(dealt(bag.shuffled(seed)), []) is not none
}

expect suggest(dealt(each("A", "E", "I", "O", "U")), []) is not none

test "there's a hint for a last tile just when some square will take it" {
  game = dealt("{Char(u8(each(65..=90)))}")
  squares = game.board.letters.keys().flat_map(headings_from).map(out => out.ahead().square)
  has_move =
    squares.any(square => judge(game, [Tile { square, letter: game.rack[0] }]) is :playable(_))
  expect (suggest(game, []) is not none) == has_move
}

test "in a whole game, every run is in the list, and there's a yarn for each full corner" {
  var game = dealt(bag.shuffled(each(1..=3)))
  while suggest(game, []) is some(hinted) {
    expect Set.of(draft.of_move(game, hinted).tiles(game)) == Set.of(hinted.tiles)
    game.play(hinted.tiles, 0)
  }

  letters = game.board.letters
  expect game.bag.is_empty() and letters.size + game.rack.size == 9 + 80

  headings = letters.keys().flat_map(headings_from)
  for start in headings.filter(it => not letters.has(it.behind().square)) {
    run = letters_ahead(letters, start.behind())
    expect run.size == 1 or [run, run.reversed()].any(it => lexicon.words.has(it.utf8_lossy()))
  }

  at_full_corners = headings.count(it => it.corner().all(other => letters.has(other.square)))
  expect at_full_corners == 5 * (game.yarn_count() - 1)
}

const across_n_of_yarn = first_corner.around().ahead().ahead().turned(3)

test "a hint adds to a long word, if that's the only move" {
  var game = dealt("GETERINGC")
  game.play(along(first_corner.corner()[2].behind(), "G"), 0)
  game.play(along(across_n_of_yarn.behind(), "E.TERING"), 0)
  only_move = along(across_n_of_yarn.behind().behind(), "C")
  expect judge(game, only_move) is :playable(_)
  expect suggest(game, [])?.tiles == only_move
}

test "whichever part of a word is on the blanket, the search finds the rest" (pick: u16) {
  size = each(4..=10)
  choices = lexicon.words.filter(word => word.size == size and word.has('N'))
  word = choices[Int(pick) % choices.size]
  n_at = word.bytes.find('N') else panic("it has an N")
  var start = across_n_of_yarn
  for _ in 0..n_at { start = start.behind() }
  tiles = along(start, word)

  for from in 0..=n_at {
    for to in n_at + 1..=size {
      part = tiles[from..n_at] + tiles[n_at + 1..to]
      rest = tiles[..from] + tiles[to..]
      var game = dealt((part + rest).map(tile => tile.letter).utf8_lossy())
      game.play(part, 0) catch _ { continue }
      if judge(game, rest) is :refused(_) { continue }

      beside = openings(game.board.letters, []).filter(it => rest.any(tile => tile.square == it))
      search = Search(game.board.letters, game.rack)
      expect beside.flat_map(headings_from).any(heading => search.proposals(heading).has(rest))
    }
  }
}

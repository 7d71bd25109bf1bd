import ./bag
import ./board { along, east }
import ./game { dealt }
import ./heading { Side, walk }
import ./hint

test "a square's path leads back to it" (turns: List<Side>) {
  square = walk(turns).square
  expect square_at(path_to(square)) == square
}

test "a saved game comes back as it was left" {
  history = History { turns: [:open_bag("HTABCDEFGI"), played(along(east, "H.T"), 0), :swap_rack] }
  game = json.decode<History>(json.encode(history)).replay()
  expect game.score() == 31 and game.yarn_count() == 2
  expect game.rack == "IABCDEF".bytes and game.bag == "G".bytes
}

type Step = hinted(yarn: u8) | lay(route: List<Side>) | swap | finish
type Steps = List<Step> where it.size <= 12

// The bags are short, so that a few steps can get through one.
test "after any steps, the saved game is the one that was being played" (seed: Int, steps: Steps) {
  short_bag: Bag = bag.shuffled(seed)[..12]
  var game = dealt(short_bag), history = History { turns: [:open_bag(short_bag)] }
  for step in steps {
    match step {
      :hinted(choice) => {
        tiles = hint.suggest(game, [])?.tiles else continue
        yarn = Int(choice) % game.yarn_count()
        history.turns.push(played(tiles, yarn))
        game.play(tiles, yarn)
      }
      :lay(route) => {
        tiles = along(walk(route), game.rack.utf8_lossy().first_bytes(1))
        history.turns.push(played(tiles, 0))
        game.play(tiles, 0) catch _ { continue }
      }
      :swap => {
        history.turns.push(:swap_rack)
        game.swap_rack() catch _ { continue }
      }
      :finish => {
        history.turns.push(:fasten_off)
        game.fasten_off() catch _ { continue }
        history.turns.push(:open_bag(short_bag))
        game.open_bag(short_bag.bytes)
      }
    }
  }

  expect json.decode<History>(json.encode(history)).replay() == game
}

// This has every kind of turn. Never edit it: if a change to the rules, the opening words or the
// squares' names spoils this game, it spoils the ones in people's browsers too.
const first_release: Str = embed "saves/first_release.json"

pub fn long_game() -> Game { json.decode<History>(first_release).replay() }

test "a game that the first release saved still has all its letters, yarns and points" {
  game = long_game()
  expect game.moves.map(it => it.main_word().text()).join(" ")
    == "LIMBO VEIN TIME FOPS GLUED ROANS ETHOS ROLES POACH ITEM COYER YEARN QAT DUCT DOE ZAS "
      + "DIRK ABY FAUX JIB LEAFING EYED UGLY QUAKE HAJ KALES"
  expect game.moves.map(it => it.yarn)
    == [0, 1, 1, 3, 2, 5, 7, 4, 9, 10, 5, 12, 13, 6, 15, 16, 8, 18, 18, 9, 19, 19, 20, 10, 22, 11]
  expect game.board.letters.size == 103 and game.yarn_count() == 25 and game.score() == 1059
  expect game.rack == "ROCPUBW".bytes
  expect game.bag == "AMTOLOFERNIHRIDOSSESOFRAESMEXZACILAVATYGEEBDNIROPNTNITIT".bytes
}

test "a forged turn is left out" {
  forged: Turn = each(
    played(along(east, "V"), 0),
    played(along(east, "M"), 0),
    played(along(east, "H"), 5),
    Turn.play([SavedTile { path: [0, 2], letter: 'H' }], 0),
    Turn.open_bag("ZZZ"),
  )
  game = History { turns: [:open_bag("HV"), forged] }.replay()
  expect game.moves.is_empty() and game.rack == "HV".bytes
}

// A game is saved as the turns that were taken, and is rebuilt by taking them again. So whatever
// is in the browser's storage, the game that comes out of it has kept the rules.
import json { Json }
import ./board { Tile }
import ./game { Game, is_good_move, keeps_work }
import ./square { Square, leads_to, path_to }

pub data SavedTile { path: List<Int>, letter: u8 }

pub type Bag = Text where it.bytes.all(letter => letter is 'A'..='Z')

pub type Turn = open_bag(Bag) | play(tiles: List<SavedTile>, yarn: Int) | swap_rack | fasten_off

pub data History { turns: List<Turn> = [] }
pub History is Json

data NoSuchSquare {}

// A game has a tile in every round out to its farthest, so one that got this far wouldn't fit in
// the 5 MB that a browser allows. A name that's much longer would overflow the stack.
const farthest_round = 2500

pub fn from_text(text: Str) -> History? {
  history = try json.try_decode<History>(text)
  for turn in history.turns {
    if turn is :play(tiles, _) and tiles.any(tile => tile.path.size > farthest_round) {
      return none
    }
  }

  history
}

pub fn played(tiles: [Tile], yarn: Int) -> Turn {
  claim result is :play(saved, saved_yarn) and saved_yarn == yarn and are_saved_as(tiles, saved)

  :play(tiles.map(tile => SavedTile { path: path_to(tile.square), letter: tile.letter }), yarn)
}

pub spec fn are_saved_as(tiles: [Tile], saved: [SavedTile]) -> Bool {
  saved.size == tiles.size and every i, tile in tiles {
    saved[i].letter == tile.letter and leads_to(saved[i].path, tile.square)
  }
}

// A turn that the rules refuse is left out of the game, though it stays in the history.
pub fn History.replay(self) -> Game {
  var game = Game()
  for turn in @turns {
    take_turn(edit game, turn) catch _ { continue }
  }

  game
}

// If the replayed game has fewer moves than this, the others were refused.
pub fn History.move_count(self) -> Int { @turns.count(turn => turn is :play(_, _)) }

fn take_turn(edit game: Game, turn: Turn) {
  claim keeps_work(old game, game)
  claim if fails { identical(game, old game) }

  // A saved move is played just as it would have been before it was saved.
  claim if turn is :play(saved, yarn) {
    every tiles: List<Tile> {
      if are_saved_as(tiles, saved) and is_good_move(old game, tiles, yarn) {
        succeeds
          and game.moves.last() is some(added)
          and added.tiles == tiles
          and added.yarn == yarn
      }
    }
  }

  match turn {
    :open_bag(bag) => game.open_bag(bag.bytes)
    :play(saved, yarn) => game.play(restored(saved), yarn)
    :swap_rack => game.swap_rack()
    :fasten_off => game.fasten_off()
  }
}

fn restored(saved: [SavedTile]) -> List<Tile> {
  claim every tiles: List<Tile> {
    if are_saved_as(tiles, saved) { succeeds and result == tiles }
  }

  saved.map(it => Tile { square: square_at(it.path), letter: it.letter })
}

fn square_at(path: [Int]) -> Square {
  claim every meant: Square {
    if leads_to(path, meant) { succeeds and result == meant }
  }

  var square = Square.center
  for at, place in path {
    invariant every meant: Square {
      if leads_to(path[..at], meant) { meant == square }
    }

    prove every meant: Square {
      if leads_to(path, meant) {
        any inner: Square { leads_to(path[..at + 1], inner) }
      }
    } by {
      leads_somewhere_sooner(path, meant, at + 1)
    }

    if not 0 <= place < square.kind().increase { fail NoSuchSquare {} }
    square = square.child(place)
  }

  square
}

proof fn leads_somewhere_sooner(path: [Int], square: Square, size: Int) {
  require leads_to(path, square) and 0 <= size <= path.size
  claim any inner: Square { leads_to(path[..size], inner) }

  if size < path.size and square is :worked(stitch) {
    leads_somewhere_sooner(path[..path.size - 1], stitch.into, size)
  }
}

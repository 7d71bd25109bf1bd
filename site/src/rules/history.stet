// A game is saved as the turns that were taken, and is rebuilt by taking them again. So whatever
// is in the browser's storage, the game that comes out of it has kept the rules.
import json { Json }
import ./board { Tile }
import ./game { Game }
import ./square { Square }

// `path` has a place for each round from the center out to the tile's square.
pub data SavedTile { path: List<Int>, letter: u8 }

pub type Bag = Text where it.bytes.all(letter => letter is 'A'..='Z')

pub type Turn = open_bag(Bag) | play(tiles: List<SavedTile>, yarn: Int) | swap_rack | fasten_off

pub data History { turns: List<Turn> = [] }
pub History is Json

data NoSuchSquare {}

pub fn played(tiles: [Tile], yarn: Int) -> Turn {
  :play(tiles.map(tile => SavedTile { path: path_to(tile.square), letter: tile.letter }), yarn)
}

// A turn that the rules refuse is left out.
pub fn History.replay(self) -> Game {
  var game = Game()
  for turn in @turns {
    take_turn(edit game, turn) catch _ { continue }
  }

  game
}

fn take_turn(edit game: Game, turn: Turn) {
  match turn {
    :open_bag(bag) => game.open_bag(bag.bytes)
    :play(tiles, yarn) =>
      game.play(tiles.map(it => Tile { square: square_at(it.path), letter: it.letter }), yarn)
    :swap_rack => game.swap_rack()
    :fasten_off => game.fasten_off()
  }
}

fn path_to(square: Square) -> List<Int> {
  :worked(stitch) = square else return []
  var path = path_to(stitch.into)
  path.push(stitch.place)
  path
}

fn square_at(path: [Int]) -> Square {
  var square = Square.center
  for place in path {
    if not 0 <= place < square.kind().increase { fail NoSuchSquare {} }
    square = square.child(place)
  }

  square
}

// A game is saved as the turns that were taken, and is rebuilt by taking them again. So whatever
// is in the browser's storage, the game that comes out of it has kept the rules.
import json { Json }
import ./board { Tile }
import ./game { Game, is_good_move, keeps_work }
import ./granny { Level }
import ./matches { Match, Player, is_fair_move }
import ./square { Square, leads_to, path_to }

pub data SavedTile { path: List<Int>, letter: u8 }

pub type Bag = Text where it.bytes.all(letter => letter is 'A'..='Z')

// A match has none of a solo game's turns, so a release from before matches can't read one.
pub type Turn =
  | open_bag(Bag)
  | play(tiles: List<SavedTile>, yarn: Int)
  | swap_rack
  | fasten_off
  | open_match(level: Level, bag: Bag)
  | match_play(by: Player, tiles: List<SavedTile>, yarn: Int)
  | match_swap(by: Player)
  | match_pass(by: Player)

fn Turn.is_solo(self) -> Bool {
  self is :open_bag(_) | :play(_, _) | :swap_rack | :fasten_off
}

pub fn Turn.player(self) -> Player {
  if self is :match_play(by, _, _) | :match_swap(by) | :match_pass(by) { by } else { :you }
}

pub data History { turns: List<Turn> = [] }
pub History is Json

data NoSuchSquare {}
data WrongKindOfGame {}

// A game has a tile in every round out to its farthest, so one that got this far wouldn't fit in
// the 5 MB that a browser allows. A name that's much longer would overflow the stack.
const farthest_round = 2500

pub fn from_text(text: Str) -> History? {
  history = try json.try_decode<History>(text)
  for turn in history.turns {
    if turn is :play(tiles, _) | :match_play(_, tiles, _)
        and tiles.any(tile => tile.path.size > farthest_round) {
      return none
    }
  }

  // No release has put a match's turn in a solo game.
  is_match = history.turns.first() is some(:open_match(_, _))
  if is_match or history.turns.all(turn => turn.is_solo()) { history } else { none }
}

pub fn played(tiles: [Tile], yarn: Int) -> Turn {
  claim result is :play(saved, saved_yarn) and saved_yarn == yarn and are_saved_as(tiles, saved)

  :play(to_save(tiles), yarn)
}

pub fn played_by(player: Player, tiles: [Tile], yarn: Int) -> Turn {
  claim result is :match_play(by, saved, saved_yarn)
    and by == player
    and saved_yarn == yarn
    and are_saved_as(tiles, saved)

  :match_play(player, to_save(tiles), yarn)
}

fn to_save(tiles: [Tile]) -> List<SavedTile> {
  tiles.map(tile => SavedTile { path: path_to(tile.square), letter: tile.letter })
}

pub spec fn are_saved_as(tiles: [Tile], saved: [SavedTile]) -> Bool {
  saved.size == tiles.size and every i, tile in tiles {
    saved[i].letter == tile.letter and leads_to(saved[i].path, tile.square)
  }
}

// A turn that the rules refuse is left out of a solo game, though it stays in the history.
pub fn History.replay(self) -> Game {
  var game = Game()
  for turn in @turns {
    take_turn(edit game, turn) catch _ { continue }
  }

  game
}

// If the replayed game has fewer moves than this, the others were refused.
pub fn History.move_count(self) -> Int {
  @turns.count(turn => turn is :play(_, _) | :match_play(_, _, _))
}

fn take_turn(edit game: Game, turn: Turn) {
  claim keeps_work(old game, game)
  claim if fails { identical(game, old game) }

  // A saved move is played just as it would have been before it was saved.
  claim if turn is :play(saved, yarn) {
    every tiles: List<Tile> {
      if are_saved_as(tiles, saved) and is_good_move(old game, tiles, yarn) {
        succeeds
          and game.moves.last() is some(added)
          and added.tiles == tiles
          and added.yarn == yarn
      }
    }
  }

  match turn {
    :open_bag(bag) => game.open_bag(bag.bytes)
    :play(saved, yarn) => game.play(restored(saved), yarn)
    :swap_rack => game.swap_rack()
    :fasten_off => game.fasten_off()
    else => fail WrongKindOfGame {}
  }
}

// It's none for a solo game. A match stops short of the first turn that's refused, since every
// later one would be out of step.
pub fn History.replay_match(self) -> Match? {
  some(:open_match(level, bag)) = @turns.first() else return none
  var contest = Match(level, bag.bytes)
  for turn in @turns[1..] {
    take_match_turn(edit contest, turn) catch _ { break }
  }

  contest
}

// Whether this turn may come next in a match, or in a solo game if there's no match.
pub fn may_follow(contest: Match?, turn: Turn) -> Bool {
  // A match takes a turn only from the player who's next.
  claim if result and contest is some(current) {
    turn is :match_play(by, _, _) | :match_swap(by) | :match_pass(by) and current.is_turn_of(by)
  }

  var trial = copy contest else return turn.is_solo()
  take_match_turn(edit trial, turn) catch _ { return false }
  true
}

fn take_match_turn(edit contest: Match, turn: Turn) {
  claim if fails { identical(contest, old contest) }

  // A saved move is played just as it would have been before it was saved, whoever made it.
  claim if turn is :match_play(by, saved, yarn) {
    every tiles: List<Tile> {
      if are_saved_as(tiles, saved) and is_fair_move(old contest, by, tiles, yarn) {
        succeeds
          and contest.turns.last() is some(taken)
          and taken.by == by
          and taken.deed is :moved(added)
          and added.tiles == tiles
          and added.yarn == yarn
      }
    }
  }

  match turn {
    :match_play(by, saved, yarn) => contest.play(by, restored(saved), yarn)
    :match_swap(by) => contest.swap_rack(by)
    :match_pass(by) => contest.pass(by)
    else => fail WrongKindOfGame {}
  }
}

fn restored(saved: [SavedTile]) -> List<Tile> {
  claim every tiles: List<Tile> {
    if are_saved_as(tiles, saved) { succeeds and result == tiles }
  }

  saved.map(it => Tile { square: square_at(it.path), letter: it.letter })
}

fn square_at(path: [Int]) -> Square {
  claim every meant: Square {
    if leads_to(path, meant) { succeeds and result == meant }
  }

  var square = Square.center
  for at, place in path {
    invariant every meant: Square {
      if leads_to(path[..at], meant) { meant == square }
    }

    prove every meant: Square {
      if leads_to(path, meant) {
        any inner: Square { leads_to(path[..at + 1], inner) }
      }
    } by {
      leads_somewhere_sooner(path, meant, at + 1)
    }

    if not 0 <= place < square.kind().increase { fail NoSuchSquare {} }
    square = square.child(place)
  }

  square
}

proof fn leads_somewhere_sooner(path: [Int], square: Square, size: Int) {
  require leads_to(path, square) and 0 <= size <= path.size
  claim any inner: Square { leads_to(path[..size], inner) }

  if size < path.size and square is :worked(stitch) {
    leads_somewhere_sooner(path[..path.size - 1], stitch.into, size)
  }
}

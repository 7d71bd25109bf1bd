// A game: the board, the loops that are closed on it, the rack and the bag.
import ./board {
  Board, Misplaced, Tile, adds_only, along, are_in_line, are_joined, touches, would_fit,
}
import ./heading { Heading }
import ./loops { are_all_loops, are_new_loops }
import ./move { Move, rack_size }
import ./scoring

// The three words that each game starts with fill all of this corner but the center square.
pub const first_corner = Heading { square: :center, side: 0 }

pub type NotAllowed = not_on_rack | yarn_not_earned | bag_is_empty | bag_has_tiles | still_playing

pub type Game {
  pub readonly board: Board,
  pub readonly loops: List<Heading>,
  pub readonly opening: List<Move>,
  pub readonly moves: List<Move>,
  pub readonly rack: List<u8>,
  pub readonly bag: List<u8>,
}
  claim are_all_loops(@board.letters, @loops)
  // Yarn 0 is a gift, and yarn n is earned by the nth loop.
  claim every played in @moves { 0 <= played.yarn <= @loops.size }
  // The rack is full for as long as the bag has tiles.
  claim @rack.size == min(rack_size, @rack.size + @bag.size)
  // These cover any method that's added later, too.
  claim every method { keeps_work(old self, self) }
  claim every method {
    if fails { identical(self, old self) }
  }
  claim every method except [play, sew] {
    identical(self, Game { ..old self, rack: @rack, bag: @bag })
  }

// Nobody loses a letter that they've laid, a yarn that they've earned or a move that they've made.
pub spec fn keeps_work(before: Game, after: Game) -> Bool {
  (every square, letter in before.board.letters { after.board.letters.get(square) == letter })
    and before.loops.is_prefix_of(after.loops)
    and before.moves.is_prefix_of(after.moves)
    and before.opening == after.opening
}

// A game has no tiles to play until `open_bag`.
pub fn Game.new() -> Game {
  var game = Game { board: Board(), loops: [], opening: [], moves: [], rack: [], bag: [] }
  ring = first_corner.corner()
  for tiles in [
    along(ring[1].behind(), "YARN"),
    along(ring[2], ".OW"),
    along(ring[3].behind(), "L.OP"),
  ] {
    sewn = game.sew(tiles, 0) catch _ { panic("the opening words don't fit") }
    game.opening.push(sewn)
  }

  game
}

// The first yarn is a gift, and each loop earns the next.
pub fn Game.yarn_count(self) -> Int { @loops.size + 1 }

pub fn Game.score(self) -> Int { @moves.sum(played => played.points()) }

pub fn Game.is_finished(self) -> Bool { @rack.is_empty() }

// There's one more loop, and so one more yarn, for each corner that has just been filled.
pub spec fn earns_its_yarns(before: Game, after: Game) -> Bool {
  before.loops.is_prefix_of(after.loops)
    and are_new_loops(before.board.letters, after.board.letters, after.loops[before.loops.size..])
}

pub proof fn each_loop_is_one_yarn(before: Game, after: Game) {
  claim after.yarn_count() - before.yarn_count() == after.loops.size - before.loops.size
}

// All that's asked of a move. Its yarn has to be one from before it.
pub spec fn is_good_move(game: Game, tiles: [Tile], yarn: Int) -> Bool {
  would_fit(game.board.letters, tiles)
    and are_joined(game.board.letters, tiles)
    and are_among(tiles.map(tile => tile.letter), game.rack)
    and 0 <= yarn <= game.loops.size
}

pub spec fn are_among(letters: [u8], rack: [u8]) -> Bool {
  every letter: u8 { letters.count_of(letter) <= rack.count_of(letter) }
}

pub fn Game.play(edit self, tiles: [Tile], yarn: Int) {
  claim terminates
  claim succeeds == is_good_move(old self, tiles, yarn)
  claim if succeeds { adds_only(old @board.letters, tiles, @board.letters) }
  claim if succeeds { are_in_line(@board.letters, tiles) }
  claim if succeeds {
    is_permutation(@rack + @bag + tiles.map(tile => tile.letter), old @rack + old @bag)
  }

  // The rack is refilled from the top of the bag, so the tiles that weren't played stay on it.
  claim if succeeds { @bag == (old @bag)[min(tiles.size, (old @bag).size)..] }

  // A move earns one yarn for each corner that it closes.
  claim if succeeds { earns_its_yarns(old self, self) }

  // The page draws and scores a move from this record of it.
  claim if succeeds {
    @moves[(old @moves).size..] is [added]
      and (added.tiles == tiles
        and added.yarn == yarn
        and added.loops_closed == @loops.size - (old @loops).size)
  }

  if tiles.is_empty() { fail Misplaced.no_tiles }
  if not 0 <= yarn < @yarn_count() { fail NotAllowed.yarn_not_earned }
  if not touches(@board.letters, tiles) { fail Misplaced.not_joined }
  kept = without(@rack, tiles.map(tile => tile.letter))
  played = @sew(tiles, yarn)
  @moves.push(played)
  @deal(kept + @bag)
}

fn Game.sew(edit self, tiles: [Tile], yarn: Int) -> Move {
  claim succeeds == would_fit(old @board.letters, tiles)
  claim if succeeds { adds_only(old @board.letters, tiles, @board.letters) }
  claim if succeeds { are_in_line(@board.letters, tiles) }
  claim if succeeds { earns_its_yarns(old self, self) }
  claim if succeeds {
    result.tiles == tiles
      and result.yarn == yarn
      and result.loops_closed == @loops.size - (old @loops).size
  }

  claim identical(self, Game { ..old self, board: @board, loops: @loops })

  after = @board.with_tiles(tiles)
  closed = loops.updated(@loops, @board.letters, tiles, after.letters)
  words = move.words_made(after.letters, tiles)
  sewn = Move { tiles, yarn, words, loops_closed: closed.size - @loops.size }
  @board = after
  @loops = closed
  sewn
}

fn without(rack: [u8], letters: [u8]) -> List<u8> {
  claim succeeds == are_among(letters, rack)
  claim if succeeds { is_permutation(result + letters, rack) }

  var kept: List<u8> = rack
  for at, letter in letters {
    invariant is_permutation(kept + letters[..at], rack)

    prove rack.count_of(letter) == kept.count_of(letter) + letters[..at].count_of(letter)
    _ = kept.remove(kept.find(letter) else fail NotAllowed.not_on_rack)
  }

  kept
}

// The first tiles make the rack, and the others stay in the bag.
fn Game.deal(edit self, tiles: [u8]) {
  claim @rack + @bag == tiles and @rack.size == min(rack_size, tiles.size)

  count = min(rack_size, tiles.size)
  @rack = tiles[..count]
  @bag = tiles[count..]
}

// The old rack goes to the bottom of the bag, so it has to be faced in the end.
pub fn Game.swap_rack(edit self) {
  claim is_permutation(@rack + @bag, old @rack + old @bag)
  claim fails == (old @bag).is_empty()
  claim @rack + @bag == old @bag + old @rack

  if @bag.is_empty() { fail NotAllowed.bag_is_empty }
  @deal(@bag + @rack)
}

// Gives up the last few tiles, which ends the game.
pub fn Game.fasten_off(edit self) {
  claim succeeds == (old @bag).is_empty()
  claim if succeeds { @rack.is_empty() and @bag.is_empty() }

  if not @bag.is_empty() { fail NotAllowed.bag_has_tiles }
  @rack.clear()
}

pub fn Game.open_bag(edit self, tiles: [u8]) {
  claim succeeds == (old @rack + old @bag).is_empty()
  claim if succeeds { @rack + @bag == tiles }

  if not @is_finished() { fail NotAllowed.still_playing }
  @deal(tiles)
}

// The same blanket and bag, as the holder of another rack would play them.
pub fn Game.with_rack(self, rack: [u8]) -> Game {
  require rack.size == min(rack_size, rack.size + @bag.size)
  claim identical(result, Game { ..self, rack })

  Game { ..self, rack }
}

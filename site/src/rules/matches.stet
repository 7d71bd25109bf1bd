// A match against Granny: two racks that take turns at one game's blanket and bag.
import ./board { Tile, adds_only, are_joined, would_fit }
import ./game { Game, NotAllowed, are_among, earns_its_yarns, keeps_work }
import ./granny { Level }
import ./move { Move, rack_size }
import ./scoring
import ./stock { Stock, is_stock_of }

// A match ends after this many turns in a row without a move.
const idle_limit = 4

pub table Player | title: Str {
  you            | "You"
  granny         | "Granny"
}

pub type Deed = moved(Move) | swapped | passed
pub data Taken { by: Player, deed: Deed }

pub data OutOfTurn {}

pub type Match {
  pub readonly level: Level,
  // The game's rack is always yours. No other module can read hers.
  pub readonly game: Game,
  her_rack: List<u8>,
  pub readonly turns: List<Taken>,
  // Who closed each of the game's loops, and so earned its yarn.
  pub readonly closers: List<Player>,
}
  // You go first, and nobody ever has two turns running.
  claim every at, turn in @turns { (turn.by == :you) == (at % 2 == 0) }
  claim @her_rack.size == min(rack_size, @her_rack.size + @game.bag.size)
  claim @closers.size == @game.loops.size
  // These cover any public method that's added later, too.
  claim every pub method { is_permutation(all_tiles(self), all_tiles(old self)) }
  claim every pub method {
    keeps_work(old @game, @game) and (old @closers).is_prefix_of(@closers)
  }
  claim every pub method {
    if fails { identical(self, old self) } else { takes_one_turn(old self, self) }
  }

// Each tile is on a rack, in the bag or in a move.
spec fn all_tiles(contest: Match) -> [u8] {
  contest.game.rack
    + contest.her_rack
    + contest.game.bag
    + contest.game.moves.flat_map(played => played.tiles.map(tile => tile.letter))
}

// A turn is taken only while the match is on, and leaves the other player's rack alone.
spec fn takes_one_turn(before: Match, after: Match) -> Bool {
  not before.is_over()
    and after.level == before.level
    and before.turns.is_prefix_of(after.turns)
    and after.turns[before.turns.size..] is [turn]
    and if turn.by == :you {
      after.her_rack == before.her_rack
    } else {
      after.game.rack == before.game.rack
    }
}

pub fn Match.new(level: Level, tiles: [u8]) -> Match {
  claim result.game.rack + result.her_rack + result.game.bag == tiles
  claim result.game.rack.size == min(7, tiles.size)
  claim result.level == level and result.turns.is_empty()

  (yours, both) = (min(rack_size, tiles.size), min(2 * rack_size, tiles.size))
  var game = Game()
  if not game.loops.is_empty() { panic("the opening words close no loop") }
  game.open_bag(tiles[..yours] + tiles[both..]) catch _ { panic("a new game has no tiles") }
  Match { level, game, her_rack: tiles[yours..both], turns: [], closers: [] }
}

fn Match.rack_of(self, player: Player) -> List<u8> {
  if player == :you { @game.rack } else { @her_rack }
}

pub fn Match.her_tile_count(self) -> Int { @her_rack.size }

// A rack is empty only once the bag is.
pub fn Match.is_over(self) -> Bool {
  claim result
    == ((@game.bag.is_empty() and (@game.rack.is_empty() or @her_rack.is_empty()))
      or (@turns.size >= 4
        and every at in @turns.size - 4..@turns.size { @turns[at].deed is not :moved(_) }))

  @game.rack.is_empty()
    or @her_rack.is_empty()
    or (@turns.size >= idle_limit
      and @turns[@turns.size - idle_limit..].all(turn => turn.deed is not :moved(_)))
}

pub fn Match.is_turn_of(self, player: Player) -> Bool {
  not @is_over() and player != (@turns.last()?.by else :granny)
}

// Madder, which is yarn 0, and then those that this player has earned.
pub fn Match.yarns_of(self, player: Player) -> List<Int> {
  claim every yarn: Int { result.has(yarn) == may_work_in(self, player, yarn) }

  var yarns: List<Int> = [0]
  for at, closer in @closers {
    if closer == player { yarns.push(at + 1) }
  }

  yarns
}

spec fn may_work_in(contest: Match, player: Player, yarn: Int) -> Bool {
  yarn == 0 or (1 <= yarn <= contest.closers.size and contest.closers[yarn - 1] == player)
}

// The same is asked of both players, and the tiles have to be their own.
pub spec fn is_fair_move(contest: Match, player: Player, tiles: [Tile], yarn: Int) -> Bool {
  rack = if player == :you { contest.game.rack } else { contest.her_rack }
  contest.is_turn_of(player)
    and would_fit(contest.game.board.letters, tiles)
    and are_joined(contest.game.board.letters, tiles)
    and are_among(tiles.map(tile => tile.letter), rack)
    and may_work_in(contest, player, yarn)
}

pub fn Match.play(edit self, player: Player, tiles: [Tile], yarn: Int) {
  claim succeeds == is_fair_move(old self, player, tiles, yarn)
  claim if succeeds {
    adds_only(old @game.board.letters, tiles, @game.board.letters)
  }

  claim if succeeds {
    @game.bag == (old @game.bag)[min(tiles.size, (old @game.bag).size)..]
  }

  // Each corner that it closes earns a yarn, and for this player alone.
  claim if succeeds { earns_its_yarns(old @game, @game) }
  claim every at in (old @closers).size..@closers.size { @closers[at] == player }

  // The page draws and scores a move from this record of it.
  claim if succeeds {
    @game.moves[(old @game.moves).size..] is [added]
      and added.tiles == tiles
      and added.yarn == yarn
      and @turns.last() == Taken { by: player, deed: :moved(added) }
  }

  if not @is_turn_of(player) { fail OutOfTurn {} }
  if not @yarns_of(player).has(yarn) { fail NotAllowed.yarn_not_earned }
  var seat = @game.with_rack(@rack_of(player))
  seat.play(tiles, yarn)
  @record(Taken { by: player, deed: :moved(seat.moves[seat.moves.size - 1]) }, seat)
}

pub fn Match.swap_rack(edit self, player: Player) {
  claim succeeds == (old @is_turn_of(player) and not (old @game.bag).is_empty())
  claim if succeeds {
    @rack_of(player) + @game.bag == old @game.bag + old @rack_of(player)
  }

  claim if succeeds { @turns.last() == Taken { by: player, deed: :swapped } }

  if not @is_turn_of(player) { fail OutOfTurn {} }
  var seat = @game.with_rack(@rack_of(player))
  seat.swap_rack()
  @record(Taken { by: player, deed: :swapped }, seat)
}

pub fn Match.pass(edit self, player: Player) {
  claim succeeds == (old @is_turn_of(player) and (old @game.bag).is_empty())
  claim if succeeds {
    identical(self, Match { ..old self, turns: @turns })
      and @turns.last() == Taken { by: player, deed: :passed }
  }

  if not @is_turn_of(player) { fail OutOfTurn {} }
  if not @game.bag.is_empty() { fail NotAllowed.bag_has_tiles }
  @turns.push(Taken { by: player, deed: :passed })
}

// `seat` is the game as this turn left it, with the rack of the one who took the turn.
fn Match.record(edit self, turn: Taken, seat: Game) {
  proved require @is_turn_of(turn.by)
  proved require seat.bag.size <= @game.bag.size and seat.loops.size >= @game.loops.size

  @game = seat.with_rack(if turn.by == :you { seat.rack } else { @game.rack })
  if turn.by == :granny { @her_rack = seat.rack }
  @turns.push(turn)
  @closers.grow_by(seat.loops.size - @closers.size, turn.by)
}

// The tiles that she'd lay now, if she has a move.
pub fn Match.her_choice(self) -> List<Tile>? {
  granny.choose(@game.board.letters, @her_rack, @level)
}

// Whatever is on your rack or in the bag, and whatever the scores are, she'd lay the same tiles.
pub proof fn she_never_peeks(one: Match, other: Match) {
  require identical(one.game.board.letters, other.game.board.letters)
  require one.her_rack == other.her_rack and one.level == other.level
  claim one.her_choice() == other.her_choice()
}

pub fn Match.moves_of(self, player: Player) -> List<Move> {
  @turns.filter_map(turn => if turn.by == player and turn.deed is :moved(played) {
    played
  } else {
    none
  })
}

pub fn Match.loops_of(self, player: Player) -> Int { @closers.count(closer => closer == player) }

// What's left on a rack at the end. Until then, her tiles can't be told from this or her score.
pub fn Match.tiles_left(self, player: Player) -> List<u8> {
  claim if @is_over() { result == @rack_of(player) } else { result.is_empty() }

  if @is_over() { @rack_of(player) } else { [] }
}

// The letters that you might still draw. Every bag has the same tiles, so a count of the bag alone
// would give hers away. They're counted with it for as long as they're hidden.
pub fn Match.letters_to_come(self) -> Stock {
  claim if @is_over() or @game.bag.is_empty() {
    is_stock_of(result, @game.bag)
  } else {
    is_stock_of(result, @game.bag + @her_rack)
  }

  if @is_over() or @game.bag.is_empty() { Stock(@game.bag) } else { Stock(@game.bag + @her_rack) }
}

// Two matches from the same tiles that look alike to you have the same letters to come, whichever
// of the others she holds, and whatever order the bag is in.
pub proof fn you_cannot_peek(one: Match, other: Match) {
  require not one.is_over() and not other.is_over()
  require is_permutation(all_tiles(one), all_tiles(other))
  require one.game.rack == other.game.rack and identical(one.game.moves, other.game.moves)
  require one.game.bag.size == other.game.bag.size
  claim one.letters_to_come() == other.letters_to_come()

  prove is_permutation(one.game.bag + one.her_rack, other.game.bag + other.her_rack)

  // A proof's lists have no limit, but the code's do.
  if (one.game.bag + one.her_rack).size <= Size.max_items() {
    stock.order_is_hidden(one.game.bag + one.her_rack, other.game.bag + other.her_rack)
  }
}

pub fn Match.stitched(self, player: Player) -> Int {
  @moves_of(player).sum(played => played.points())
}

pub fn Match.forfeit(self, player: Player) -> Int { @tiles_left(player).sum(scoring.value) }

pub fn Match.score(self, player: Player) -> Int {
  claim if not @is_over() { result == @stitched(player) }

  @stitched(player) - @forfeit(player)
}

// It's none for a draw.
pub fn Match.leader(self) -> Player? {
  (yours, hers) = (@score(:you), @score(:granny))
  if yours == hers { none } else if yours > hers { :you } else { :granny }
}

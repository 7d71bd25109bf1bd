import ./bag
import ./game { Game, dealt }
import ./hint
import ./move { Move }
import ./verdict { judge }

// A game of a few hinted moves, which ends with this many tiles on the rack.
pub fn game_under_way(seed: Int, moves: Int, tiles: Int) -> Game {
  var game = dealt(bag.shuffled(seed))
  for _ in 0..moves { game.play(hint.suggest(game, [])?.tiles else break, 0) }

  var again = dealt(
    (game.moves.flat_map(it => it.tiles.map(tile => tile.letter)) + game.rack[..tiles]).utf8_lossy()
  )
  for played in game.moves { again.play(played.tiles, 0) }
  again
}

// A slow model that knows no words. It lays the rack in every order along every line that passes
// beside a letter, and asks the rules.
pub fn every_move(game: Game) -> List<Move> {
  letters = game.board.letters
  var tried = Set<List<Tile>>(), moves = List<Move>()
  for beside in letters.keys().flat_map(headings_from).map(out => out.across().square) {
    if letters.has(beside) { continue }
    for side in 0..2 {
      for order in arrangements(game.rack) {
        var start = Heading { square: beside, side }
        for _ in 0..order.size {
          tiles = laid_from(letters, start, order)
          if not tried.has(tiles) and judge(game, tiles) is :playable(played) { moves.push(played) }
          tried.add(tiles)
          start = start.behind()
          while letters.has(start.square) { start = start.behind() }
        }
      }
    }
  }

  moves
}

fn arrangements(rack: [u8]) -> List<List<u8>> {
  var found = List<List<u8>>()
  for at, first in rack {
    found.push([first])
    for rest in arrangements(rack[..at] + rack[at + 1..]) { found.push([first] + rest) }
  }

  found
}

fn laid_from(letters: Letters, start: Heading, order: [u8]) -> List<Tile> {
  var heading = start, tiles = List<Tile>()
  for letter in order {
    while letters.has(heading.square) { heading = heading.ahead() }
    tiles.push(Tile { square: heading.square, letter })
    heading = heading.ahead()
  }

  tiles
}

fn either_way(moves: [List<Tile>]) -> Set<List<Tile>> {
  Set.of(moves + moves.map(it => it.reversed()))
}

test "the search finds every legal move, and no other" {
  set_time_limit(120s)
  (seed, moves, tiles) = each((1, 0, 4), (2, 2, 4), (3, 5, 3), (4, 9, 3), (5, 14, 2), (1, 17, 1))
  game = game_under_way(seed, moves, tiles)
  search = Search(game.board.letters, game.rack)
  found =
    openings(game.board.letters, []).flat_map(headings_from).flat_map(it => search.proposals(it))
  expect found.size > 0
  expect either_way(found) == either_way(every_move(game).map(played => played.tiles))
}

// Finds a move for a player who's stuck. The search only proposes, and the rules decide.
import ./game { Game }
import ./heading { headings_from }
import ./move { Move }
import ./scoring
import ./search { Search, openings }
import ./square { Square }
import ./verdict { judge }

// The search stops once it has a move on this many lines, which keeps it quick on a large board.
const enough_lines = 24

// Tries the corners that are about to close, then the letters in the order given, and then the
// rest.
pub fn suggest(game: Game, look_first: [Square]) -> Move? {
  search = Search(game.board.letters, game.rack)
  var found = List<Move>()
  for heading in openings(game.board.letters, look_first).flat_map(headings_from) {
    choices = search.proposals(heading)
    best = choices.max_by(tiles => scoring.word_points(tiles, tiles)) else continue
    if judge(game, best) is :playable(played) { found.push(played) }
    if found.size == enough_lines { break }
  }

  found.max_by(played => (played.loops_closed, played.points()))
}

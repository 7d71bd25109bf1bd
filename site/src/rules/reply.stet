// The turn that Granny takes. She plays the move that granny.stet chooses, in her newest yarn. With
// no move she swaps, or passes once the bag is empty.
import ./history { Turn, played_by }
import ./matches { Match }

// Her move is saved as its tiles, so a replay never asks her to choose again.
pub fn her_reply(contest: Match) -> Turn {
  if contest.her_choice() is some(tiles) {
    yarns = contest.yarns_of(:granny)
    return played_by(:granny, tiles, yarns[yarns.size - 1])
  }

  if contest.game.bag.is_empty() { :match_pass(:granny) } else { :match_swap(:granny) }
}

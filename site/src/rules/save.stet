// What's in the browser's storage, and why it may have to be left alone.
import ./game { Game }
import ./history { History }
import ./matches { Match }

// A page whose save can't be read goes on showing the last one that could, which may have no turns.
pub type Save = readable(History) | unreadable(text: Text, last_read: History)

// The turns that the page shows.
pub fn Save.history(self) -> read History {
  match self {
    :readable(shown) | :unreadable(_, shown) => shown
  }
}

// A later release may have written such a save, so nothing is added to it.
pub type Lock = unreadable | refused_moves(count: Int) | refused_match_turn

// The lock on a save that can be read, given the game and any match that it replays as.
pub fn lock_on(history: History, game: Game, contest: Match?) -> Lock? {
  if contest is some(replayed) {
    // The first saved turn only opens the match.
    return if replayed.turns.size < history.turns.size - 1 { :refused_match_turn } else { none }
  }

  refused = history.move_count() - game.moves.size
  if refused > 0 { :refused_moves(refused) } else { none }
}

// What would happen if some tiles were played, in words for the player.
import ./board { Misplaced, NotAWord, Tile }
import ./game { Game, NotAllowed, is_good_move }
import ./move { Move }

pub type Verdict = playable(Move) | refused(Text)

// This plays the move on a copy, so it can't disagree with the rules.
pub fn judge(game: Game, tiles: [Tile]) -> Verdict {
  claim (result is :playable(_)) == is_good_move(game, tiles, 0)
  claim if result is :playable(played) { played.tiles == tiles }

  var trial = copy game
  trial.play(tiles, 0) catch e {
    return :refused(match e {
      NotAWord(run) => "{run.letters.utf8_lossy()} isn't in the word list, from either end."
      Misplaced(how) => explain(how)
      NotAllowed(_) => "Those tiles aren't on your rack."
    })
  }

  :playable(trial.moves[trial.moves.size - 1])
}

table explain(how: Misplaced) -> Str {
  :no_tiles     => "Pick a square, and then lay some tiles."
  :square_taken => "That square already has a letter."
  :not_in_line  => "Keep your tiles in one straight run, with no gaps."
  :not_joined   => "Your word has to join a letter that's already on the blanket."
}

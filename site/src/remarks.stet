// A remark on the last thing that the player did. It's shown in place of the verdict, in the words
// that hand_view.stet gives it.
import ./rules/move { Move }

pub type Remark =
  | stitched(Move)
  | swapped
  | passed
  | no_hint
  | square_taken
  | not_on_rack(letter: u8)
  | turn_not_taken
  | not_unravelled

pub var latest: Remark? = none

// Whether the page is saying that another tab changed the blanket first.
pub live is_too_late = @latest is some(:turn_not_taken | :not_unravelled)

pub fn make(remark: Remark) { @latest = remark }

pub fn clear() { @latest = none }

// A browser that's killed can lose its latest writes, which leaves an earlier save in place: of
// this blanket, or of one that has since been unravelled. This decides if the spare replaces it.
import codec
import json { Json }
import sha256 { Sha256 }
import ./history { History }
import ./save { Save }

// Nothing tells a page that a write has reached the disk, so it has to know every save that the
// player has given up. A short digest stands for each, since the games would fill the storage.
pub data Unravelled { digests: List<Text> = [] }
pub Unravelled is Json

// A digest of each form that the save has had, turn by turn, ending with the one that it has now.
pub fn digests_of(save: Save) -> List<Text> {
  var so_far = Sha256(), digests = List<Text>()
  for turn in save.history().turns {
    so_far.add(json.encode(History { turns: [turn] }))
    digests.push(shortened(so_far.digest()))
  }

  if save is :unreadable(text, _) { digests.push(shortened(sha256.sha256(text))) }
  digests
}

fn shortened(digest: [u8; 32]) -> Text { codec.base64(digest[..12]) }

pub fn should_restore(spare: History, save: History, is_locked: Bool, is_unravelled: Bool) -> Bool {
  // Unless the player gave the save up, it isn't locked, and each of its moves would still be there
  // after the same turns.
  claim if result and not is_unravelled {
    not is_locked and every at, turn in save.turns {
      if turn is :play(_, _) | :match_play(_, _, _) {
        save.turns[..at + 1].is_prefix_of(spare.turns)
      }
    }
  }

  // A save that was given up never stands in the way of another blanket, however short.
  claim if is_unravelled and spare.turns.size > 0 and spare != save { result }

  // Nor does an earlier save of the same blanket, unless it's locked.
  claim if not is_locked and save.turns.is_prefix_of(spare.turns) and spare != save { result }

  if spare.turns.is_empty() or spare == save { return false }
  if is_unravelled { return true }
  if is_locked { return false }

  // If the crash took the whole save, the page has dealt a game that has no move yet.
  if save.move_count() == 0 {
    not save.turns.starts_with(spare.turns)
  } else {
    spare.turns.starts_with(save.turns)
  }
}

// A browser that's killed can lose a minute of saves. So the game is also kept in a spare copy that
// outlasts a crash, and that comes back a moment after the page opens. The save itself stays where
// every release looks for it.
//
// The spare is written after each fresh start and each turn that's taken, by the two functions
// below. It isn't written for what the page does by itself as it opens, which is to deal a first
// game or to make a reply that Granny owes. A later spare may still be on its way back then.
import storage
import ./hand
import ./rules/history { History, Turn }
import ./rules/recovery { Unravelled }
import ./rules/save { Save }
import ./session

live spare = storage.slot(
  "spare",
  History {},
  from_text: history.from_text,
  area: :unsent,
  shows_notice: false,
  on.outside_change: recover(),
)

// This has a slot of its own, since a release that didn't know it would drop it from the spare.
live unravelled = storage.slot(
  "unravelled",
  Unravelled {},
  area: :unsent,
  shows_notice: false,
  on.outside_change: recover(),
)

var saved_on_opening = session.saved

pub fn follow_fresh_start(given_up: Save) {
  @spare.set(session.saved)
  @unravelled.change(it => it.digests.extend(recovery.digests_of(given_up)))
}

pub fn follow_turn(before: History, turn: Turn) {
  was_owed_on_opening = turn.player() == :granny and before == @saved_on_opening
  if not was_owed_on_opening { @spare.set(session.saved) }
}

// If the spare was never lost, nothing is heard of it. A game that has no move and wasn't given up
// is left, since it may have been dealt after the spare was written. But if the spare has gone on
// with this very match, Granny mustn't choose again.
task recover_on_opening {
  save = session.catch_up()
  if session.has_work_to_lose()
      or is_unravelled(save)
      or (session.is_her_turn and @spare.value.turns.starts_with(save.history().turns)) {
    recover()
  }
}

fn recover() {
  save = session.catch_up()
  is_locked = session.is_locked()
  if recovery.should_restore(@spare.value, save.history(), is_locked, is_unravelled(save)) {
    hand.clear()
    session.overwrite(@spare.value)
  }
}

fn is_unravelled(save: Save) -> Bool {
  var digests = recovery.digests_of(save)
  latest = digests.pop() else return false
  given_up = @unravelled.value.digests

  // After a crash, Granny may reply before the page has heard that her match was given up.
  ends_with_her_reply = session.her_deed is not none and not session.is_locked()
  given_up.has(latest) or (ends_with_her_reply and given_up.has(digests[digests.size - 1]))
}

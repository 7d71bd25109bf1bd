// Beginning a blanket, and adding turns to its save.
import ./blossom
import ./disk/camera { corner_spot }
import ./hand
import ./remarks
import ./rules/bag
import ./rules/granny { Level }
import ./rules/history { History, Turn }
import ./rules/save { Save }
import ./session
import ./spare
import ./viewpoint

task begin_first_blanket {
  run while session.saved.turns.is_empty() and session.lock is none

  session.catch_up()
  if not session.has_work_to_lose() { begin_blanket(new_bag()) }
}

// Begins a match at this level, or else a solo game.
pub fn start_over(level: Level?, given_up: Save) {
  begin_blanket(if level is some(chosen) { :open_match(chosen, fresh_tiles()) } else { new_bag() })
  spare.follow_fresh_start(given_up)
}

fn begin_blanket(opening: Turn) {
  hand.reset()
  session.overwrite(History { turns: [opening] })
  viewpoint.reset()
}

fn new_bag() -> Turn { :open_bag(fresh_tiles()) }

fn fresh_tiles() -> Text { bag.shuffled(Random.below(1 << 40)) }

pub fn play() {
  :playable(played) = hand.verdict else return
  made = if session.contest is none {
    history.played(played.tiles, hand.yarn_in_use)
  } else {
    history.played_by(:you, played.tiles, hand.yarn_in_use)
  }

  if not submit(made) { return }
  remarks.make(:stitched(played))
  if played.loops_closed > 0 { celebrate() } else { viewpoint.show_word(played) }
}

fn celebrate() {
  corner = session.game.loops.last() else return
  hand.take_newest_yarn()
  viewpoint.glide_to(corner_spot(corner))
  blossom.open()
}

pub fn swap_rack() {
  if submit(if session.contest is none { :swap_rack } else { :match_swap(:you) }) {
    remarks.make(:swapped)
  }
}

pub fn pass() {
  if submit(:match_pass(:you)) { remarks.make(:passed) }
}

pub fn fasten_off() { submit(:fasten_off) }

pub fn carry_on() { submit(new_bag()) }

// Offers a turn of the player's, and says so if it isn't taken.
fn submit(turn: Turn) -> ignorable Bool {
  hand.clear_for_next_word()
  is_taken = offer(turn)
  if not is_taken { remarks.make(:turn_not_taken) }
  is_taken
}

// Returns false, and saves nothing, if the save is no longer the one that was shown, or is locked,
// or if the turn is out of place.
pub fn offer(turn: Turn) -> Bool {
  shown = session.saved
  session.catch_up()
  if session.saved != shown or session.is_locked() { return false }
  if not history.may_follow(session.contest, turn) { return false }
  add_turn(turn)
  true
}

fn add_turn(turn: Turn) {
  before = session.saved
  session.append(turn)
  spare.follow_turn(before, turn)
}

// The game that's being played, the move that's being laid out, and all that changes them.
import storage
import ./blossom
import ./disk/camera { corner_spot }
import ./hand
import ./picture/yarn
import ./remarks
import ./rules/bag
import ./rules/granny { Level }
import ./rules/history { History, Turn }
import ./rules/matches { Taken }
import ./rules/recovery { Unravelled }
import ./rules/save { Lock, Save, lock_on }
import ./rules/stock { Stock }
import ./viewpoint

const save_key = "blanket"

// Granny leaves your move in view for this long, which is time for its flowers to open.
const time_to_look = 1s

live saved =
  storage.slot(save_key, History {}, from_text: history.from_text, on.outside_change: hand.clear())

// A browser that's killed can lose a minute of saves. This copy is put back if so, a moment after
// the page opens. The save itself stays where every release looks for it.
live spare = storage.slot(
  "spare",
  History {},
  from_text: history.from_text,
  area: :unsent,
  shows_notice: false,
  on.outside_change: recover(),
)

// This has a slot of its own, since a release that didn't know it would drop it from the spare.
live unravelled = storage.slot(
  "unravelled",
  Unravelled {},
  area: :unsent,
  shows_notice: false,
  on.outside_change: recover(),
)

var save_on_opening = @saved.value

// The match against Granny, or none in a solo game.
pub live contest = @saved.value.replay_match()
pub live game = @contest?.game else @saved.value.replay()
pub live letters_to_come = @contest?.letters_to_come() else Stock(@game.bag)

pub live lock: Lock? = if @saved.is_unreadable {
  :unreadable
} else {
  lock_on(@saved.value, @game, @contest)
}

pub live is_your_turn = @lock is none and (@contest?.is_turn_of(:you) else true)
pub live is_her_turn = @lock is none and (@contest?.is_turn_of(:granny) else false)

// What Granny did, if hers is the latest turn.
pub live her_deed = if @contest?.turns.last() is some(Taken { by: :granny, deed }) {
  deed
} else {
  none
}

// If so, the view stays with the cursor, since going to her word would turn a held arrow key aside.
var stepped_while_she_thought = false

task deal_first_game {
  run while @saved.value.turns.is_empty() and @lock is none

  // This leaves the spare alone, since that may be about to come back.
  catch_up()
  if not has_work_to_lose() { deal(new_bag()) }
}

// Reads the save again, and returns it. A tab that was asleep hasn't heard what the others did, so
// call this before deciding anything by the save.
pub fn catch_up() -> ignorable Save {
  @saved.read_again()
  if @lock is some(:unreadable) and Storage.get(:local, save_key) is some(text) {
    :unreadable(text, @saved.value)
  } else {
    :readable(@saved.value)
  }
}

// These two are functions so that the claims in app.stet can name them.
fn is_locked() -> Bool { @lock is not none }

pub fn has_work_to_lose() -> Bool { is_locked() or @saved.value.move_count() > 0 }

// If the spare was never lost, nothing is heard of it. A game that has no move and wasn't given up
// is left, since it may have been dealt after the spare was written. But if the spare has gone on
// with this very match, Granny mustn't choose again.
task recover_on_opening {
  save = catch_up()
  if has_work_to_lose()
      or is_unravelled(save)
      or (@is_her_turn and @spare.value.turns.starts_with(save.history().turns)) {
    recover()
  }
}

fn recover() {
  save = catch_up()
  if recovery.should_restore(@spare.value, save.history(), is_locked(), is_unravelled(save)) {
    hand.clear()
    @saved.set(@spare.value)
  }
}

fn is_unravelled(save: Save) -> Bool {
  var digests = recovery.digests_of(save)
  latest = digests.pop() else return false
  given_up = @unravelled.value.digests

  // After a crash, Granny may reply before the page has heard that her match was given up.
  given_up.has(latest)
    or (@her_deed is not none and not is_locked() and given_up.has(digests[digests.size - 1]))
}

// Deals a match at this level, or else a solo game.
pub fn start_over(level: Level?, given_up: Save) {
  deal(if level is some(chosen) { :open_match(chosen, fresh_tiles()) } else { new_bag() })
  @spare.set(@saved.value)
  @unravelled.change(it => it.digests.extend(recovery.digests_of(given_up)))
}

fn deal(opening: Turn) {
  hand.reset()
  @saved.set(History { turns: [opening] })
  viewpoint.reset()
}

fn new_bag() -> Turn { :open_bag(fresh_tiles()) }

fn fresh_tiles() -> Text { bag.shuffled(Random.below(1 << 40)) }

pub fn carry_on() { take_turn(new_bag()) }

pub fn fasten_off() { take_turn(:fasten_off) }

fn take_turn(turn: Turn) -> ignorable Bool {
  hand.clear_for_next_word()
  if not offer(turn) {
    remarks.make(:turn_not_taken)
    return false
  }

  true
}

// Returns false, and saves nothing, if the save is locked or is no longer the one that was shown,
// or if the turn is out of place.
fn offer(turn: Turn) -> Bool {
  shown = @saved.value
  catch_up()
  if is_locked() or @saved.value != shown or not history.may_follow(@contest, turn) { return false }

  add_turn(turn)
  true
}

fn add_turn(turn: Turn) {
  shown = @saved.value

  // A reply that's owed as the page opens leaves the spare alone, since that may be about to come
  // back with later turns.
  leaves_spare = @is_her_turn and shown == @save_on_opening

  // A change is made again if another tab saves meanwhile, which may have taken this very turn.
  @saved.change(it => if it == shown { it.turns.push(turn) })
  if not leaves_spare { @spare.set(@saved.value) }
}

// Every open tab tries this, and the first to save has taken her turn.
task let_granny_reply {
  run while @is_her_turn
  restart on @saved.value

  @stepped_while_she_thought = false
  await sleep(time_to_look)
  reply = history.her_reply(@contest else return)

  // A tab hears nothing from the others while she thinks, so this lets it catch up.
  await sleep(50ms)
  if offer(reply) { remarks.clear() }
}

pub fn note_arrow_key() { @stepped_while_she_thought = @is_her_turn }

task show_her_move {
  restart on @her_deed

  some(:moved(played)) = @her_deed else return
  if not @stepped_while_she_thought { viewpoint.show_word(played) }
  if played.loops_closed > 0 { blossom.open() }
}

pub fn play() {
  :playable(played) = hand.verdict else return
  made = if @contest is none {
    history.played(played.tiles, hand.yarn_in_use)
  } else {
    history.played_by(:you, played.tiles, hand.yarn_in_use)
  }

  if not take_turn(made) { return }
  remarks.make(:stitched(played))
  if played.loops_closed > 0 { celebrate() } else { viewpoint.show_word(played) }
}

fn celebrate() {
  corner = @game.loops.last() else return
  hand.take_newest_yarn()
  viewpoint.glide_to(corner_spot(corner))
  blossom.open()
}

pub fn newest_yarns(count: Int) -> Text {
  List
    .filled_by(count, back => yarn.numbered(@game.loops.size - back).name)
    .reversed()
    .join(" and ")
}

pub fn swap_rack() {
  if take_turn(if @contest is none { :swap_rack } else { :match_swap(:you) }) {
    remarks.make(:swapped)
  }
}

pub fn pass() {
  if take_turn(:match_pass(:you)) { remarks.make(:passed) }
}

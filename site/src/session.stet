// The save in the browser's storage, and the game that it replays as.
import storage
import ./hand
import ./picture/yarn
import ./rules/history { History, Turn }
import ./rules/matches { Taken }
import ./rules/save { Lock, Save, lock_on }
import ./rules/stock { Stock }

const save_key = "blanket"

// Another tab's turn changes the rack, so a word that's half laid has to go at once.
live slot =
  storage.slot(save_key, History {}, from_text: history.from_text, on.outside_change: hand.clear())

// The saved turns, or the last that could be read.
pub live saved = @slot.value

// The match against Granny, or none in a solo game.
pub live contest = @saved.replay_match()
pub live game = @contest?.game else @saved.replay()
pub live letters_to_come = @contest?.letters_to_come() else Stock(@game.bag)

pub live lock: Lock? = if @slot.is_unreadable {
  :unreadable
} else {
  lock_on(@saved, @game, @contest)
}

pub live is_your_turn = @lock is none and (@contest?.is_turn_of(:you) else true)
pub live is_her_turn = @lock is none and (@contest?.is_turn_of(:granny) else false)

// What Granny did, if hers is the latest turn.
pub live her_deed = if @contest?.turns.last() is some(Taken { by: :granny, deed }) {
  deed
} else {
  none
}

// Reads the save again, and returns it. A tab that was asleep hasn't heard what the others did, so
// call this before deciding anything by the save.
pub fn catch_up() -> ignorable Save {
  @slot.read_again()
  if @lock is some(:unreadable) and Storage.get(:local, save_key) is some(text) {
    :unreadable(text, @saved)
  } else {
    :readable(@saved)
  }
}

// These two are functions so that the claims in app.stet can name them.
pub fn is_locked() -> Bool { @lock is not none }

pub fn has_work_to_lose() -> Bool { is_locked() or @saved.move_count() > 0 }

// The claims in app.stet say who may call these two.
pub fn overwrite(replacement: History) { @slot.set(replacement) }

pub fn append(turn: Turn) {
  shown = @saved

  // A change is made again if another tab saves meanwhile, which may have taken this very turn.
  @slot.change(it => if it == shown { it.turns.push(turn) })
}

// The names of the yarns that the latest loops earned.
pub fn newest_yarns(count: Int) -> Text {
  List
    .filled_by(count, back => yarn.numbered(@game.loops.size - back).name)
    .reversed()
    .join(" and ")
}

// What the keyboard does. A letter spells, and the other keys are commands.
import browser
import widgets/shortcuts { Command }
import ./disk/point { Point }
import ./hand
import ./opponent
import ./turns

pub type Action = play | take_back | clear | turn | left | right | up | down | go_home

pub const commands = [
  Command { id: Action.play, label: "Stitch the word", keys: "enter" },
  Command { id: Action.turn, label: "Turn the word", keys: "space" },
  Command { id: Action.take_back, label: "Unpick a tile", keys: "backspace" },
  Command { id: Action.clear, label: "Unpick them all", keys: "escape" },
  Command { id: Action.left, label: "Go left", keys: "left" },
  Command { id: Action.right, label: "Go right", keys: "right" },
  Command { id: Action.up, label: "Go up", keys: "up" },
  Command { id: Action.down, label: "Go down", keys: "down" },
  Command { id: Action.go_home, label: "Back to the start", keys: "home" },
]

// A step takes longer the farther out it is. From this round on it can outlast a key's repeat, and
// the cursor would run on long after the key was let go. So a repeat that's this late is dropped.
const slow_round = 200
const overdue_ms = 500.0

var listener = shortcuts.Listener()

pub fn press(event: KeyEvent) {
  if letter_of(event) is some(letter) {
    event.prevent_default()
    hand.spell(letter)
  } else {
    action = action_of(event) else return
    if not is_overdue(event) { run(action) }
  }

  focus_board()
}

// Enter and Space belong to a button, if one has the focus.
pub fn press_on_controls(event: KeyEvent) {
  if event.key is "Enter" | " " and not event.target_is_self { event.stop_propagation() }
}

// After a button is clicked, Enter should stitch the word, and not press that button again.
pub fn follow_click(event: PointerEvent) {
  if event.click_count > 0 { focus_board() }
}

pub fn focus_board() { document.element("canvas#board").focus(prevent_scroll: true) }

fn action_of(event: KeyEvent) -> Action? { @listener.press(event, commands) }

fn is_overdue(event: KeyEvent) -> Bool {
  event.repeat
    and hand.draft.cursor.square.round() >= slow_round
    and window.performance.now() - event.time_stamp > overdue_ms
}

fn letter_of(event: KeyEvent) -> u8? {
  if event.ctrl or event.meta or event.alt { return none }
  if event.key.upper_ascii().bytes is [letter] and letter is 'A'..='Z' { letter } else { none }
}

fn run(action: Action) {
  match action {
    :play => turns.play()
    :take_back => hand.take_back()
    :clear => hand.clear()
    :turn => hand.turn()
    :left => step(Point { x: -1.0 })
    :right => step(Point { x: 1.0 })
    :up => step(Point { y: -1.0 })
    :down => step(Point { y: 1.0 })
    :go_home => hand.go_home()
  }
}

fn step(direction: Point) {
  opponent.note_arrow_key()
  hand.step(direction)
}

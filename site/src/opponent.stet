// When Granny takes her turn, and how the page shows it.
import ./blossom
import ./remarks
import ./rules/reply { her_reply }
import ./session
import ./turns
import ./viewpoint

// Granny leaves your move in view for this long, which is time for its flowers to open.
const time_to_look = 1s

// If so, the view stays with the cursor, since going to her word would turn a held arrow key aside.
var stepped_while_she_thought = false

// Every open tab tries this, and the first to save has taken her turn.
task let_granny_reply {
  run while session.is_her_turn
  restart on session.saved

  @stepped_while_she_thought = false
  await sleep(time_to_look)
  turn = her_reply(session.contest else return)

  // A tab hears nothing from the others while she thinks, so this lets it catch up.
  await sleep(50ms)
  if turns.offer(turn) { remarks.clear() }
}

pub fn note_arrow_key() { @stepped_while_she_thought = session.is_her_turn }

task show_her_move {
  restart on session.her_deed

  some(:moved(played)) = session.her_deed else return
  if not @stepped_while_she_thought { viewpoint.show_word(played) }
  if played.loops_closed > 0 { blossom.open() }
}

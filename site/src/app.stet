import widgets/dialog
import widgets/tooltips
import ./tools_view { Tools }
import ./bag_view { InTheBag, LettersToCome }
import ./basket_view { Words, Yarns }
import ./board_view { BoardView }
import ./keys
import ./hand_view { Hand }
import ./match_view { PlayGranny, Scoreboard }
import ./rules/history
import ./rules/question
import ./session
import ./spare
import ./turns

// These cover every handler and task, including any that's added later.
claim before turns.begin_blanket(_) {
  dialog.confirm returned true or session.has_work_to_lose returned false
}

// A yes counts only for the save that it was asked about.
claim before turns.begin_blanket(_) {
  question.still_stands returned true or session.has_work_to_lose returned false
}

// A tab that was asleep would get these two checks wrong, so it has to read the save again first.
claim before session.is_locked() { session.catch_up called }
claim before session.has_work_to_lose() { session.catch_up called }

claim before turns.add_turn(_) { session.is_locked returned false }
claim before turns.add_turn(added) { history.may_follow(turn: added) returned true }

claim never uses Storage.set except [
  turns.start_over,
  turns.begin_blanket,
  turns.add_turn,
  spare.recover,
]

view Page() {
  <main class="dark" on.keydown={keys.press(event)}>
    <header>
      <h1><small>"The Ever Ruffling "</small>"Crossword"</h1>
      <p>
        "Five squares meet at every corner, so there's more room the farther out you go. Drag the blanket and see."
      </p>
    </header>
    <div class="stage">
      <BoardView/>
      <Controls class="tools"><Tools/></Controls>
    </div>
    <Controls class="panel">
      if session.contest is some(contest) { <Scoreboard contest={contest}/> } else { <Tally/> }
      <Hand/>
      <PlayGranny/>
      <Yarns/>
      <Words/>
    </Controls>
    <LettersToCome/>
    <dialog.ConfirmDialog/>
    <tooltips.Tooltips/>
  </main>
}

// A group of buttons, which has to share the keyboard with the board.
view Controls(children: view(), ...div) {
  <div
    role="presentation"
    on.click={keys.follow_click(event)}
    on.keydown={keys.press_on_controls(event)}
    ...
  >
    children()
  </div>
}

view Tally() {
  <dl class="tally">
    <div><dt>"Score"</dt><dd>{session.game.score().with_commas()}</dd></div>
    <div><dt>"Loops"</dt><dd>"{session.game.loops.size}"</dd></div>
    <InTheBag/>
  </dl>
}

import widgets/tooltips
import ./basket_view { Words, Yarns }
import ./board_view { BoardView }
import ./keys
import ./hand_view { Hand }
import ./session

view Page() {
  <main class="dark" on.keydown={keys.press(event)}>
    <header>
      <h1><small>"The Ever Ruffling "</small>"Crossword"</h1>
      <p>
        "Five squares meet at every corner, so there's more room the farther out you go. Drag the blanket and see."
      </p>
    </header>
    <div class="stage"><BoardView/></div>
    <div
      class="panel"
      role="presentation"
      on.click={keys.follow_click(event)}
      on.keydown={keys.press_on_controls(event)}
    >
      <Tally/>
      <Hand/>
      <Yarns/>
      <Words/>
    </div>
    <tooltips.Tooltips/>
  </main>
}

view Tally() {
  <dl class="tally">
    <div><dt>"Score"</dt><dd>{session.game.score().with_commas()}</dd></div>
    <div><dt>"Loops"</dt><dd>"{session.game.loops.size}"</dd></div>
    <div><dt>"In the bag"</dt><dd>"{session.game.bag.size}"</dd></div>
  </dl>
}

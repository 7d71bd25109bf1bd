// The rack, the verdict on what's been laid out, and the buttons that act on it.
import icons { Icon }
import ./rack_view { Rack }
import ./rules/move { Move, rack_size }
import ./rules/scoring
import ./session

pub view Hand() {
  <section class="hand" aria-label="Your move">
    <Status/>
    <Rack/>
    <Actions/>
  </section>
}

view Status() {
  <p class="verdict" role="status">
    if not session.remark.is_empty() {
      {session.remark}
    } else if session.game.moves.is_empty() and session.draft.pinned.is_empty() {
      "These words are one square short of a loop. Fill the gap between A and O with a letter that makes a word with each."
    } else {
      match session.verdict {
        :playable(played) => <span class="good">{breakdown(played)}</span>
        :refused(reason) => <span class.bad={not session.draft.pinned.is_empty()}>{reason}</span>
      }
    }
  </p>
}

fn breakdown(played: Move) -> Text {
  var parts = played.words.map(word => "{word.text()} {word.points}")
  for _ in 0..played.loops_closed { parts.push("loop {scoring.loop_bonus}") }
  if played.tiles.size == rack_size { parts.push("whole rack {scoring.whole_rack_bonus}") }
  parts.join(" + ")
}

view Actions() {
  <div class="actions">
    <button class="primary" disabled={session.verdict is :refused(_)} on.click={session.play()}>
      if session.verdict is :playable(played) {
        "Stitch it for {played.points()}"
      } else {
        "Stitch it"
      }
    </button>
    <button class="ghost" on.click={session.turn()}><Icon name={icons.rotate_cw}/>"Turn"</button>
    <button class="ghost" disabled={session.draft.pinned.is_empty()} on.click={session.take_back()}>
      <Icon name={icons.delete}/>"Unpick"
    </button>
    <button class="ghost" on.click={rack_view.shuffle()}>
      <Icon name={icons.shuffle}/>"Shuffle"
    </button>
    <button class="ghost" disabled={session.game.bag.is_empty()} on.click={session.swap_rack()}>
      <Icon name={icons.repeat}/>"Swap"
    </button>
    <button class="ghost" on.click={session.give_hint()}>
      <Icon name={icons.lightbulb}/>"Hint"
    </button>
  </div>
}

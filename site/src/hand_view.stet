// The rack, the verdict on what's been laid out, and the buttons that act on it.
import icons { Icon }
import ./hand
import ./keys
import ./match_view
import ./questions
import ./rack_view { Rack }
import ./remarks { Remark }
import ./rules/move { Move, rack_size }
import ./rules/save { Lock }
import ./rules/scoring
import ./session
import ./tools_view
import ./turns

pub view Hand() {
  live has_ended = session.contest?.is_over() else session.game.is_finished()

  <section class="hand" aria-label="Your move">
    if session.lock is not none or @has_ended {
      <Standstill/>
    } else {
      <Status/>
      <Rack/>
      <Actions/>
    }
  </section>
}

// This takes the place of the rack, and of every remark but that the player was too late.
view Standstill() {
  if remarks.is_too_late and remarks.latest is some(remark) {
    <p class="verdict" role="alert">{wording(remark)}</p>
  }
  if session.lock is some(lock) {
    <Locked lock={lock}/>
  } else if session.contest is some(contest) {
    <match_view.Outcome contest={contest}/>
    <Afterward>
      <button class="primary" on.click={await questions.start_over(level: contest.level)}>
        "Rematch"
      </button>
    </Afterward>
  } else {
    <Finale/>
  }
}

view Locked(lock: Lock) {
  <p class="left-out" role="alert">
    match lock {
      :unreadable => {
        "Your saved blanket can't be read, so it's been left as it is. "
        "If a newer version of this page saved it, a reload may bring it back."
      }
      :refused_match_turn => {
        <b>"This match has a saved turn that the rules don't allow."</b>
        " It's shown as it stood before that, and the save has been left as it is. "
        "If a newer version of this page allows the turn, a reload may bring it back."
      }
      :refused_moves(count) => {
        them = if count == 1 { "it" } else { "them" }
        <b>
          "This blanket is missing {count.with_noun("saved move", "saved moves")} that the rules don't allow."
        </b>
        " The save has been left as it is. "
        "If a newer version of this page allows {them}, a reload may bring {them} back."
      }
    }
  </p>
  <button on.click={await questions.start_over()}>"Start afresh"</button>
}

view Status() {
  <p class="verdict" role="status">
    if remarks.latest is some(remark) {
      {wording(remark)}
    } else if session.is_her_turn {
      "Granny is thinking…"
    } else if session.her_deed is some(deed) and hand.draft.pinned.is_empty() {
      {match_view.report(deed)}
    } else if session.game.moves.is_empty() and hand.draft.pinned.is_empty() {
      "These words are one square short of a loop. Type or tap a tile that makes a word with both A and O, reading either way."
    } else {
      match hand.verdict {
        :playable(played) => <span class="good">{breakdown(played)}</span>
        :refused(reason) => <span class.bad={not hand.draft.pinned.is_empty()}>{reason}</span>
      }
    }
  </p>
}

fn wording(remark: Remark) -> Text {
  match remark {
    :stitched(played) => report_score(played)
    :swapped => "Your old tiles are at the bottom of the bag."
    :passed => "You passed."
    :no_hint => "These tiles don't make a word anywhere on the blanket."
    :square_taken => "That square already has a letter."
    :not_on_rack(letter) => "There's no {Char(letter)} left on your rack."
    :turn_not_taken => "The blanket has changed in another tab, so that turn wasn't taken."
    :not_unravelled => "The blanket has changed in another tab, so it wasn't unravelled."
  }
}

fn report_score(played: Move) -> Text {
  scored = "{played.main_word().text()} scores {played.points()}."
  if played.loops_closed == 0 { return scored }
  closed = if played.loops_closed == 1 { "a loop" } else { "{played.loops_closed} loops" }
  "{scored} You closed {closed}, and earned {session.newest_yarns(played.loops_closed)} yarn!"
}

fn breakdown(played: Move) -> Text {
  var parts = played.words.map(word => "{word.text()} {word.points}")
  for _ in 0..played.loops_closed { parts.push("loop {scoring.loop_bonus}") }
  if played.tiles.size == rack_size { parts.push("whole rack {scoring.whole_rack_bonus}") }
  parts.join(" + ")
}

view Actions() {
  <div class="actions">
    <button class="primary" disabled={hand.verdict is :refused(_)} on.click={turns.play()}>
      if hand.verdict is :playable(played) {
        "Stitch it for {played.points()}"
      } else {
        "Stitch it"
      }
    </button>
    <button class="ghost" on.click={hand.turn()}><Icon name={icons.rotate_cw}/>"Turn"</button>
    <button class="ghost" disabled={hand.draft.pinned.is_empty()} on.click={hand.take_back()}>
      <Icon name={icons.delete}/>"Unpick"
    </button>
    <button class="ghost" on.click={rack_view.shuffle()}>
      <Icon name={icons.shuffle}/>"Shuffle"
    </button>
    if session.contest is none { <SoloActions/> } else { <SwapOrPass/> }
  </div>
}

view SoloActions() {
  if session.game.bag.is_empty() {
    <button class="ghost" on.click={await questions.finish()}>
      <Icon name={icons.scissors}/>"Finish"
    </button>
  } else {
    <button class="ghost" on.click={turns.swap_rack()}>
      <Icon name={icons.repeat}/>"Swap"
    </button>
  }
  <button class="ghost" on.click={hand.give_hint()}>
    <Icon name={icons.lightbulb}/>"Hint"
  </button>
}

view SwapOrPass() {
  fn give_up_turn() {
    if session.game.bag.is_empty() { turns.pass() } else { turns.swap_rack() }

    // A button that's disabled would drop the focus, and the keys with it.
    keys.focus_board()
  }

  <button class="ghost" disabled={not session.is_your_turn} on.click={give_up_turn()}>
    if session.game.bag.is_empty() {
      <Icon name={icons.skip_forward}/>"Pass"
    } else {
      <Icon name={icons.repeat}/>"Swap"
    }
  </button>
}

view Finale() {
  <div class="finale" role="status">
    <h3>"Fastened off!"</h3>
    <p>
      "You stitched {session.game.moves.size.with_noun("word", "words")}, "
      "and earned {session.game.loops.size.with_noun("new yarn", "new yarns")}."
      if session.game.moves.max_by(played => played.points()) is some(best) {
        " Your best was {best.main_word().text()}, for {best.points()}."
      }
    </p>
  </div>
  <Afterward>
    <button class="primary" on.click={turns.carry_on()}>"Keep ruffling with a new bag"</button>
  </Afterward>
}

view Afterward(children: view()) {
  <div class="actions">
    children()
    <button class="ghost" on.click={await tools_view.save_picture()}>
      <Icon name={icons.camera}/>"Keep a picture"
    </button>
    <button class="ghost" on.click={await questions.start_over()}>
      <Icon name={icons.sparkles}/>"Start afresh"
    </button>
  </div>
}

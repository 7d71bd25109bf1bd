// The rack, the verdict on what's been laid out, and the buttons that act on it.
import icons { Icon }
import widgets/dialog
import ./keys
import ./match_view
import ./rack_view { Rack }
import ./rules/move { Move, rack_size }
import ./rules/save { Lock }
import ./rules/scoring
import ./session
import ./tools_view

pub view Hand() {
  <section class="hand" aria-label="Your move">
    if session.lock is some(lock) {
      <TooLate/>
      <Locked lock={lock}/>
    } else if session.contest is some(contest) and contest.is_over() {
      <TooLate/>
      <match_view.Outcome contest={contest}/>
      <Afterward>
        <button class="primary" on.click={await tools_view.start_over(level: contest.level)}>
          "Rematch"
        </button>
      </Afterward>
    } else if session.game.is_finished() {
      <TooLate/>
      <Finale/>
    } else {
      <Status/>
      <Rack/>
      <Actions/>
    }
  </section>
}

// This is the one remark that's made even where there's no rack.
view TooLate() {
  if session.was_too_late { <p class="verdict" role="alert">{session.remark}</p> }
}

view Locked(lock: Lock) {
  <p class="left-out" role="alert">
    match lock {
      :unreadable => {
        "Your saved blanket can't be read, so it's been left as it is. "
        "If a newer version of this page saved it, a reload may bring it back."
      }
      :refused_match_turn => {
        <b>"This match has a saved turn that the rules don't allow."</b>
        " It's shown as it stood before that, and the save has been left as it is. "
        "If a newer version of this page allows the turn, a reload may bring it back."
      }
      :refused_moves(count) => {
        them = if count == 1 { "it" } else { "them" }
        <b>
          "This blanket is missing {count.with_noun("saved move", "saved moves")} that the rules don't allow."
        </b>
        " The save has been left as it is. "
        "If a newer version of this page allows {them}, a reload may bring {them} back."
      }
    }
  </p>
  <button on.click={await tools_view.start_over()}>"Start afresh"</button>
}

view Status() {
  <p class="verdict" role="status">
    if not session.remark.is_empty() {
      {session.remark}
    } else if session.is_her_turn {
      "Granny is thinking…"
    } else if session.her_deed is some(deed) and session.draft.pinned.is_empty() {
      {match_view.report(deed)}
    } else if session.game.moves.is_empty() and session.draft.pinned.is_empty() {
      "These words are one square short of a loop. Type or tap a tile that makes a word with both A and O, reading either way."
    } else {
      match session.verdict {
        :playable(played) => <span class="good">{breakdown(played)}</span>
        :refused(reason) => <span class.bad={not session.draft.pinned.is_empty()}>{reason}</span>
      }
    }
  </p>
}

fn breakdown(played: Move) -> Text {
  var parts = played.words.map(word => "{word.text()} {word.points}")
  for _ in 0..played.loops_closed { parts.push("loop {scoring.loop_bonus}") }
  if played.tiles.size == rack_size { parts.push("whole rack {scoring.whole_rack_bonus}") }
  parts.join(" + ")
}

view Actions() {
  <div class="actions">
    <button class="primary" disabled={session.verdict is :refused(_)} on.click={session.play()}>
      if session.verdict is :playable(played) {
        "Stitch it for {played.points()}"
      } else {
        "Stitch it"
      }
    </button>
    <button class="ghost" on.click={session.turn()}><Icon name={icons.rotate_cw}/>"Turn"</button>
    <button class="ghost" disabled={session.draft.pinned.is_empty()} on.click={session.take_back()}>
      <Icon name={icons.delete}/>"Unpick"
    </button>
    <button class="ghost" on.click={rack_view.shuffle()}>
      <Icon name={icons.shuffle}/>"Shuffle"
    </button>
    if session.contest is none { <SoloActions/> } else { <SwapOrPass/> }
  </div>
}

view SoloActions() {
  if session.game.bag.is_empty() {
    <button class="ghost" on.click={await finish()}><Icon name={icons.scissors}/>"Finish"</button>
  } else {
    <button class="ghost" on.click={session.swap_rack()}>
      <Icon name={icons.repeat}/>"Swap"
    </button>
  }
  <button class="ghost" on.click={session.give_hint()}>
    <Icon name={icons.lightbulb}/>"Hint"
  </button>
}

view SwapOrPass() {
  fn give_up_turn() {
    if session.game.bag.is_empty() { session.pass() } else { session.swap_rack() }

    // A button that's disabled would drop the focus, and the keys with it.
    keys.focus_board()
  }

  <button class="ghost" disabled={not session.is_your_turn} on.click={give_up_turn()}>
    if session.game.bag.is_empty() {
      <Icon name={icons.skip_forward}/>"Pass"
    } else {
      <Icon name={icons.repeat}/>"Swap"
    }
  </button>
}

fn finish() {
  asked_about = session.catch_up()
  detail = "You'll give up the {session.game.rack.size.with_noun("tile", "tiles")} on your rack."
  if await dialog.confirm("Fasten off here?", detail: detail, accept: "Fasten off") {
    session.fasten_off(asked_about)
  }
}

view Finale() {
  <div class="finale" role="status">
    <h3>"Fastened off!"</h3>
    <p>
      "You stitched {session.game.moves.size.with_noun("word", "words")}, "
      "and earned {session.game.loops.size.with_noun("new yarn", "new yarns")}."
      if session.game.moves.max_by(played => played.points()) is some(best) {
        " Your best was {best.main_word().text()}, for {best.points()}."
      }
    </p>
  </div>
  <Afterward>
    <button class="primary" on.click={session.carry_on()}>"Keep ruffling with a new bag"</button>
  </Afterward>
}

view Afterward(children: view()) {
  <div class="actions">
    children()
    <button class="ghost" on.click={await tools_view.save_picture()}>
      <Icon name={icons.camera}/>"Keep a picture"
    </button>
    <button class="ghost" on.click={await tools_view.start_over()}>
      <Icon name={icons.sparkles}/>"Start afresh"
    </button>
  </div>
}

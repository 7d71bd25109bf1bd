// The two questions that come before something is given up. Other tabs can play on while one is
// open, so a yes counts only if the save is still the one that was asked about.
import browser
import widgets/dialog
import ./remarks
import ./rules/granny { Level }
import ./rules/question
import ./rules/save { Save }
import ./session
import ./turns

pub type Answer = yes(to_give_up: Save) | no | too_late

// The new blanket is a match if it's given a level. With nothing to lose, the yes is assumed.
pub fn start_over(level: Level? = none) -> ignorable Answer {
  asked_about = session.catch_up()
  detail = "This one's words, score and yarns will be lost."
  answer: Answer = if session.has_work_to_lose() {
    await ask(asked_about, "Start a new blanket?", detail, "Unravel it", is_destructive: true)
  } else {
    :yes(asked_about)
  }

  match answer {
    :yes(given_up) => turns.start_over(level, given_up)
    :no => {}
    :too_late => {
      remarks.make(:not_unravelled)
      await scroll_to_remark()
    }
  }

  answer
}

pub fn finish() {
  asked_about = session.catch_up()
  detail = "You'll give up the {session.game.rack.size.with_noun("tile", "tiles")} on your rack."
  match await ask(asked_about, "Fasten off here?", detail, "Fasten off") {
    :yes(_) => turns.fasten_off()
    :no => {}
    :too_late => remarks.make(:turn_not_taken)
  }
}

fn ask(
  asked_about: Save,
  title: Str,
  detail: Str,
  accept: Str,
  is_destructive: Bool = false,
) -> Answer {
  if not await dialog.confirm(
    title,
    detail: detail,
    accept: accept,
    is_destructive: is_destructive,
  ) {
    return :no
  }

  latest = session.catch_up()
  if question.still_stands(asked_about, latest) { :yes(latest) } else { :too_late }
}

// On a phone, the line above the rack may have been scrolled away.
fn scroll_to_remark() {
  await next_draw()
  document.element("p.verdict").scroll_into_view(block: :nearest)
}

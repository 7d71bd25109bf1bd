// How many tiles are in the bag, and the list of letters that opens from there.
import widgets/dialog
import ./rules/scoring
import ./rules/stock { LetterCount }
import ./session

// The list is drawn apart from its button, which is replaced if another tab starts or ends a match.
var is_open = false

// One term of a tally.
pub view InTheBag() {
  claim never uses Storage.set

  <div class="bag">
    <dt>
      <button class="plain" aria-haspopup="dialog" on.click={@is_open = true}>"In the bag"</button>
    </dt>
    <dd>"{session.game.bag.size}"</dd>
  </div>
}

pub view LettersToCome() {
  claim never uses Storage.set

  if @is_open {
    <dialog.Dialog class="to-come" aria-label="Letters to come" on.close={@is_open = false}>
      <header>
        <h2>"Letters to come"</h2>
        <button on.click={@is_open = false}>"Close"</button>
      </header>
      <p class="totals" role="status">{totals()}</p>
      if not session.game.bag.is_empty() { <Letters/> }
    </dialog.Dialog>
  }
}

fn totals() -> Text {
  if session.game.bag.is_empty() { return "The bag is empty." }
  vowels = session.letters_to_come.vowels.with_noun("vowel", "vowels")
  "{vowels} and {session.letters_to_come.consonants.with_noun("consonant", "consonants")}"
}

view Letters() {
  if session.contest is some(contest) and not contest.is_over() {
    <p class="with-hers">
      "Granny's {contest.her_tile_count()} tiles are counted with the bag's {contest.game.bag.size}, so that hers stay hidden."
    </p>
  }

  // Safari doesn't announce a list that has no bullets, unless it's given the role.
  <ul role="list">
    for entry in session.letters_to_come.letters key entry.letter { <Letter entry={entry}/> }
  </ul>
}

view Letter(entry: LetterCount) {
  (letter, points) = (Char(entry.letter), scoring.value(entry.letter))

  <li class.gone={entry.count == 0}>
    <span class="face" aria-hidden="true"><b>"{letter}"</b><small>"{points}"</small></span>
    <span class="count" aria-hidden="true">"{entry.count}"</span>
    <span class="sr-only">
      "{letter}: {entry.count} left, worth {points.with_noun("point", "points")}"
    </span>
  </li>
}

import widgets/dialog
import widgets/shortcuts
import ./keys
import ./rules/scoring
import ./words/lexicon

const two_letter_words = lexicon.words.filter(word => word.size == 2).join(" ")

pub view Help(on.close) {
  <dialog.Dialog class="help" aria-label="How to play" on.close={on.close()}>
    <header>
      <h2>"How to play"</h2>
      <button on.click={on.close()}>"Close"</button>
    </header>
    <p>
      "Crochet that gains stitches in every round has too much edge to lie flat, so it ruffles. "
      "This blanket does too. Its squares are all one size, and only look smaller toward the rim."
    </p>
    <Rules/>
    <h3>"Two-letter words"</h3>
    <p class="short-words">{two_letter_words}</p>
    <h3>"Keys"</h3>
    <shortcuts.Sheet commands={keys.commands}/>
  </dialog.Dialog>
}

view Rules() {
  <ul>
    <li>
      <b>"Lay a word. "</b>
      "Tap a square, and tap it again to turn the arrow. Then type, tap your tiles, or drag them in."
    </li>
    <li>
      <b>"Go straight. "</b>
      "A word passes through opposite sides of each square, and has to join the letters that are there."
    </li>
    <li>
      <b>"Spell either way. "</b>
      "There's no across or down here. Every run that you touch must be a word from one end or the other."
    </li>
    <li>
      <b>"Close loops. "</b>
      "Fill all five squares at a corner for a new yarn and {scoring.loop_bonus} points. "
      "A bud marks a corner that needs just one more."
    </li>
    <li>
      <b>"Catch beads. "</b>
      "A pearl triples a letter, and a gold bead doubles a word. "
      "Using all seven tiles adds {scoring.whole_rack_bonus}."
    </li>
  </ul>
}

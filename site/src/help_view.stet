import widgets/dialog
import widgets/shortcuts
import ./keys
import ./rules/granny { Level }
import ./rules/scoring
import ./words/lexicon

const two_letter_words = lexicon.words.filter(word => word.size == 2).join(" ")

pub view Help(on.close) {
  <dialog.Dialog class="help" aria-label="How to play" on.close={on.close()}>
    <header>
      <h2>"How to play"</h2>
      <button on.click={on.close()}>"Close"</button>
    </header>
    <p>
      "Crochet that gains stitches in every round has too much edge to lie flat, so it ruffles. "
      "This blanket does too. Its squares are all one size, and only look smaller toward the rim."
    </p>
    <Rules/>
    <h3>"Playing Granny"</h3>
    <MatchRules/>
    <h3>"Two-letter words"</h3>
    <p class="short-words">{two_letter_words}</p>
    <h3>"Keys"</h3>
    <shortcuts.Sheet commands={keys.commands}/>
  </dialog.Dialog>
}

view Rules() {
  <ul>
    <li>
      <b>"Lay a word. "</b>
      "Tap a square, and tap it again to turn the arrow. Then type, tap your tiles, or drag them in."
    </li>
    <li>
      <b>"Go straight. "</b>
      "A word passes through opposite sides of each square, and has to join the letters that are there."
    </li>
    <li>
      <b>"Spell either way. "</b>
      "There's no across or down here. Every run that you touch must be a word from one end or the other."
    </li>
    <li>
      <b>"Close loops. "</b>
      "Fill all five squares at a corner for a new yarn and {scoring.loop_bonus} points. "
      "A closed bud marks a corner that needs just one more, and points to the square."
    </li>
    <li>
      <b>"Catch beads. "</b>
      "A pearl triples a letter, and a gold bead doubles a word. "
      "Using all seven tiles adds {scoring.whole_rack_bonus}."
    </li>
    <li>
      <b>"Look in the bag. "</b>
      "Tap “In the bag” to see how many of each letter are still to come. Looking is free. "
      "In a match, Granny's tiles are counted with them, so that hers stay hidden."
    </li>
  </ul>
}

view MatchRules() {
  <ul>
    <li>
      <b>"Take turns. "</b>
      "Play Granny starts a match from one shared bag, and you go first. "
      "Swap costs your turn, and becomes Pass once the bag is empty. There are no hints."
    </li>
    <li>
      <b>"Pick her level. "</b>
      "She plays her best move within a limit: "
      for level in Level.all {
        if level.limit is some(most) {
          "{most} points for {level.title}, "
        } else {
          "and none for {level.title}. "
        }
      }
      "If every move is over it, she plays the lowest. Her letters are on dark diamonds."
    </li>
    <li>
      <b>"Mind the buds. "</b>
      "Whoever lays a corner's fifth letter gets its points, and a yarn that the other can't use."
    </li>
    <li>
      <b>"Finish ahead. "</b>
      "A match ends when one of you plays a last tile with the bag empty, or after four turns in a row without a move. "
      "You each then lose the value of the tiles on your own rack."
    </li>
  </ul>
}

// What the player has to show for their work: the yarns and the words.
import browser
import ./hand
import ./picture/yarn { Color }
import ./rules/matches { Player }
import ./rules/move { Move }
import ./session

pub view Yarns() {
  <section class="yarns">
    <h2>"Working in {yarn.numbered(hand.yarn_in_use).name}"</h2>
    <div>
      for number in hand.yarns {
        earned = yarn.numbered(number)
        <button
          class="plain"
          aria-label={earned.name}
          data-tip={earned.name}
          aria-pressed={number == hand.yarn_in_use}
          on.click={hand.choose_yarn(number)}
        >
          <Ball color={earned.color}/>
        </button>
      }
      <p>"Fill all five squares at a corner to earn the next color."</p>
    </div>
  </section>
}

view Ball(color: Color) {
  <svg viewBox="0 0 40 40" aria-hidden="true">
    <circle cx="20" cy="20" r="19" fill="hsl({color.hue} {color.saturation}% {color.lightness}%)"/>
    <path d="M5 31Q14 12 31 5M9 35Q18 16 35 9M14 38Q22 21 38 14M2 18Q6 19 9 23M5 10Q11 12 14 17M11 4Q17 7 19 12M19 2Q23 4 25 8M19 30Q22 33 23 38M23 25Q28 29 29 36M28 21Q33 24 35 31"/>
  </svg>
}

pub view Words() {
  <section class="words">
    <h2>
      if session.contest is none { "Your words" } else { "Words" }
    </h2>
    if session.game.moves.is_empty() {
      <p>"They'll be listed here, so you can find them again."</p>
    }
    <ul>
      if session.contest is some(contest) {
        for at, turn in reverse contest.turns key at {
          if turn.deed is :moved(played) { <Word played={played} by={turn.by}/> }
        }
      } else {
        for at, played in reverse session.game.moves key at { <Word played={played}/> }
      }
    </ul>
  </section>
}

view Word(played: Move, by: Player? = none) {
  fn show() {
    hand.go_to_word(played)

    // On a phone, the words are a long way below the disk.
    document.element("canvas#board").scroll_into_view(block: :nearest)
  }

  <li>
    <button
      class="plain"
      class.hers={by == :granny}
      style.--hue={yarn.numbered(played.yarn).color.hue}
      on.click={show()}
    >
      if by is some(player) { <small>"{player.title}: "</small> }
      {played.main_word().text()}<small>" {played.points()}"</small>
    </button>
  </li>
}

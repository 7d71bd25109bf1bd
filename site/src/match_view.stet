// What a match adds to the page.
import browser
import icons { Icon }
import widgets/dialog
import ./bag_view { InTheBag }
import ./questions
import ./remarks
import ./rules/granny { Level }
import ./rules/matches { Deed, Match, Player }
import ./rules/move { Move, rack_size }
import ./session

pub view PlayGranny() {
  var is_choosing = false

  action start(level: Level) {
    skip if running

    @is_choosing = false
    shows_match = match await questions.start_over(level: level) {
      :yes(_) => true
      // Cancel goes back to a match too, unless that would scroll an earlier warning away.
      :no => session.contest is not none and not remarks.is_too_late
      :too_late => false
    }

    if not shows_match { return }

    // On a phone, this button is a long way below the blanket.
    await next_draw()
    document.element("dl.scoreboard").scroll_into_view(block: :nearest)
    document.element("canvas#board").scroll_into_view(block: :nearest)
  }

  <button class="challenge" on.click={@is_choosing = true}>
    <Icon name={icons.glasses}/>"Play Granny"
  </button>
  if @is_choosing {
    <dialog.Dialog class="levels" aria-label="Choose a level" on.close={@is_choosing = false}>
      <h2>"How hard should Granny try?"</h2>
      for level in Level.all {
        <div>
          <button class="primary" on.click={start(level)}>{level.title}</button>
          <p>
            if level.limit is some(most) {
              "She keeps to {most} points a move, if she can."
            } else {
              "She plays the best move there is."
            }
          </p>
        </div>
      }
      <button on.click={@is_choosing = false}>"Close"</button>
    </dialog.Dialog>
  }
}

pub view Scoreboard(contest: Match) {
  <dl class="tally scoreboard">
    <div class.next={session.is_your_turn}>
      <dt>"You"</dt>
      <dd>{signed(contest.score(:you))}<small>" ({loops(contest, :you)})"</small></dd>
    </div>
    <div class.next={session.is_her_turn}>
      <dt>"{contest.level.title} Granny"</dt>
      <dd>
        {signed(contest.score(:granny))}
        <small>
          " ({loops(contest, :granny)}, {contest.her_tile_count().with_noun("tile", "tiles")})"
        </small>
      </dd>
    </div>
    <InTheBag/>
  </dl>
}

fn loops(contest: Match, player: Player) -> Text {
  contest.loops_of(player).with_noun("loop", "loops")
}

fn signed(points: Int) -> Text { points.with_commas().replace("-", "−") }

pub view Outcome(contest: Match) {
  <div class="finale outcome" role="status">
    if session.her_deed is some(deed) { <p>{report(deed)}</p> }
    <h3>
      match contest.leader() {
        some(:you) => "You win!"
        some(:granny) => "Granny wins!"
        none => "It's a draw!"
      }
    </h3>
    for player in Player.all {
      <p class="sum">
        <b>"{player.title}: "</b>
        "{contest.stitched(player)} − {contest.forfeit(player)} = {signed(contest.score(player))}"
        <small>" {leftovers(contest.tiles_left(player))}"</small>
      </p>
    }
  </div>
}

fn leftovers(tiles: [u8]) -> Text {
  if tiles.is_empty() { return "No tiles left" }
  "Tiles left: {tiles.map(letter => "{Char(letter)}").join(" ")}"
}

// What Granny has just done.
pub fn report(deed: Deed) -> Text {
  match deed {
    :moved(played) => report_move(played)
    :swapped => "Granny swapped her tiles."
    :passed => "Granny passed."
  }
}

fn report_move(played: Move) -> Text {
  var extras = played.words[1..].map(word => word.text())
  if played.loops_closed == 1 { extras.push("a loop") }
  if played.loops_closed > 1 { extras.push("{played.loops_closed} loops") }
  if played.tiles.size == rack_size { extras.push("her whole rack") }
  aside = if extras.is_empty() { "" } else { ", with {listed(extras)}," }
  said = "Granny played {played.main_word().text()}{aside} for {played.points()}."
  if played.loops_closed == 0 { return said }
  "{said} She earned {session.newest_yarns(played.loops_closed)} yarn."
}

fn listed(items: [Text]) -> Text {
  last = items.size - 1
  if last == 0 { items[0] } else { "{items[..last].join(", ")} and {items[last]}" }
}

// What a match adds to the page.
import ./rules/matches { Deed, Match, Player }
import ./rules/move { Move, rack_size }
import ./session

pub view Scoreboard(contest: Match) {
  <dl class="tally scoreboard">
    <div class.next={session.is_your_turn}>
      <dt>"You"</dt>
      <dd>{signed(contest.score(:you))}<small>" {loops(contest, :you)}"</small></dd>
    </div>
    <div class.next={session.is_her_turn}>
      <dt>"{contest.level.title} Granny"</dt>
      <dd>
        {signed(contest.score(:granny))}
        <small>
          " {loops(contest, :granny)}, {contest.her_tile_count().with_noun("tile", "tiles")}"
        </small>
      </dd>
    </div>
    <div><dt>"In the bag"</dt><dd>"{contest.game.bag.size}"</dd></div>
  </dl>
}

fn loops(contest: Match, player: Player) -> Text {
  contest.loops_of(player).with_noun("loop", "loops")
}

fn signed(points: Int) -> Text { points.with_commas().replace("-", "−") }

// What Granny has just done.
pub fn report(deed: Deed) -> Text {
  match deed {
    :moved(played) => report_move(played)
    :swapped => "Granny swapped her tiles."
    :passed => "Granny passed."
  }
}

fn report_move(played: Move) -> Text {
  var extras = played.words[1..].map(word => word.text())
  if played.loops_closed == 1 { extras.push("a loop") }
  if played.loops_closed > 1 { extras.push("{played.loops_closed} loops") }
  if played.tiles.size == rack_size { extras.push("her whole rack") }
  aside = if extras.is_empty() { "" } else { ", with {listed(extras)}," }
  said = "Granny played {played.main_word().text()}{aside} for {played.points()}."
  if played.loops_closed == 0 { return said }
  "{said} She earned {session.newest_yarns(played.loops_closed)} yarn."
}

fn listed(items: [Text]) -> Text {
  last = items.size - 1
  if last == 0 { items[0] } else { "{items[..last].join(", ")} and {items[last]}" }
}

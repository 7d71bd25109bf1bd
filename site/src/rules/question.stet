// A question can stay open while other tabs play on. This decides if a yes still answers it.
import ./history { History, Turn }

// A save that can't be read is known only by its text.
pub type Save = readable(History) | unreadable(Text)

pub fn still_stands(asked_about: Save, now: Save) -> Bool {
  // A yes is never taken for another blanket, or for one in which the player has gone on.
  claim if result and now is :readable(latest) {
    asked_about is :readable(shown)
      and shown.turns.is_prefix_of(latest.turns)
      and every at in shown.turns.size..latest.turns.size { is_grannys(latest.turns[at]) }
  }

  // Nobody can tell whose turns are in a save that can't be read, so any change to it counts.
  claim if now is :unreadable(_) { result == (now == asked_about) }

  // It's taken if nothing has happened, or nothing but Granny's reply.
  claim if now == asked_about { result }
  claim if asked_about is :readable(shown) and now is :readable(latest) {
    if latest.turns.last() is some(reply) and is_grannys(reply) {
      if latest.turns == shown.turns + [reply] { result }
    }
  }

  (:readable(shown), :readable(latest)) = (asked_about, now) else return now == asked_about
  latest.turns.starts_with(shown.turns)
    and latest.turns[shown.turns.size..].all(turn => turn.player() == :granny)
}

spec fn is_grannys(turn: Turn) -> Bool {
  turn is :match_play(:granny, _, _) | :match_swap(:granny) | :match_pass(:granny)
}

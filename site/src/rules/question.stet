// A question can stay open while other tabs play on. This decides if a yes still answers it.
import ./history { Turn }
import ./save { Save }

pub fn still_stands(asked_about: Save, now: Save) -> Bool {
  // A yes is never taken for another blanket, or for one in which the player has gone on.
  claim if result and now is :readable(latest) {
    asked_about is :readable(shown)
      and shown.turns.is_prefix_of(latest.turns)
      and every at in shown.turns.size..latest.turns.size { is_grannys(latest.turns[at]) }
  }

  // Nobody can tell whose turns are in a save that can't be read, so any change to it counts.
  claim if now is :unreadable(text, _) {
    result == (asked_about is :unreadable(asked_text, _) and asked_text == text)
  }

  // It's taken if nothing has happened, or nothing but Granny's reply.
  claim if now == asked_about { result }
  claim if asked_about is :readable(shown) and now is :readable(latest) {
    if latest.turns.last() is some(reply) and is_grannys(reply) {
      if latest.turns == shown.turns + [reply] { result }
    }
  }

  match (asked_about, now) {
    (:readable(shown), :readable(latest)) => latest.turns.starts_with(shown.turns)
      and latest.turns[shown.turns.size..].all(turn => turn.player() == :granny)
    (:unreadable(asked_text, _), :unreadable(text, _)) => asked_text == text
    else => false
  }
}

spec fn is_grannys(turn: Turn) -> Bool {
  turn is :match_play(:granny, _, _) | :match_swap(:granny) | :match_pass(:granny)
}

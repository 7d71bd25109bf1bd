import ./board { along, east }
import ./history { Turn, open_sharp, played, played_by, your_h }

fn lock_after(turns: List<Turn>) -> Lock? {
  saved = History { turns }
  contest = saved.replay_match()
  lock_on(saved, contest?.game else saved.replay(), contest)
}

test "a solo game is locked by its refused moves, and by no other refused turn" {
  (h, v) = (played(along(east, "H"), 0), played(along(east, "V"), 0))
  expect lock_after([]) is none and lock_after([:open_bag("HV"), :swap_rack, h]) is none
  expect lock_after([:open_bag("HV"), v]) == :refused_moves(1)
  expect lock_after([:open_bag("HV"), v, h, h]) == :refused_moves(2)
}

test "a match is locked by any turn that's refused" {
  refused: Turn = each(played_by(:granny, along(east, "..M"), 0), Turn.match_pass(:granny))
  expect lock_after([open_sharp]) is none and lock_after([open_sharp, your_h]) is none
  expect lock_after([open_sharp, your_h, refused]) == :refused_match_turn
}

import test_tabs { BrowserTab, css, open_tab, wait }
import ./helpers {
  at_first, canvas, click_at, expect_one_move_each, from_later_release, open_game, open_sharp_match,
  press_keys, rack, replace_save, saved_text, saved_turns, solo_bag, solo_move, tally, verdict,
  wait_for_granny, with_hat, with_refused_move, with_turn,
}
import ./rules/board { along }
import ./rules/game { first_corner }
import ./rules/history { played_by, text_of, your_h }

with test_tabs

// A browser that's killed loses its latest writes, which leaves `on_disk` as the save. Only what's
// in :unsent is put back, a moment after the page opens.
fn kill_and_reopen(tab: BrowserTab, on_disk: Text?, moment: Duration = 0s) {
  lasting = tab.stored_keys(:unsent).map(key => (key, tab.stored(:unsent, key)))
  replace_save(tab, on_disk, is_heard: false)
  for (key, _) in lasting { tab.store(:unsent, key, none, is_heard: false) }
  tab.reload()

  if moment > 0s { wait(moment) }

  // Nothing is put back over a newer write.
  expect tab.stored_keys(:unsent) == []
  for (key, text) in lasting { tab.store(:unsent, key, text) }
}

test "the latest moves outlast a browser that's killed" {
  tab = open_game("HTEM")
  on_disk = each(saved_text(tab), none)
  press_keys(tab, "h enter t enter")
  kill_and_reopen(tab, on_disk)
  expect tally(tab) == "35 1 0" and rack(tab) == "EM"
  tab.reload()
  expect tally(tab) == "35 1 0"
}

test "what comes back after a crash never replaces another game, or one that can't be read" {
  tab = open_game("HTEM")
  text: Text = each(with_hat, from_later_release)
  press_keys(tab, "m enter t enter")
  kill_and_reopen(tab, text)
  expect saved_text(tab) == text
}

test "a spare copy adds nothing to a save that has a refused move" {
  tab = open_game("HTE")
  replace_save(tab, with_refused_move)
  tab.store(:unsent, "spare", with_turn(with_refused_move, `"swap_rack"`))
  kill_and_reopen(tab, with_refused_move)
  expect saved_text(tab) == with_refused_move
}

test "a blanket that's unravelled isn't brought back by another tab, or by a crash" {
  first = open_game("HTEM")
  second = open_tab("/")
  press_keys(first, "h enter")
  first.click("New blanket")
  first.click("Unravel it")
  expect tally(second) == "0 0 73"
  second.close()
  kill_and_reopen(first, saved_text(first))
  expect tally(first) == "0 0 73"
}

fn unravel(tab: BrowserTab) {
  tab.click("New blanket")
  if tab.is_visible("Unravel it") { tab.click("Unravel it") }
}

fn play_a_hint(tab: BrowserTab) {
  tab.click("Hint")
  tab.press("enter")
}

fn showing(tab: BrowserTab) -> Text {
  "{tally(tab)} {rack(tab)} {tab.texts(css(".words li")).size}"
}

test "a new blanket outlasts a crash that brings back the one that was unravelled" {
  set_time_limit(120s)
  tab = open_game("HTEM")
  press_keys(tab, "h enter")
  on_disk = saved_text(tab)
  unravel(tab)
  moves = each(2, 0)
  for _ in 0..moves { play_a_hint(tab) }
  latest = showing(tab)
  expect latest.ends_with(" {moves}") and latest.starts_with("0 0 73") == (moves == 0)
  kill_and_reopen(tab, on_disk)
  expect showing(tab) == latest
  tab.reload()
  expect showing(tab) == latest
}

type Step = move | swap | afresh

const sessions: List<List<Step>> = [
  [:swap, :move, :afresh, :move, :afresh, :swap],
  [:afresh, :afresh],
  [:afresh, :move, :afresh, :afresh, :move],
]

test "however many writes a crash takes, the latest blanket comes back with all its turns" {
  set_time_limit(240s)
  (first, steps) = each(
    (with_hat, sessions[0]),
    (with_refused_move, sessions[1]),
    (from_later_release, sessions[2]),
  )
  tab = open_game(solo_bag)
  replace_save(tab, first)
  var earlier: List<Text?> = [none]
  for step in steps {
    earlier.push(saved_text(tab))
    match step {
      :move => play_a_hint(tab)
      :swap => tab.click("Swap")
      :afresh => unravel(tab)
    }
  }

  latest = saved_text(tab)
  for on_disk in earlier.reversed() {
    kill_and_reopen(tab, on_disk)
    expect saved_text(tab) == latest
  }
}

test "the new blanket comes back even if the spare was never lost" {
  set_time_limit(120s)
  tab = open_game("HTEM")
  if each(true, false) { press_keys(tab, "h enter") }
  on_disk = saved_text(tab)
  unravel(tab)
  latest = saved_text(tab)
  replace_save(tab, on_disk, is_heard: false)
  tab.reload()
  expect saved_text(tab) == latest
}

test "giving up one blanket doesn't give up another, however like it" {
  set_time_limit(120s)
  tab = open_game("HTEM")
  press_keys(tab, "h enter")
  unravel(tab)
  replace_save(tab, from_later_release)
  unravel(tab)
  play_a_hint(tab)
  for text in [
    with_hat,
    text_of([:open_bag("HTEM"), solo_move("M")]),
    text_of([:open_bag("HTEM"), solo_move("H"), solo_move("..T")]),
    text_of([:open_bag("HTEM"), solo_move("H"), solo_move("V")]),
    with_turn(from_later_release, `"pass"`),
  ] {
    kill_and_reopen(tab, text)
    tab.reload()
    expect saved_text(tab) == text
  }
}

test "her reply outlasts a crash that takes it from the save" {
  tab = open_sharp_match()
  press_keys(tab, "h enter")
  on_disk = saved_text(tab)
  wait_for_granny()
  kill_and_reopen(tab, on_disk)
  expect_one_move_each(tab)
  wait_for_granny()
  expect_one_move_each(tab)
}

test "however late the spare comes back, a reply that she makes again costs no later turn" {
  set_time_limit(120s)
  tab = open_sharp_match()
  press_keys(tab, "h enter")
  on_disk = saved_text(tab)
  wait_for_granny()
  tab.click("Swap")
  wait_for_granny()
  latest = saved_turns(tab)
  kill_and_reopen(tab, on_disk, moment: each(500ms, 5s))
  wait_for_granny()
  expect saved_turns(tab) == latest and latest.size == 5
}

test "a reply that Granny makes after a crash doesn't cost the blanket that replaced her match" {
  tab = open_sharp_match(turns: [your_h])
  on_disk = saved_text(tab)
  unravel(tab)
  latest = saved_turns(tab)
  kill_and_reopen(tab, on_disk, moment: 5s)
  expect saved_turns(tab) == latest and tally(tab) == "0 0 73"
}

// Sharp would do better than HA now.
test "the move that she made comes back from the spare, whether or not that was lost" {
  set_time_limit(120s)
  tab = open_sharp_match(turns: [:match_swap(:you)])
  on_disk = saved_text(tab)
  latest = saved_turns(tab) + [played_by(:granny, along(first_corner, "H"), 0)]
  tab.store(:unsent, "spare", text_of(latest), is_heard: false)
  if each(true, false) { kill_and_reopen(tab, on_disk, moment: 500ms) } else { tab.reload() }
  wait_for_granny()
  expect saved_turns(tab) == latest and verdict(tab).contains(" for 28.")
}

test "giving up a save that can't be read also gives up the blanket that was shown for it" {
  tab = open_game("HTEM")
  press_keys(tab, "h enter")
  on_disk = saved_text(tab)
  replace_save(tab, from_later_release)
  unravel(tab)
  latest = saved_turns(tab)
  kill_and_reopen(tab, on_disk)
  expect saved_turns(tab) == latest
}

test "the view doesn't go to Granny's word in a match that the spare replaces as the page opens" {
  tab = open_sharp_match(turns: [your_h])
  wait_for_granny()
  on_disk = saved_text(tab)
  unravel(tab)
  replace_save(tab, on_disk, is_heard: false)
  tab.reload()
  wait_for_granny()
  click_at(tab, at_first(:center))
  expect tally(tab) == "0 0 73" and tab.name_of(canvas).ends_with("in round 0.")
}

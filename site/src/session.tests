import test_tabs { BrowserTab, css, open_tab, wait }
import ./helpers { at_first, canvas, click_at, from_later_release, open_game, open_sharp_match, point_at, press_keys, rack, replace_save, saved_text, saved_turns, solo_bag, solo_move, standing, tally, verdict, wait_for_granny, with_hat, with_refused_move, with_turn }
import ./rules/board { along }
import ./rules/game { first_corner }
import ./rules/history { SavedTile, Turn, open_sharp, played, played_by, text_of, your_h }

with test_tabs

test "a save that can't be read is still there after a visit" {
  tab = open_game("HTE")
  replace_save(tab, from_later_release)
  tab.reload()
  expect saved_text(tab) == from_later_release
}

test "a tab that slept through a move doesn't score a word on the square that it took" {
  tab = open_game(solo_bag)
  replace_save(tab, with_hat, is_heard: false)
  press_keys(tab, "m enter")
  expect verdict(tab) == "The blanket has changed in another tab, so that turn wasn't taken."
  expect tally(tab) == "31 1 7" and saved_text(tab) == with_hat
}

type Deed = reload | stitch | swap | new_blanket

test "whatever is saved, and whatever the player does short of saying yes, the save only grows" {
  set_time_limit(240s)
  text: Text = each(with_hat, with_refused_move, from_later_release)
  tab = open_game(solo_bag)
  is_heard = each(true, false)
  replace_save(tab, text, is_heard: is_heard)
  match each(Deed.all) {
    :reload => tab.reload()
    :stitch => press_keys(tab, "m enter")
    :swap => if tab.is_visible("Swap") { tab.click("Swap") }
    :new_blanket => tab.click("New blanket")
  }

  expect saved_text(tab) is some(now) and now.starts_with(text[..text.size - 2])

  // A turn is only ever taken in a game that the player was shown.
  if not is_heard { expect saved_text(tab) == text }
}

// In the last of these, the rack is empty, so a new bag is the turn that would come next.
const lockable: List<List<Turn>> = [
  [:open_bag(solo_bag), solo_move("C")],
  [:open_bag("HTE"), solo_move("H"), solo_move("T")],
  [:open_bag("HTE"), played(along(first_corner, "H"), 7), :fasten_off],
]

test "no key or button adds to a save that has a refused move" {
  set_time_limit(240s)
  text = text_of(each(lockable))
  tab = open_game(solo_bag)
  replace_save(tab, text)
  if each(true, false) { tab.reload() }
  click_at(tab, at_first(:center))
  press_keys(tab, "h enter t enter space e backspace escape")
  for label in ["Lay H", "Lay T", "Hint", "Swap", "Finish", "Fasten off"] {
    if tab.is_visible(label) { tab.click(label) }
  }

  if tab.is_visible("Keep ruffling with a new bag") { tab.click("Keep ruffling with a new bag") }
  expect saved_text(tab) == text
}

type Underway = half_laid | dragging | finishing

test "nor does a turn that was under way when the lock came" {
  set_time_limit(120s)
  tab = open_game("HTE")
  underway = each(Underway.all)
  match underway {
    :half_laid => tab.press("h")
    :dragging => {
      tab.point_at("Lay H", 10, 10)
      tab.pointer_down()
      point_at(tab, at_first(:center))
    }
    :finishing => tab.click("Finish")
  }

  refused = text_of([:open_bag("HTE"), played(along(first_corner, "E"), 7)])
  text: Text = each(refused, from_later_release)
  replace_save(tab, text, is_heard: each(true, false))
  if underway == :dragging { tab.pointer_up() }
  if underway == :finishing { tab.click("Fasten off") } else { tab.press_in(canvas, "enter") }
  expect saved_text(tab) == text
}

// A browser that's killed loses its latest writes, which leaves `on_disk` as the save. Only what's
// in :unsent is put back, a moment after the page opens.
fn kill_and_reopen(tab: BrowserTab, on_disk: Text?, moment: Duration = 0s) {
  lasting = tab.stored_keys(:unsent).map(key => (key, tab.stored(:unsent, key)))
  replace_save(tab, on_disk, is_heard: false)
  for (key, _) in lasting { tab.store(:unsent, key, none, is_heard: false) }
  tab.reload()

  if moment > 0s { wait(moment) }

  // Nothing is put back over a newer write.
  expect tab.stored_keys(:unsent) == []
  for (key, text) in lasting { tab.store(:unsent, key, text) }
}

test "the latest moves outlast a browser that's killed" {
  tab = open_game("HTEM")
  on_disk = each(saved_text(tab), none)
  press_keys(tab, "h enter t enter")
  kill_and_reopen(tab, on_disk)
  expect tally(tab) == "35 1 0" and rack(tab) == "EM"
  tab.reload()
  expect tally(tab) == "35 1 0"
}

test "what comes back after a crash never replaces another game, or one that can't be read" {
  tab = open_game("HTEM")
  text: Text = each(with_hat, from_later_release)
  press_keys(tab, "m enter t enter")
  kill_and_reopen(tab, text)
  expect saved_text(tab) == text
}

test "a spare copy adds nothing to a save that has a refused move" {
  tab = open_game("HTE")
  replace_save(tab, with_refused_move)
  tab.store(:unsent, "spare", with_turn(with_refused_move, `"swap_rack"`))
  kill_and_reopen(tab, with_refused_move)
  expect saved_text(tab) == with_refused_move
}

test "a blanket that's unravelled isn't brought back by another tab, or by a crash" {
  first = open_game("HTEM")
  second = open_tab("/")
  press_keys(first, "h enter")
  first.click("New blanket")
  first.click("Unravel it")
  expect tally(second) == "0 0 73"
  second.close()
  kill_and_reopen(first, saved_text(first))
  expect tally(first) == "0 0 73"
}

fn unravel(tab: BrowserTab) {
  tab.click("New blanket")
  if tab.is_visible("Unravel it") { tab.click("Unravel it") }
}

fn play_a_hint(tab: BrowserTab) {
  tab.click("Hint")
  tab.press("enter")
}

fn showing(tab: BrowserTab) -> Text {
  "{tally(tab)} {rack(tab)} {tab.texts(css(".words li")).size}"
}

test "a new blanket outlasts a crash that brings back the one that was unravelled" {
  set_time_limit(120s)
  tab = open_game("HTEM")
  press_keys(tab, "h enter")
  on_disk = saved_text(tab)
  unravel(tab)
  moves = each(2, 0)
  for _ in 0..moves { play_a_hint(tab) }
  latest = showing(tab)
  expect latest.ends_with(" {moves}") and latest.starts_with("0 0 73") == (moves == 0)
  kill_and_reopen(tab, on_disk)
  expect showing(tab) == latest
  tab.reload()
  expect showing(tab) == latest
}

type Step = move | swap | afresh

const sessions: List<List<Step>> = [
  [:swap, :move, :afresh, :move, :afresh, :swap],
  [:afresh, :afresh],
  [:afresh, :move, :afresh, :afresh, :move],
]

test "however many writes a crash takes, the latest blanket comes back with all its turns" {
  set_time_limit(240s)
  (first, steps) = each(
    (with_hat, sessions[0]),
    (with_refused_move, sessions[1]),
    (from_later_release, sessions[2]),
  )
  tab = open_game(solo_bag)
  replace_save(tab, first)
  var earlier: List<Text?> = [none]
  for step in steps {
    earlier.push(saved_text(tab))
    match step {
      :move => play_a_hint(tab)
      :swap => tab.click("Swap")
      :afresh => unravel(tab)
    }
  }

  latest = saved_text(tab)
  for on_disk in earlier.reversed() {
    kill_and_reopen(tab, on_disk)
    expect saved_text(tab) == latest
  }
}

test "the new blanket comes back even if the spare was never lost" {
  set_time_limit(120s)
  tab = open_game("HTEM")
  if each(true, false) { press_keys(tab, "h enter") }
  on_disk = saved_text(tab)
  unravel(tab)
  latest = saved_text(tab)
  replace_save(tab, on_disk, is_heard: false)
  tab.reload()
  expect saved_text(tab) == latest
}

test "giving up one blanket doesn't give up another, however like it" {
  set_time_limit(120s)
  tab = open_game("HTEM")
  press_keys(tab, "h enter")
  unravel(tab)
  replace_save(tab, from_later_release)
  unravel(tab)
  play_a_hint(tab)
  for text in [
    with_hat,
    text_of([:open_bag("HTEM"), solo_move("M")]),
    text_of([:open_bag("HTEM"), solo_move("H"), solo_move("..T")]),
    text_of([:open_bag("HTEM"), solo_move("H"), solo_move("V")]),
    with_turn(from_later_release, `"pass"`),
  ] {
    kill_and_reopen(tab, text)
    tab.reload()
    expect saved_text(tab) == text
  }
}

test "a save with a square that's impossibly far out doesn't stop the page" {
  too_far = SavedTile { path: List.filled(100_000, 0), letter: 'H' }
  tab = open_game("HTE", turns: [Turn.play([too_far], 0)])
  tab.click("New blanket")
  tab.click("Unravel it")
  expect tally(tab) == "0 0 73"
}

test "however far out a forged tile is, the page opens and says that something's wrong" {
  set_time_limit(120s)
  path = List.filled(each(1, 2_500, 2_501, 10_000), 0)
  tab = open_game("HTE", turns: [Turn.play([SavedTile { path, letter: 'H' }], 0)])
  expect tab.count(css(".left-out")) == 1
}

fn expect_one_move_each(tab: BrowserTab) {
  expect standing(tab) == "28 (1 loop) | 67 (1 loop, 7 tiles) | 2" and saved_turns(tab).size == 3
  expect verdict(tab).starts_with("Granny played TRUDGE") and rack(tab) == "TEMABCF"
}

test "if the page closes before her reply, she replies when it opens, and only once" {
  tab = open_sharp_match()
  press_keys(tab, "h enter")
  for _ in 0..2 {
    tab.reload()
    wait_for_granny()
    expect_one_move_each(tab)
  }
}

test "with three tabs open, she takes one turn, and each of them shows it" {
  set_time_limit(120s)
  tabs = [open_sharp_match(), open_tab("/"), open_tab("/")]
  for tab in tabs { tab.set_reduced_motion(true) }
  press_keys(tabs[0], "h enter")
  press_keys(tabs[1], "t enter")
  wait_for_granny()
  for tab in tabs { expect_one_move_each(tab) }
}

test "a tab that slept through some turns takes neither hers nor mine again" {
  set_time_limit(120s)
  is_hers = each(true, false)
  tab = open_sharp_match(turns: if is_hers { [your_h] } else { [] })
  ahead = text_of([open_sharp, your_h, :match_swap(:granny)])
  replace_save(tab, ahead, is_heard: false)
  if not is_hers { tab.click("Swap") }
  wait_for_granny()
  expect saved_text(tab) == ahead and tab.is_enabled("Swap")
}

test "a tab that finds her turn already taken still says what she did" {
  tab = open_sharp_match()
  press_keys(tab, "h enter")
  ahead = text_of([open_sharp, your_h, :match_swap(:granny)])
  replace_save(tab, ahead, is_heard: false)
  wait_for_granny()
  expect verdict(tab) == "Granny swapped her tiles."
}

test "she doesn't reply in a blanket that has replaced her match" {
  tab = open_sharp_match(turns: [your_h])
  replace_save(tab, with_hat, is_heard: each(true, false))
  wait_for_granny()
  expect saved_text(tab) == with_hat
}

test "a match goes on when it can't be saved" {
  tab = open_sharp_match()
  tab.set_storage_full(true)
  press_keys(tab, "h enter")
  wait_for_granny()
  tab.set_storage_full(false)
  tab.click("Swap")
  expect saved_turns(tab).size == 4
}

test "a match with any turn that's refused is locked, and neither of us adds to it" {
  set_time_limit(120s)
  turns: List<Turn> = each(
    [your_h, played_by(:you, along(first_corner, "..T"), 0)],
    [your_h, played_by(:granny, along(first_corner, "..M"), 0)],
    [Turn.match_swap(:you), :match_swap(:you)],
    [Turn.match_pass(:you)],
  )
  tab = open_sharp_match(turns: turns)
  press_keys(tab, "h enter t enter")
  wait_for_granny()
  expect tab.is_visible("This match has a saved turn that the rules don't allow.")
  expect tab.texts(css(".hand button")) == ["Start afresh"]
  tab.click("Start afresh")
  tab.click("Cancel")
  expect saved_turns(tab) == [open_sharp] + turns
}

test "her reply outlasts a crash that takes it from the save" {
  tab = open_sharp_match()
  press_keys(tab, "h enter")
  on_disk = saved_text(tab)
  wait_for_granny()
  kill_and_reopen(tab, on_disk)
  expect_one_move_each(tab)
  wait_for_granny()
  expect_one_move_each(tab)
}

test "however late the spare comes back, a reply that she makes again costs no later turn" {
  set_time_limit(120s)
  tab = open_sharp_match()
  press_keys(tab, "h enter")
  on_disk = saved_text(tab)
  wait_for_granny()
  tab.click("Swap")
  wait_for_granny()
  latest = saved_turns(tab)
  kill_and_reopen(tab, on_disk, moment: each(500ms, 5s))
  wait_for_granny()
  expect saved_turns(tab) == latest and latest.size == 5
}

test "nor does it cost the blanket that replaced her match" {
  tab = open_sharp_match(turns: [your_h])
  on_disk = saved_text(tab)
  unravel(tab)
  latest = saved_turns(tab)
  kill_and_reopen(tab, on_disk, moment: 5s)
  expect saved_turns(tab) == latest and tally(tab) == "0 0 73"
}

// Sharp would do better than HA now.
test "the move that she made comes back from the spare, whether or not that was lost" {
  set_time_limit(120s)
  tab = open_sharp_match(turns: [:match_swap(:you)])
  on_disk = saved_text(tab)
  latest = saved_turns(tab) + [played_by(:granny, along(first_corner, "H"), 0)]
  tab.store(:unsent, "spare", text_of(latest), is_heard: false)
  if each(true, false) { kill_and_reopen(tab, on_disk, moment: 500ms) } else { tab.reload() }
  wait_for_granny()
  expect saved_turns(tab) == latest and verdict(tab).contains(" for 28.")
}

test "giving up a save that can't be read also gives up the blanket that was shown for it" {
  tab = open_game("HTEM")
  press_keys(tab, "h enter")
  on_disk = saved_text(tab)
  replace_save(tab, from_later_release)
  unravel(tab)
  latest = saved_turns(tab)
  kill_and_reopen(tab, on_disk)
  expect saved_turns(tab) == latest
}

test "the view doesn't go to Granny's word in a match that the spare replaces as the page opens" {
  tab = open_sharp_match(turns: [your_h])
  wait_for_granny()
  on_disk = saved_text(tab)
  unravel(tab)
  replace_save(tab, on_disk, is_heard: false)
  tab.reload()
  wait_for_granny()
  click_at(tab, at_first(:center))
  expect tally(tab) == "0 0 73" and tab.name_of(canvas).ends_with("in round 0.")
}

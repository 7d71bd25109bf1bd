import test_tabs { css }
import ./helpers {
  at_first, canvas, click_at, from_later_release, open_game, open_sharp_match, point_at, press_keys,
  replace_save, saved_text, saved_turns, solo_bag, solo_move, tally, verdict, wait_for_granny,
  with_hat, with_refused_move,
}
import ./rules/board { along }
import ./rules/game { first_corner }
import ./rules/history { SavedTile, Turn, open_sharp, played, played_by, text_of, your_h }

with test_tabs

test "a save that can't be read is still there after a visit" {
  tab = open_game("HTE")
  replace_save(tab, from_later_release)
  tab.reload()
  expect saved_text(tab) == from_later_release
}

test "a tab that slept through a move doesn't score a word on the square that it took" {
  tab = open_game(solo_bag)
  replace_save(tab, with_hat, is_heard: false)
  press_keys(tab, "m enter")
  expect verdict(tab) == "The blanket has changed in another tab, so that turn wasn't taken."
  expect tally(tab) == "31 1 7" and saved_text(tab) == with_hat
}

type Deed = reload | stitch | swap | new_blanket

test "whatever is saved, and whatever the player does short of saying yes, the save only grows" {
  set_time_limit(240s)
  text: Text = each(with_hat, with_refused_move, from_later_release)
  tab = open_game(solo_bag)
  is_heard = each(true, false)
  replace_save(tab, text, is_heard: is_heard)
  match each(Deed.all) {
    :reload => tab.reload()
    :stitch => press_keys(tab, "m enter")
    :swap => if tab.is_visible("Swap") { tab.click("Swap") }
    :new_blanket => tab.click("New blanket")
  }

  expect saved_text(tab) is some(now) and now.starts_with(text[..text.size - 2])

  // A turn is only ever taken in a game that the player was shown.
  if not is_heard { expect saved_text(tab) == text }
}

// In the last of these, the rack is empty, so a new bag is the turn that would come next.
const lockable: List<List<Turn>> = [
  [:open_bag(solo_bag), solo_move("C")],
  [:open_bag("HTE"), solo_move("H"), solo_move("T")],
  [:open_bag("HTE"), played(along(first_corner, "H"), 7), :fasten_off],
]

test "no key or button adds to a save that has a refused move" {
  set_time_limit(240s)
  text = text_of(each(lockable))
  tab = open_game(solo_bag)
  replace_save(tab, text)
  if each(true, false) { tab.reload() }
  click_at(tab, at_first(:center))
  press_keys(tab, "h enter t enter space e backspace escape")
  for label in ["Lay H", "Lay T", "Hint", "Swap", "Finish", "Fasten off"] {
    if tab.is_visible(label) { tab.click(label) }
  }

  if tab.is_visible("Keep ruffling with a new bag") { tab.click("Keep ruffling with a new bag") }
  expect saved_text(tab) == text
}

type Underway = half_laid | dragging | finishing

test "a turn that was under way when the lock came adds nothing to the save" {
  set_time_limit(120s)
  tab = open_game("HTE")
  underway = each(Underway.all)
  match underway {
    :half_laid => tab.press("h")
    :dragging => {
      tab.point_at("Lay H", 10, 10)
      tab.pointer_down()
      point_at(tab, at_first(:center))
    }
    :finishing => tab.click("Finish")
  }

  refused = text_of([:open_bag("HTE"), played(along(first_corner, "E"), 7)])
  text: Text = each(refused, from_later_release)
  replace_save(tab, text, is_heard: each(true, false))
  if underway == :dragging { tab.pointer_up() }
  if underway == :finishing { tab.click("Fasten off") } else { tab.press_in(canvas, "enter") }
  expect saved_text(tab) == text
}

test "a save with a square that's impossibly far out doesn't stop the page" {
  too_far = SavedTile { path: List.filled(100_000, 0), letter: 'H' }
  tab = open_game("HTE", turns: [Turn.play([too_far], 0)])
  tab.click("New blanket")
  tab.click("Unravel it")
  expect tally(tab) == "0 0 73"
}

test "however far out a forged tile is, the page opens and says that something's wrong" {
  set_time_limit(120s)
  path = List.filled(each(1, 2_500, 2_501, 10_000), 0)
  tab = open_game("HTE", turns: [Turn.play([SavedTile { path, letter: 'H' }], 0)])
  expect tab.count(css(".left-out")) == 1
}

test "a match goes on when it can't be saved" {
  tab = open_sharp_match()
  tab.set_storage_full(true)
  press_keys(tab, "h enter")
  wait_for_granny()
  tab.set_storage_full(false)
  tab.click("Swap")
  expect saved_turns(tab).size == 4
}

test "a match with any turn that's refused is locked, and neither of us adds to it" {
  set_time_limit(120s)
  turns: List<Turn> = each(
    [your_h, played_by(:you, along(first_corner, "..T"), 0)],
    [your_h, played_by(:granny, along(first_corner, "..M"), 0)],
    [Turn.match_swap(:you), :match_swap(:you)],
    [Turn.match_pass(:you)],
  )
  tab = open_sharp_match(turns: turns)
  press_keys(tab, "h enter t enter")
  wait_for_granny()
  expect tab.is_visible("This match has a saved turn that the rules don't allow.")
  expect tab.texts(css(".hand button")) == ["Start afresh"]
  tab.click("Start afresh")
  tab.click("Cancel")
  expect saved_turns(tab) == [open_sharp] + turns
}

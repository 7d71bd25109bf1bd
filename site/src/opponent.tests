import test_tabs { open_tab }
import ./disk/point { Point }
import ./helpers {
  at_first, canvas, click_at, expect_one_move_each, open_sharp_match, press_keys, replace_save,
  saved_text, settle, verdict, wait_for_granny, with_hat,
}
import ./rules/history { open_sharp, text_of, your_h }

with test_tabs

test "if the page closes before her reply, she replies when it opens, and only once" {
  tab = open_sharp_match()
  press_keys(tab, "h enter")
  for _ in 0..2 {
    tab.reload()
    wait_for_granny()
    expect_one_move_each(tab)
  }
}

test "with three tabs open, she takes one turn, and each of them shows it" {
  set_time_limit(120s)
  tabs = [open_sharp_match(), open_tab("/"), open_tab("/")]
  for tab in tabs { tab.set_reduced_motion(true) }
  press_keys(tabs[0], "h enter")
  press_keys(tabs[1], "t enter")
  wait_for_granny()
  for tab in tabs { expect_one_move_each(tab) }
}

test "a tab that slept through some turns takes neither hers nor mine again" {
  set_time_limit(120s)
  is_hers = each(true, false)
  tab = open_sharp_match(turns: if is_hers { [your_h] } else { [] })
  ahead = text_of([open_sharp, your_h, :match_swap(:granny)])
  replace_save(tab, ahead, is_heard: false)
  if not is_hers { tab.click("Swap") }
  wait_for_granny()
  expect saved_text(tab) == ahead and tab.is_enabled("Swap")
}

test "a tab that finds her turn already taken still says what she did" {
  tab = open_sharp_match()
  press_keys(tab, "h enter")
  ahead = text_of([open_sharp, your_h, :match_swap(:granny)])
  replace_save(tab, ahead, is_heard: false)
  wait_for_granny()
  expect verdict(tab) == "Granny swapped her tiles."
}

test "Granny doesn't reply in a blanket that has replaced her match" {
  tab = open_sharp_match(turns: [your_h])
  replace_save(tab, with_hat, is_heard: each(true, false))
  wait_for_granny()
  expect saved_text(tab) == with_hat
}

test "an arrow key keeps the view from Granny's reply, but not from her next one" {
  tab = open_sharp_match()
  press_keys(tab, "h enter")
  settle()
  tab.press("right")
  expect verdict(tab) == "Granny is thinking…"
  wait_for_granny()
  expect verdict(tab).starts_with("Granny played TRUDGE")
  click_at(tab, at_first(:center))
  expect tab.name_of(canvas) == "The blanket. The cursor is on H, in round 0."
  tab.click("Swap")
  expect verdict(tab) == "Your old tiles are at the bottom of the bag."
  wait_for_granny()
  expect verdict(tab).starts_with("Granny played DOLPHINS") and verdict(tab).contains(" for 106.")
  click_at(tab, Point {})
  expect tab.name_of(canvas) == "The blanket. The cursor is on Granny's P, in round 3."
}

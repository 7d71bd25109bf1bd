import test_tabs { BrowserTab, css, role, wait }
import ./disk/point { Point }
import ./helpers {
  canvas, click_at, open_match, press_keys, rack, standing, verdict, wait_for_granny,
}
import ./rules/granny { Level }

with test_tabs

const usual_bag = "HTEMABC DUGHTER FINOPLSAW"

fn play_h(tab: BrowserTab) {
  press_keys(tab, "h enter")
  wait_for_granny()
}

fn yarns(tab: BrowserTab) -> List<Str> {
  ["Madder", "Peacock", "Marigold"].filter(name => tab.is_visible(role(:button, name)))
}

test "Granny replies unprompted, and each of us keeps our own points, loops and yarns" {
  tab = open_match(:sharp, usual_bag)
  expect tab.texts(css(".scoreboard dt")) == ["You", "Sharp Granny", "In the bag"]
  expect standing(tab) == "0 0 loops | 0 0 loops, 7 tiles | 9"
  press_keys(tab, "h enter")
  wait(1s)
  expect verdict(tab) == "HA scores 28. You closed a loop, and earned Peacock yarn!"
  wait(1s)
  expect verdict(tab)
    == "Granny played TRUDGE, with HOG, WE and a loop, for 67. She earned Marigold yarn."
  expect standing(tab) == "28 1 loop | 67 1 loop, 7 tiles | 2" and rack(tab) == "TEMABCF"
  expect yarns(tab) == ["Madder", "Peacock"] and tab.is_visible("Working in Peacock")

  // The view has gone to the middle of her word.
  click_at(tab, Point {})
  expect tab.name_of(canvas) == "The blanket. The cursor is on U, in round 3."
}

test "Gentle and Keen go up to their limits" {
  (level, points) = each((Level.gentle, 15), (Level.keen, 30))
  tab = open_match(level, usual_bag)
  play_h(tab)
  expect verdict(tab).contains(" for {points}.") and standing(tab).contains("| {points} ")
}

test "a swap costs me the turn, and the yarn that she then earns isn't mine" {
  (level, said) = each(
    (Level.gentle, "Granny played OX for 8."),
    (Level.keen, "Granny played AX for 22."),
    (Level.sharp, "Granny played VOX, with AX and a loop, for 41. She earned Peacock yarn."),
  )
  tab = open_match(level, "HTEMABC VVVVVVX FINOPLSAW")
  tab.click("Swap")
  wait_for_granny()
  expect verdict(tab) == said and rack(tab) == "FINOPLS" and yarns(tab) == ["Madder"]
}

test "once the bag is empty I'm offered Pass, and no Swap, Finish or Hint" {
  tab = open_match(:gentle, "HTEMABC VVVVVVJ F")
  expect tab.texts(css(".actions .ghost")) == ["Turn", "Unpick", "Shuffle", "Swap"]
  play_h(tab)
  expect verdict(tab) == "Granny played HAJ for 25."
  expect standing(tab) == "28 1 loop | 25 0 loops, 6 tiles | 0"
  expect tab.texts(css(".actions .ghost")) == ["Turn", "Unpick", "Shuffle", "Pass"]
}

test "with no move she swaps, and I can draw the tiles that she gave up" {
  tab = open_match(:sharp, "HTEMABC VVVVVVV FDUGHTER")
  play_h(tab)
  expect verdict(tab) == "Granny swapped her tiles."
  tab.press_in("Swap", "enter")
  wait_for_granny()
  expect rack(tab) == "VVVVVVV" and standing(tab) == "28 1 loop | 67 1 loop, 7 tiles | 1"
  tab.press("v")
  expect rack(tab) == "VVVVVV"
}

test "while it's her turn, I can lay no tile and take no turn" {
  tab = open_match(:sharp, usual_bag)
  press_keys(tab, "h enter t enter")
  expect tab.is_disabled("Swap") and tab.is_disabled("Lay T") and tab.is_disabled("Stitch it")
  wait_for_granny()
  expect standing(tab) == "28 1 loop | 67 1 loop, 7 tiles | 2" and rack(tab) == "TEMABCF"
}

import test_tabs { BrowserTab, css, open_tab }
import ./helpers {
  canvas, is_within, open_game, open_sharp_match, press_keys, rack, replace_save, saved_text,
  solo_bag, solo_move, standing, tally, verdict, wait_for_downloads, wait_for_granny, window_of,
}
import ./rules/history { Turn, text_of, your_h }

with test_tabs

test "a first visit deals a rack, and a reload keeps it" {
  tab = open_tab("/")
  dealt = rack(tab)
  expect dealt.size == 7 and tally(tab) == "0 0 73"
  tab.reload()
  expect rack(tab) == dealt
}

test "the first move in README.md goes as it says" {
  tab = open_tab("/")
  tab.click("Hint")
  laid = 7 - rack(tab).size
  label = tab.name_of(css(".actions .primary"))
  points = label.strip_prefix("Stitch it for ") else panic("the hint can't be stitched")
  expect laid > 0 and tab.count(css(".verdict .good")) == 1
  if each(true, false) { tab.click(label) } else { tab.press("enter") }
  expect tally(tab).starts_with("{points} ") and tally(tab).ends_with(" {73 - laid}")
  expect tab.count(css(".words li")) == 1 and rack(tab).size == 7
}

// The cursor starts just before the A of YARN, and there's a pearl just after it.
test "a typed word is priced, stitched in once, and saved" {
  tab = open_game("HTEBCDFGIJ")
  expect tab.texts(css(".tile small")) == ["3", "1", "1", "3", "3", "2", "4"]
  press_keys(tab, "h a t e")
  expect verdict(tab) == "HATE 8 + HO 4 + loop 20" and rack(tab) == "BCDF"
  expect tab.is_enabled("Stitch it for 32")
  press_keys(tab, "enter enter")
  expect tally(tab) == "32 1 0" and rack(tab) == "BCDFGIJ"
  tab.reload()
  expect tally(tab) == "32 1 0" and rack(tab) == "BCDFGIJ"
}

test "a word that spoils a crossing is refused, and can be unpicked" {
  tab = open_game("VTH")
  press_keys(tab, "v a t enter")
  expect verdict(tab) == "VO isn't in the word list, from either end."
  expect tab.is_disabled("Stitch it") and tally(tab) == "0 0 0"
  tab.press("backspace")
  expect rack(tab) == "TH"
  press_keys(tab, "t escape")
  expect rack(tab) == "VTH"
  tab.press("q")
  expect verdict(tab) == "There's no Q left on your rack."
}

test "a word can be laid and turned with the buttons, and Enter then plays it" {
  tab = open_game("HTE")
  tab.click("Lay H")
  tab.click("Lay T")
  expect verdict(tab) == "HAT 7 + HO 4 + loop 20"
  for _ in 0..3 { tab.click("Turn") }
  expect verdict(tab) == "HOT 5 + HA 4 + loop 20"
  tab.press("enter")
  expect tally(tab) == "29 1 0"
}

test "swapping takes back what's pinned, and Enter works on a focused button" {
  tab = open_game("ABCDEFGHI")
  tab.press("b")
  tab.press_in("Swap", "enter")
  expect rack(tab) == "HIABCDE" and tally(tab) == "0 0 2"
}

test "a move in another tab replaces the one that's half laid here" {
  first = open_game("HTEM")
  second = open_tab("/")
  press_keys(second, "m a t")
  press_keys(first, "h a t enter")
  second.press("enter")
  expect rack(second) == "EM" and tally(second) == "31 1 0" and tally(first) == "31 1 0"
}

test "the game goes on when it can't be saved" {
  tab = open_game("HTEM")
  tab.set_storage_full(true)
  press_keys(tab, "h a t enter")
  expect tally(tab) == "31 1 0"
  tab.click("New blanket")
  tab.click("Cancel")
  tab.set_storage_full(false)
  press_keys(tab, "e enter")
  tab.reload()
  expect tally(tab) == "37 1 0"
}

test "the page fits a phone, with the disk and the rack both in sight" {
  tab = open_game("ABCDEFG")
  tab.resize(360, 640)
  expect not tab.overflows_horizontally(css("html"))
  button = tab.bounding_box("Stitch it")
  expect button.y + button.height < 640.0 and tab.bounding_box(canvas).width > 330.0
}

// The panel scrolls by itself, so what's in it has to be inside it too.
fn expect_all_in_sight(tab: BrowserTab, width: Int, height: Int) {
  tab.resize(width, height)
  (window, panel) = (window_of(width, height), css(".panel"))
  expect is_within(tab, canvas, window) and tab.count(css(".rack .tile")) == 7
  expect not tab.bounding_box(canvas).overlaps(tab.bounding_box(panel))
  needed = css(".scoreboard, .verdict, .rack .tile, .actions .primary")
  expect is_within(tab, needed, window) and is_within(tab, needed, tab.bounding_box(panel))
  expect not tab.overflows_horizontally(css("html")) and not tab.overflows_horizontally(panel)
}

test "on a small phone held sideways, the disk, the rack and Stitch it are in sight together" {
  set_time_limit(120s)
  (width, height) = each((568, 320), (640, 360), (667, 331))
  if each(true, false) {
    expect_all_in_sight(open_game(solo_bag, has_touch: true), width, height)
    return
  }

  tab = open_sharp_match(has_touch: true)
  expect_all_in_sight(tab, width, height)
  tab.tap("Lay H")
  tab.tap("Stitch it for 28")
  wait_for_granny()
  expect standing(tab) == "28 (1 loop) | 67 (1 loop, 7 tiles) | 2"
  expect verdict(tab).starts_with("Granny played TRUDGE")
  expect_all_in_sight(tab, width, height)
}

// The sizes are on both sides of each place where the layout changes.
test "on any larger sideways screen, the disk, the rack and Stitch it are in sight together" {
  set_time_limit(240s)
  has_touch = each(true, false)
  tab = if each(true, false) {
    open_game(solo_bag, has_touch: has_touch)
  } else {
    open_sharp_match(turns: [your_h], has_touch: has_touch)
  }

  wait_for_granny()
  for width in [568, 640, 641, 740, 932] {
    for height in [320, 416, 417, 510] { expect_all_in_sight(tab, width, height) }
  }
}

test "a hint replaces what's pinned, and waits to be stitched" {
  tab = open_game("QH")
  tab.press("q")
  tab.click("Hint")
  expect rack(tab) == "Q" and tally(tab) == "0 0 0"
  tab.click("Stitch it for 28")
  tab.click("Hint")
  expect verdict(tab) == "These tiles don't make a word anywhere on the blanket."
}

test "the page says when a save can't be read, and gives a new game once that's agreed" {
  tab = open_game("HTE", turns: [solo_move("H")])
  replace_save(tab, `{"turns":[{"open_bag":"<?>"}]}`)
  expect tab.has_text(css(".left-out"), "can't be read") and tally(tab) == "28 1 0"
  tab.reload()
  expect tab.has_text(css(".left-out"), "can't be read") and rack(tab) == ""
  tab.click("Start afresh")
  tab.click("Unravel it")
  expect rack(tab).size == 7 and tally(tab) == "0 0 73" and tab.count(css(".left-out")) == 0
}

test "a save with a refused move is locked, until the player agrees to start afresh" {
  tab = open_game("VHTEMABCDFGI", turns: [solo_move("V")])
  save = saved_text(tab)
  press_keys(tab, "h enter")
  expect tally(tab) == "0 0 5" and saved_text(tab) == save
  expect tab.is_visible("This blanket is missing 1 saved move that the rules don't allow.")
  expect tab.has_text(css(".left-out"), "The save has been left as it is.")
  expect tab.has_text(css(".left-out"), "a reload may bring it back.")
  tab.click("Start afresh")
  tab.click("Cancel")
  tab.reload()
  expect tally(tab) == "0 0 5" and saved_text(tab) == save
  tab.click("Start afresh")
  tab.click("Unravel it")
  expect tally(tab) == "0 0 73" and rack(tab).size == 7 and tab.count(css(".left-out")) == 0
}

test "a locked blanket is still shown and saved as a picture, and unlocks with its save" {
  (h, v) = (solo_move("H"), solo_move("V"))
  tab = open_game("HTEM", turns: [h, v, v])
  expect tally(tab) == "28 1 0" and tab.texts(css(".words li")) == ["HA 28"]
  expect tab.is_visible("This blanket is missing 2 saved moves that the rules don't allow.")
  expect tab.has_text(css(".left-out"), "a reload may bring them back.")
  tab.click("Save a picture")
  expect wait_for_downloads(tab).size == 1
  replace_save(tab, text_of([:open_bag("HTEM"), h]))
  press_keys(tab, "t enter")
  expect tab.count(css(".left-out")) == 0 and tally(tab) == "35 1 0"
}

test "a refused turn that isn't a move locks nothing" {
  tab = open_game("HTEM", turns: [Turn.swap_rack])
  press_keys(tab, "h enter")
  expect tally(tab) == "28 1 0" and tab.count(css(".left-out")) == 0
}

test "every kind of turn outlasts a reload, and none is called missing" {
  tab = open_game("QZVWXJKH")
  tab.click("Swap")
  press_keys(tab, "h enter")
  tab.click("Finish")
  tab.click("Fasten off")
  tab.click("Keep ruffling with a new bag")
  dealt = rack(tab)
  tab.reload()
  expect rack(tab) == dealt and tally(tab) == "28 1 73"
  expect tab.count(css(".yarns button")) == 2 and tab.count(css(".left-out")) == 0
}

test "random clicks and keys never break the page" {
  set_time_limit(120s)
  tab = open_game("HTEBADRGIJOSEN")
  expect tab.run_random_steps(40) succeeds
}

// The first T and the last E are on pearls.
test "a word that uses the whole rack shows its bonus" {
  tab = open_game("MTTEREDQ")
  press_keys(tab, "m a t t e r e d")
  expect verdict(tab) == "MATTERED 15 + MO 4 + loop 20 + whole rack 30"
  expect tab.is_enabled("Stitch it for 69")
}

test "seven tiles make DAUGHTER through the opening A, but not DAUGHTRE" {
  tab = open_game("DUGHTERABCFI")
  press_keys(tab, "d a u g h t r e")
  expect verdict(tab) == "DAUGHTRE isn't in the word list, from either end."
  press_keys(tab, "escape d a u g h t e r")
  expect verdict(tab) == "DAUGHTER 19 + DO 3 + loop 20 + whole rack 30"
  tab.click("Stitch it for 72")
  expect tally(tab) == "72 1 0"
}

test "a word that's built on another is accepted" {
  tab = open_game("DYTIMEQABCFI")
  press_keys(tab, "d a y t i m e")
  expect verdict(tab) == "DAYTIME 23 + DO 3 + loop 20"
  tab.click("Stitch it for 46")
  expect tally(tab) == "46 1 0"
}

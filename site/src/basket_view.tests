import test_tabs { BrowserTab, css }
import ./disk/point { Point }
import ./helpers {
  canvas, click_at, color_at, i_of_pi, is_within, open_game, open_sharp_match, press_keys, settle,
  solo_bag, t_of_it, verdict, wait_for_granny, window_of,
}
import ./rules/history { played }

with test_tabs

fn yarn_in_use(tab: BrowserTab) -> Text { tab.name_of(css(".yarns [aria-pressed=true]")) }

test "closing a loop earns a yarn, and a flower of that color opens in the middle" {
  tab = open_game("HTE")
  expect tab.count(css(".yarns button")) == 1 and yarn_in_use(tab) == "Madder"
  press_keys(tab, "h enter")
  expect verdict(tab) == "HA scores 28. You closed a loop, and earned Peacock yarn!"
  expect tab.count(css(".yarns button")) == 2 and yarn_in_use(tab) == "Peacock"
  settle()
  petal = color_at(tab, Point { x: 0.11, y: -0.11 })
  expect petal.g > petal.r + 40 and petal.b > petal.r + 40
}

test "a word keeps the yarn that it was stitched in, and earns none without a loop" {
  tab = open_game("HTES")
  press_keys(tab, "h enter t enter")
  tab.click("Madder")
  press_keys(tab, "e enter")
  tab.reload()
  expect tab.texts(css(".words li")) == ["HATE 6", "HAT 7", "HA 28"]
  expect tab.count(css(".yarns button")) == 2
  expect tab.texts(css(".words [style*='184']")) == ["HAT 7"]
}

test "clicking a word brings it to the middle" {
  tab = open_game("HTE")
  press_keys(tab, "h a t enter")
  tab.click("HAT 31")
  settle()
  click_at(tab, Point {})
  expect tab.name_of(canvas) == "The blanket. The cursor is on A, in round 1."
}

test "one tile that closes two loops earns two yarns, and the newest goes on the hook" {
  tab = open_game("ITEQ", turns: [played([i_of_pi], 0), played([t_of_it], 0)])
  tab.click("Madder")
  tab.press("e")
  expect verdict(tab) == "TEA 3 + OE 2 + loop 20 + loop 20"
  tab.press("enter")
  expect verdict(tab) == "TEA scores 45. You closed 2 loops, and earned Peacock and Marigold yarn!"
  expect yarn_in_use(tab) == "Marigold"
}

fn scroll_down(tab: BrowserTab, distance: F64) {
  tab.scroll_by(css(".panel"), 0.0, distance)
  settle()
}

test "on a phone, tapping a word brings the whole disk into sight" {
  tab = open_game(solo_bag, has_touch: true)
  tab.resize(360, 640)
  tab.tap("In the bag")
  tab.tap("Close")
  press_keys(tab, "h enter")
  scroll_down(tab, 1000.0)
  expect not is_within(tab, canvas, window_of(360, 640))
  tab.tap("HA 28")
  expect is_within(tab, canvas, window_of(360, 640))
}

test "on a phone, choosing Granny's word from the keyboard brings the whole disk into sight" {
  tab = open_sharp_match()
  tab.resize(360, 640)
  press_keys(tab, "h enter")
  wait_for_granny()
  scroll_down(tab, 1000.0)
  expect not is_within(tab, canvas, window_of(360, 640))
  tab.press_in("Granny: TRUDGE 67", "enter")
  expect is_within(tab, canvas, window_of(360, 640))
}

// The first page is scrolled a little, so that a jump to its top or to the disk's would show.
test "clicking a word scrolls nothing if the disk is already in sight" {
  (width, height, distance) = each((360, 906, 20.0), (740, 360, 1000.0))
  tab = open_game(solo_bag)
  tab.resize(width, height)
  press_keys(tab, "h enter")
  unscrolled = tab.bounding_box("HA 28")
  scroll_down(tab, distance)
  before = (tab.bounding_box(canvas), tab.bounding_box("HA 28"))
  expect before.1 != unscrolled
  for target in [canvas, "HA 28"] { expect is_within(tab, target, window_of(width, height)) }
  tab.click("HA 28")
  settle()
  expect (tab.bounding_box(canvas), tab.bounding_box("HA 28")) == before
}

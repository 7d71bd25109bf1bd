import test_tabs { css }
import ./helpers {
  at_first, click_at, open_game, press_keys, rack, settle, tally, wait_for_downloads,
}

with test_tabs

test "the last tile ends the game, and a new bag carries it on" {
  tab = open_game("HT")
  press_keys(tab, "h enter t enter")
  expect tab.texts(css(".finale p"))
    == ["You stitched 2 words, and earned 1 new yarn. Your best was HA, for 28."]
  press_keys(tab, "e enter space backspace")
  tab.click("Keep ruffling with a new bag")
  expect tally(tab) == "35 1 73" and rack(tab).size == 7
}

test "the way back to the start is one click" {
  tab = open_game("BCDFGJK")
  press_keys(tab, "b c d")
  settle()
  tab.click("Back to the start")
  settle()
  click_at(tab, at_first(:center))
  expect rack(tab) == "BFGJK"
}

test "the picture is saved as a PNG" {
  tab = open_game("HTE")
  tab.click("Save a picture")
  expect wait_for_downloads(tab).map(file => file.body[1..4].utf8_lossy()) == ["PNG"]
}

test "the help lists the two-letter words, and keys don't reach the board behind it" {
  tab = open_game("HTE")
  tab.click("How to play")
  expect tab.has_text(css(".short-words"), "AA AB AD AE")
  press_keys(tab, "h escape t")
  expect tab.count(css(".short-words")) == 0 and rack(tab) == "HE"
}

test "the help explains matches" {
  tab = open_game("HTE")
  tab.click("How to play")
  expect tab.has_text(
    css("dialog"),
    "15 points for Gentle, 30 points for Keen, and none for Sharp.",
  )
}

test "the help says how to see the letters to come" {
  tab = open_game("HTE")
  tab.click("How to play")
  expect tab.has_text(css("dialog"), "Tap “In the bag” to see how many of each letter")
}

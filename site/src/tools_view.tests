import test_tabs { BrowserTab, css, open_tab, wait }
import ./helpers {
  at_first, click_at, open_game, open_match, press_keys, rack, settle, standing, tally, verdict,
  wait_for_granny,
}

with test_tabs

test "the last tile ends the game, and a new bag carries it on" {
  tab = open_game("HT")
  press_keys(tab, "h enter t enter")
  expect tab.texts(css(".finale p"))
    == ["You stitched 2 words, and earned 1 new yarn. Your best was HA, for 28."]
  press_keys(tab, "e enter space backspace")
  tab.click("Keep ruffling with a new bag")
  expect tally(tab) == "35 1 73" and rack(tab).size == 7
}

test "finishing with tiles left asks first" {
  tab = open_game("QV")
  tab.press("q")
  tab.click("Finish")
  tab.click("Cancel")
  expect rack(tab) == "V"
  tab.click("Finish")
  tab.click("Fasten off")
  expect tab.texts(css(".finale p")) == ["You stitched 0 words, and earned 0 new yarns."]
}

test "a new blanket asks first, and then leaves nothing of the old one" {
  tab = open_game("HTE")
  press_keys(tab, "h enter t")
  tab.click("Peacock")
  tab.click("New blanket")
  tab.press("escape")
  expect tally(tab) == "28 1 0" and rack(tab) == "E"
  tab.click("New blanket")
  tab.click("Unravel it")
  expect tally(tab) == "0 0 73" and rack(tab).size == 7 and tab.count(css(".yarns button")) == 1
}

test "the way back to the start is one click" {
  tab = open_game("BCDFGJK")
  press_keys(tab, "b c d")
  settle()
  tab.click("Back to the start")
  settle()
  click_at(tab, at_first(:center))
  expect rack(tab) == "BFGJK"
}

test "the picture is saved as a PNG" {
  tab = open_game("HTE")
  tab.click("Save a picture")
  wait(1s)
  expect tab.downloads().map(file => file.body[1..4].utf8_lossy()) == ["PNG"]
}

test "the help lists the two-letter words, and keys don't reach the board behind it" {
  tab = open_game("HTE")
  tab.click("How to play")
  expect tab.has_text(css(".short-words"), "AA AB AD AE")
  press_keys(tab, "h escape t")
  expect tab.count(css(".short-words")) == 0 and rack(tab) == "HE"
}

test "the help explains matches" {
  tab = open_game("HTE")
  tab.click("How to play")
  expect tab.has_text(
    css("dialog"),
    "15 points for Gentle, 30 points for Keen, and none for Sharp.",
  )
}

test "the help says how to see the letters to come" {
  tab = open_game("HTE")
  tab.click("How to play")
  expect tab.has_text(css("dialog"), "Tap “In the bag” to see how many of each letter")
}

const solo_bag = "HTEMABCEEQUSSEYA"
const not_unravelled = "The blanket has changed in another tab, so it wasn't unravelled."

fn open_second_tab() -> BrowserTab {
  tab = open_tab("/")
  tab.set_reduced_motion(true)
  tab
}

test "an old question doesn't unravel a blanket that was begun later, but asking again does" {
  set_time_limit(120s)
  first = open_game(solo_bag)
  press_keys(first, "h enter")
  first.click("New blanket")
  second = open_second_tab()
  second.click("New blanket")
  second.click("Unravel it")
  second.click("Hint")
  second.press("enter")
  (save, figures, dealt) = (second.stored(:local, "blanket"), tally(second), rack(second))
  first.click("Unravel it")
  expect first.stored(:local, "blanket") == save and verdict(first) == not_unravelled
  for tab in [first, second] {
    expect tally(tab) == figures and rack(tab) == dealt and tab.count(css(".words li")) == 1
  }

  first.click("New blanket")
  first.click("Unravel it")
  expect tally(first) == "0 0 73" and verdict(first) != not_unravelled
}

test "nor does it start a match over a move that was made later" {
  set_time_limit(120s)
  first = open_game(solo_bag)
  press_keys(first, "h enter")
  first.click("Play Granny")
  first.click("Sharp")
  second = open_second_tab()
  press_keys(second, "t enter")
  first.click("Unravel it")
  expect tally(first) == "35 1 7" and tally(second) == "35 1 7"
  expect verdict(first) == not_unravelled
}

test "Granny's reply behind the question doesn't spoil a yes, with one tab open or two" {
  set_time_limit(120s)
  tab = open_match(:sharp, "HTEMABC DUGHTER FINOPLSAW")
  if each(false, true) { _ = open_second_tab() }
  press_keys(tab, "h enter")
  tab.click("New blanket")
  expect standing(tab).contains("| 0 ")
  wait_for_granny()
  expect standing(tab).contains("| 67 ")
  tab.click("Unravel it")
  expect tally(tab) == "0 0 73"
}

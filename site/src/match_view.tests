import test_tabs { BrowserTab, TestColor, css, role, wait }
import ./disk/point { Point, polar }
import ./helpers {
  canvas, click_at, color_at, i_of_pi, is_within, open_game, open_match, open_sharp_match,
  press_keys, rack, replace_save, saved_text, standing, t_of_it, tally, verdict, wait_for_granny,
  window_of,
}
import ./rules/granny { Level }
import ./rules/history { played_by, text_of }
import ./rules/matches { match_bag }

with test_tabs

fn play_h(tab: BrowserTab) {
  press_keys(tab, "h enter")
  wait_for_granny()
}

fn yarns(tab: BrowserTab) -> List<Str> {
  ["Madder", "Peacock", "Marigold"].filter(name => tab.is_visible(role(:button, name)))
}

test "Granny replies unprompted, and each of us keeps our own points, loops and yarns" {
  tab = open_sharp_match()
  expect tab.texts(css(".scoreboard dt")) == ["You", "Sharp Granny", "In the bag"]
  expect standing(tab) == "0 (0 loops) | 0 (0 loops, 7 tiles) | 9"
  press_keys(tab, "h enter")
  wait(1s)
  expect verdict(tab) == "HA scores 28. You closed a loop, and earned Peacock yarn!"
  wait(1s)
  expect verdict(tab)
    == "Granny played TRUDGE, with HOG, WE and a loop, for 67. She earned Marigold yarn."
  expect standing(tab) == "28 (1 loop) | 67 (1 loop, 7 tiles) | 2" and rack(tab) == "TEMABCF"
  expect yarns(tab) == ["Madder", "Peacock"] and tab.is_visible("Working in Peacock")

  expect tab.texts(css(".words li")) == ["Granny: TRUDGE 67", "You: HA 28"]

  // The view has gone to the middle of her word, whose letter is on a dark ground.
  expect color_at(tab, Point { y: 0.098 }).r < 80
  click_at(tab, Point {})
  expect tab.name_of(canvas) == "The blanket. The cursor is on Granny's U, in round 3."
}

test "Gentle and Keen go up to their limits" {
  (level, points) = each((Level.gentle, 15), (Level.keen, 30))
  tab = open_match(level, match_bag)
  play_h(tab)
  expect verdict(tab).contains(" for {points}.") and standing(tab).contains("| {points} ")
}

test "a swap costs me the turn, and the yarn that she then earns isn't mine" {
  (level, said) = each(
    (Level.gentle, "Granny played OX for 8."),
    (Level.keen, "Granny played AX for 22."),
    (Level.sharp, "Granny played VOX, with AX and a loop, for 41. She earned Peacock yarn."),
  )
  tab = open_match(level, "HTEMABC VVVVVVX FINOPLSAW")
  tab.click("Swap")
  wait_for_granny()
  expect verdict(tab) == said and rack(tab) == "FINOPLS" and yarns(tab) == ["Madder"]
}

test "once the bag is empty I'm offered Pass, and no Swap, Finish or Hint" {
  tab = open_match(:gentle, "HTEMABC VVVVVVJ F")
  expect tab.texts(css(".actions .ghost")) == ["Turn", "Unpick", "Shuffle", "Swap"]
  play_h(tab)
  expect verdict(tab) == "Granny played HAJ for 25."
  expect standing(tab) == "28 (1 loop) | 25 (0 loops, 6 tiles) | 0"
  expect tab.texts(css(".actions .ghost")) == ["Turn", "Unpick", "Shuffle", "Pass"]
}

test "with no move Granny swaps, and I can draw the tiles that she gave up" {
  tab = open_match(:sharp, "HTEMABC VVVVVVV FDUGHTER")
  play_h(tab)
  expect verdict(tab) == "Granny swapped her tiles."
  tab.press_in("Swap", "enter")
  wait_for_granny()
  expect rack(tab) == "VVVVVVV" and standing(tab) == "28 (1 loop) | 67 (1 loop, 7 tiles) | 1"
  tab.press("v")
  expect rack(tab) == "VVVVVV"
}

test "while it's her turn, I can lay no tile and take no turn" {
  tab = open_sharp_match()
  press_keys(tab, "h enter t enter")
  expect tab.is_disabled("Swap") and tab.is_disabled("Lay T") and tab.is_disabled("Stitch it")
  wait_for_granny()
  expect standing(tab) == "28 (1 loop) | 67 (1 loop, 7 tiles) | 2" and rack(tab) == "TEMABCF"
}

fn outcome(tab: BrowserTab) -> List<Text> { tab.texts(css(".outcome > *")) }

fn pass(tab: BrowserTab) {
  tab.click("Pass")
  wait_for_granny()
}

test "my last tile ends the match with no turn for her, and her tiles are shown" {
  tab = open_match(:sharp, "DUGHTER QZJXVKW")
  press_keys(tab, "d a u g h t e r enter")
  save = saved_text(tab)
  wait_for_granny()
  expect outcome(tab) == [
    "You win!",
    "You: 72 − 0 = 72 No tiles left",
    "Granny: 0 − 46 = −46 Tiles left: Q Z J X V K W",
  ]
  expect standing(tab) == "72 (1 loop) | −46 (0 loops, 7 tiles) | 0"
  expect tab.texts(css(".actions button")) == ["Rematch", "Keep a picture", "Start afresh"]
  expect saved_text(tab) == save
}

test "Granny's last tile ends the match, and a rematch asks first and keeps the level" {
  tab = open_match(:sharp, "VVVVVVV DUGHTER")
  pass(tab)
  expect outcome(tab) == [
    "Granny played DAUGHTER, with DO, a loop and her whole rack, for 72. She earned Peacock yarn.",
    "Granny wins!",
    "You: 0 − 35 = −35 Tiles left: V V V V V V V",
    "Granny: 72 − 0 = 72 No tiles left",
  ]
  save = saved_text(tab)
  press_keys(tab, "v enter")
  tab.click("Rematch")
  tab.click("Cancel")
  expect saved_text(tab) == save
  tab.click("Rematch")
  tab.click("Unravel it")
  expect standing(tab) == "0 (0 loops) | 0 (0 loops, 7 tiles) | 66"
    and tab.is_visible("Sharp Granny")
}

test "the fourth pass in a row ends the match" {
  tab = open_match(:keen, "HTEMABC VVVVVVV")
  play_h(tab)
  pass(tab)
  expect verdict(tab) == "Granny passed." and outcome(tab) == []
  pass(tab)
  expect outcome(tab)[..2] == ["You win!", "You: 28 − 12 = 16 Tiles left: T E M A B C"]
  expect standing(tab) == "16 (1 loop) | −35 (0 loops, 7 tiles) | 0"
}

test "equal scores are a draw, and Start afresh then deals a solo game" {
  tab = open_match(:keen, "VVVVVVV VVVVVVV")
  pass(tab)
  pass(tab)
  expect outcome(tab)[..2] == ["Granny passed.", "It's a draw!"]
  expect standing(tab) == "−35 (0 loops) | −35 (0 loops, 7 tiles) | 0"
  tab.click("Start afresh")
  expect tally(tab) == "0 0 73"
}

test "Play Granny asks as New blanket does, and New blanket goes back to a solo game" {
  set_time_limit(120s)
  title = each("Gentle", "Keen", "Sharp")
  tab = open_game("HTEM")
  press_keys(tab, "h enter")
  tab.click("Play Granny")
  tab.click(title)
  expect tab.is_visible("Start a new blanket?")
  tab.click("Cancel")
  expect tally(tab) == "28 1 0"
  tab.click("Play Granny")
  tab.click(title)
  tab.click("Unravel it")
  expect standing(tab) == "0 (0 loops) | 0 (0 loops, 7 tiles) | 66"
    and tab.is_visible("{title} Granny")
  tab.click("New blanket")
  expect tally(tab) == "0 0 73"
}

test "the keys go to the blanket once a match has been started" {
  tab = open_game("HTEM")
  tab.click("Play Granny")
  tab.click("Keen")
  tab.press(rack(tab).first_bytes(1).lower_ascii())
  expect rack(tab).size == 6 and tab.is_focused(canvas)
}

test "New blanket asks first, even if the only move is hers" {
  tab = open_match(:keen, "VVVVVVV DUGHTER ABC")
  tab.click("Swap")
  wait_for_granny()
  tab.click("New blanket")
  expect tab.is_visible("Unravel it")
}

test "on a phone, the disk, the scores and what she did are in sight together" {
  set_time_limit(120s)
  (width, height) = each((360, 640), (740, 360))
  tab = open_game("HTE")
  tab.resize(width, height)
  tab.click("Play Granny")
  tab.click("Sharp")
  expect is_within(tab, canvas, window_of(width, height))
  tab.click("Swap")
  wait_for_granny()
  expect verdict(tab).starts_with("Granny played") and not tab.overflows_horizontally(css("html"))
  for target in [canvas, css(".scoreboard"), css(".verdict"), css(".actions")] {
    expect is_within(tab, target, window_of(width, height))
  }
}

test "on a phone, the disk, Granny's last move and the outcome are in sight together" {
  tab = open_match(:sharp, "VVVVVVV DUGHTER")
  tab.resize(360, 640)
  pass(tab)
  for target in [canvas, css(".outcome")] { expect is_within(tab, target, window_of(360, 640)) }
}

// All that shows or is read out, and a sample of the canvas.
fn impression(tab: BrowserTab) -> (Text, Text, List<Text>, List<TestColor>) {
  colors = List.filled_by(12, at => color_at(tab, polar(F64(at) / 13.0, F64(at) * 2.4)))
  (tab.screen(), tab.name_of(canvas), tab.texts(css("body")), colors)
}

test "nothing on the page depends on her tiles, before my first turn or after her reply" {
  set_time_limit(120s)
  (bags, plays) = each(
    ([match_bag, "HTEMABC INOPLSA FDUGHTERW"], false),
    ([match_bag, "HTEMABC DUGHTER FQZJXVKAW"], true),
  )
  tab = open_game("")
  seen = bags.map(bag => {
    replace_save(tab, text_of([:open_match(:sharp, bag.replace(" ", ""))]))
    tab.reload()
    if plays { play_h(tab) }
    impression(tab)
  })

  expect seen[0] == seen[1] and seen[0].0.contains("7 tiles")
}

test "random clicks and keys never break a match" {
  set_time_limit(120s)
  tab = open_match(:keen, match_bag)
  expect tab.run_random_steps(40) succeeds
}

test "the winner is whoever has more once the racks are counted, not whoever stitched more" {
  tab = open_match(:keen, "EEEEEEE VVVVVVX")
  tab.click("Pass")
  expect verdict(tab) == "You passed."
  wait_for_granny()
  expect verdict(tab) == "Granny played AX for 22."
  pass(tab)
  pass(tab)
  expect outcome(tab) == [
    "Granny passed.",
    "You win!",
    "You: 0 − 7 = −7 Tiles left: E E E E E E E",
    "Granny: 22 − 30 = −8 Tiles left: V V V V V V",
  ]
}

test "Granny makes the same reply on the page whatever I hold" {
  tab = open_match(:sharp, "HQZJXVK DUGHTER FINOPLSAW")
  play_h(tab)
  expect verdict(tab).starts_with("Granny played TRUDGE") and rack(tab) == "QZJXVKF"
  expect standing(tab) == "28 (1 loop) | 67 (1 loop, 7 tiles) | 2"
}

test "when one tile of Granny's closes two loops, the page names both of her yarns" {
  (pi, it) = (played_by(:you, [i_of_pi], 0), played_by(:granny, [t_of_it], 0))
  tab = open_match(:sharp, "IVVVVVV TEVVVVV", turns: [pi, it])
  expect tab.texts(css(".words li")) == ["Granny: IT 2", "You: PI 6"]
  pass(tab)
  expect verdict(tab)
    == "Granny played TEA, with OE and 2 loops, for 45. She earned Peacock and Marigold yarn."
  expect standing(tab) == "6 (0 loops) | 47 (2 loops, 5 tiles) | 0"
}

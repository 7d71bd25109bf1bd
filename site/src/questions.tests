import test_tabs { BrowserTab, css, open_tab }
import ./helpers {
  from_later_release, is_within, open_game, open_sharp_match, press_keys, rack, replace_save,
  saved_text, saved_turns, solo_bag, solo_move, standing, tally, verdict, wait_for_granny,
  window_of, with_hat, with_refused_move, with_turn,
}
import ./rules/board { along }
import ./rules/game { first_corner }
import ./rules/history { open_sharp, played_by, text_of, your_h }

with test_tabs

const last_tiles = text_of([:open_bag("HTE"), solo_move("H")])
const fastened_off = text_of([:open_bag("H"), solo_move("H")])

const match_over = text_of([
  :open_match(:keen, "HTEMABCVVVVVVV"),
  your_h,
  :match_pass(:granny),
  :match_pass(:you),
  :match_pass(:granny),
  :match_pass(:you),
])

const her_turn = text_of([open_sharp, your_h])
const your_turn = text_of([open_sharp, your_h, :match_swap(:granny)])

test "finishing with tiles left asks first" {
  tab = open_game("QV")
  tab.press("q")
  tab.click("Finish")
  tab.click("Cancel")
  expect rack(tab) == "V"
  tab.click("Finish")
  tab.click("Fasten off")
  expect tab.texts(css(".finale p")) == ["You stitched 0 words, and earned 0 new yarns."]
}

test "Finish says how many tiles it would give up" {
  tab = open_game("HTE")
  press_keys(tab, "h enter t enter")
  tab.click("Finish")
  expect tab.is_visible("Fasten off here?")
  expect tab.is_visible("You'll give up the 1 tile on your rack.")
}

test "Finish counts the tiles of the latest save, even in a tab that slept through a move" {
  tab = open_game("HTE")
  replace_save(tab, last_tiles, is_heard: false)
  tab.click("Finish")
  expect tab.is_visible("You'll give up the 2 tiles on your rack.")
  tab.click("Fasten off")
  expect tab.is_visible("Fastened off!")
}

test "a new blanket asks first, and then leaves nothing of the old one" {
  tab = open_game("HTE")
  press_keys(tab, "h enter t")
  tab.click("Peacock")
  tab.click("New blanket")
  tab.press("escape")
  expect tally(tab) == "28 1 0" and rack(tab) == "E"
  tab.click("New blanket")
  tab.click("Unravel it")
  expect tally(tab) == "0 0 73" and rack(tab).size == 7 and tab.count(css(".yarns button")) == 1
}

test "New blanket asks first, even in a tab that slept through the moves" {
  tab = open_game(solo_bag)
  replace_save(tab, with_hat, is_heard: false)
  tab.click("New blanket")
  expect saved_text(tab) == with_hat and tab.is_visible("Unravel it")
}

const not_unravelled = "The blanket has changed in another tab, so it wasn't unravelled."

fn open_second_tab() -> BrowserTab {
  tab = open_tab("/")
  tab.resize(1000, 560)
  tab.set_reduced_motion(true)
  tab
}

test "an old question doesn't unravel a blanket that was begun later, but asking again does" {
  set_time_limit(120s)
  first = open_game(solo_bag)
  press_keys(first, "h enter")
  first.click("New blanket")
  second = open_second_tab()
  second.click("New blanket")
  second.click("Unravel it")
  second.click("Hint")
  second.press("enter")
  (save, figures, dealt) = (saved_text(second), tally(second), rack(second))
  first.click("Unravel it")
  expect saved_text(first) == save and verdict(first) == not_unravelled
  for tab in [first, second] {
    expect tally(tab) == figures and rack(tab) == dealt and tab.count(css(".words li")) == 1
  }

  first.click("New blanket")
  first.click("Unravel it")
  expect tally(first) == "0 0 73" and verdict(first) != not_unravelled
}

test "an old question doesn't start a match over a move that was made later" {
  set_time_limit(120s)
  first = open_game(solo_bag)
  press_keys(first, "h enter")
  first.click("Play Granny")
  first.click("Sharp")
  second = open_second_tab()
  press_keys(second, "t enter")
  first.click("Unravel it")
  expect tally(first) == "35 1 7" and tally(second) == "35 1 7"
  expect verdict(first) == not_unravelled
}

test "a yes doesn't unravel a blanket that another tab saved unseen while the question was open" {
  tab = open_game("HTEM")
  press_keys(tab, "h enter")
  tab.click("New blanket")
  replace_save(tab, with_hat, is_heard: false)
  tab.click("Unravel it")
  expect saved_text(tab) == with_hat and tally(tab) == "31 1 7"
  expect verdict(tab) == not_unravelled
}

test "Granny's reply behind the question doesn't spoil a yes, with one tab open or two" {
  set_time_limit(120s)
  tab = open_sharp_match()
  if each(false, true) { _ = open_second_tab() }
  press_keys(tab, "h enter")
  tab.click("New blanket")
  expect standing(tab).contains("| 0 ")
  wait_for_granny()
  expect standing(tab).contains("| 67 ")
  tab.click("Unravel it")
  expect tally(tab) == "0 0 73"
}

// Each way to be asked: the save, the buttons to click, and a turn of mine that could follow.
const ways_to_be_asked: List<(Text, List<Text>, Text)> = [
  (with_hat, ["New blanket"], `"swap_rack"`),
  (last_tiles, ["Play Granny", "Keen"], `"fasten_off"`),
  (your_turn, ["New blanket"], `{"match_swap":"you"}`),
  (her_turn, ["Play Granny", "Keen"], `{"match_swap":"granny"},{"match_swap":"you"}`),
  (fastened_off, ["Start afresh"], `{"open_bag":"ABC"}`),
  (match_over, ["Rematch"], `{"match_pass":"you"}`),
  (with_refused_move, ["Start afresh"], `"fasten_off"`),
  (from_later_release, ["Start afresh"], `"swap_rack"`),
]

fn ask_about(tab: BrowserTab, save: Str, buttons: [Text]) {
  replace_save(tab, save)
  for button in buttons { tab.click(button) }
}

fn all_saved(tab: BrowserTab) -> List<Text?> {
  [saved_text(tab), tab.stored(:unsent, "spare"), tab.stored(:unsent, "unravelled")]
}

test "whatever asked, a yes changes nothing that I've saved since, and the page says so" {
  set_time_limit(240s)
  (save, buttons, my_turn) = each(ways_to_be_asked)
  tab = open_game(solo_bag)
  replacements = [
    text_of([:open_bag("ABC")]),
    fastened_off,
    match_over,
    with_refused_move,
    from_later_release,
  ]
  for later in [with_turn(save, my_turn)] + replacements.filter(text => text != save) {
    for is_heard in [true, false] {
      ask_about(tab, save, buttons)
      replace_save(tab, later, is_heard: is_heard)
      before = all_saved(tab)
      tab.click("Unravel it")
      expect all_saved(tab) == before and verdict(tab) == not_unravelled
    }
  }

  ask_about(tab, save, buttons)
  tab.click("Unravel it")
  expect tally(tab).starts_with("0 ") and rack(tab).size == 7
}

test "whatever was asked about, a yes replaces no other save that the tab hasn't shown" {
  set_time_limit(120s)
  saves: List<Text> = [with_hat, with_refused_move, from_later_release]
  asked_about = each(saves)
  unseen = each(saves.filter(text => text != asked_about))
  tab = open_game("HTEM")
  ask_about(tab, asked_about, ["New blanket"])
  replace_save(tab, unseen, is_heard: false)
  tab.click("Unravel it")
  expect saved_text(tab) == unseen
}

test "a yes stands if a save that can't be read has the same text, whatever came between" {
  tab = open_game(solo_bag)
  ask_about(tab, from_later_release, ["Start afresh"])
  for text in [with_hat, from_later_release] { replace_save(tab, text) }
  tab.click("Unravel it")
  expect tally(tab) == "0 0 73"
}

test "no reply of Granny's spoils a yes, whether or not this tab heard of it" {
  set_time_limit(120s)
  tab = open_game(solo_bag)
  her_move = played_by(:granny, along(first_corner, "..T"), 0)
  for reply in [her_move, :match_swap(:granny)] {
    for is_heard in [true, false] {
      ask_about(tab, her_turn, ["New blanket"])
      replace_save(tab, text_of([open_sharp, your_h, reply]), is_heard: is_heard)
      tab.click("Unravel it")
      expect tally(tab) == "0 0 73"
    }
  }
}

test "a yes to Finish gives up no tiles that it didn't ask about" {
  set_time_limit(120s)
  tab = open_game(solo_bag)
  others = [with_turn(last_tiles, `"fasten_off",{"open_bag":"ABC"}`), text_of([:open_bag("ABC")])]
  for later in others {
    for is_heard in [true, false] {
      ask_about(tab, last_tiles, ["Finish"])
      replace_save(tab, later, is_heard: is_heard)
      tab.click("Fasten off")
      expect saved_text(tab) == later
      expect verdict(tab) == "The blanket has changed in another tab, so that turn wasn't taken."
    }
  }
}

test "a yes to Finish adds nothing to a match that another tab has begun" {
  tab = open_game("HTE")
  tab.click("Finish")
  replace_save(tab, text_of([open_sharp]))
  tab.click("Fasten off")
  expect saved_turns(tab) == [open_sharp]
}

test "on a phone, the line that says why a yes did nothing is scrolled into sight" {
  tab = open_game(solo_bag, turns: [solo_move("H")], has_touch: true)
  tab.resize(568, 320)
  tab.click("Play Granny")
  tab.click("Keen")
  replace_save(tab, your_turn)
  expect not is_within(tab, css(".verdict"), window_of(568, 320))
  tab.click("Unravel it")
  expect verdict(tab) == not_unravelled and is_within(tab, css(".verdict"), window_of(568, 320))
}

test "on a phone, Cancel goes back to my match, unless the page is saying that a yes did nothing" {
  tab = open_sharp_match(turns: [your_h, :match_swap(:granny)])
  tab.resize(568, 320)
  was_too_late = each(false, true)
  if was_too_late {
    tab.click("New blanket")
    replace_save(tab, with_turn(your_turn, `{"match_swap":"you"},{"match_swap":"granny"}`))
    tab.click("Unravel it")
  }

  tab.click("Play Granny")
  tab.click("Keen")
  expect not is_within(tab, css(".scoreboard"), window_of(568, 320))
  tab.click("Cancel")
  expect is_within(tab, css(".scoreboard"), window_of(568, 320)) == not was_too_late
}

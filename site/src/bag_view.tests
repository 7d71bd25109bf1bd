import test_tabs { BoundingBox, BrowserTab, css, open_tab, role }
import ./helpers {
  canvas, is_within, open_game, open_match, open_save, open_sharp_match, press_keys, rack,
  replace_save, saved_text, solo_bag, solo_move, standing, tally, verdict, wait_for_granny,
  window_of,
}
import ./rules/bag
import ./rules/history { Turn, open_sharp, text_of }

with test_tabs

const list = css("dialog.to-come")

fn open_list(tab: BrowserTab) { tab.click(role(:button, "In the bag")) }

// Each letter that shows a count other than 0, and then the totals.
fn listed(tab: BrowserTab) -> Text {
  counts = tab.texts(css(".to-come .count"))
  var shown = ""
  for at, letter in tab.texts(css(".to-come .face b")) {
    if counts[at] != "0" { shown.add("{letter}{counts[at]} ") }
  }

  "{shown}| {tab.texts(css(".totals")).join("")}"
}

test "the list has every letter with its value and count, and dims those that have run out" {
  tab = open_game(solo_bag)
  expect tally(tab) == "0 0 9" and tab.count(list) == 0
  open_list(tab)
  expect listed(tab) == "A1 E3 Q1 S2 U1 Y1 | 5 vowels and 4 consonants"
  expect tab.texts(css(".to-come .face b")).join("") == "ABCDEFGHIJKLMNOPQRSTUVWXYZ"
  expect tab.texts(css(".to-come .face small")).join("") == "13321423175131139111254749"
  expect tab.texts(css(".to-come .gone b")).join("") == "BCDFGHIJKLMNOPRTVWXZ"
}

test "a screen reader gives each letter once, with its count and then its value" {
  tab = open_game(solo_bag)
  open_list(tab)
  read_out = tab.texts(css(".to-come li > :not([aria-hidden=true])"))
  expect read_out.size == 26 and tab.name_of(list) == "Letters to come"
  expect read_out[..2] == ["A: 1 left, worth 1 point", "B: 0 left, worth 3 points"]
  expect read_out[4] == "E: 3 left, worth 1 point" and read_out[16] == "Q: 1 left, worth 9 points"
}

// All that shows or is read out, which letters are dimmed, and where each part of the list is.
fn impression(tab: BrowserTab) -> (Text, List<Text>, List<BoundingBox>) {
  (tab.screen(), tab.texts(css("body, .gone")), tab.bounding_boxes(css(".to-come *")))
}

test "the list is the same whatever order the bag is in, and whichever tiles are Granny's" {
  set_time_limit(120s)
  openings = each(
    [Turn.open_bag(solo_bag), :open_bag("HTEMABCAYESSUQEE")],
    [Turn.open_match(:keen, "HTEMABCDUGHTERFINOP"), :open_match(:keen, "HTEMABCPONIFRETHGUD")],
  )
  tab = open_game("")
  seen = openings.map(opening => {
    replace_save(tab, text_of([opening]))
    tab.reload()
    open_list(tab)
    impression(tab)
  })

  expect seen[0] == seen[1] and seen[0].0.contains("vowels")
}

test "the list saves nothing and leaves a half-laid word, and typing behind it lays no tile" {
  tab = open_game(solo_bag)
  tab.press("h")
  save = (saved_text(tab), tab.stored(:unsent, "spare"))
  open_list(tab)
  expect listed(tab) == "A1 E3 Q1 S2 U1 Y1 | 5 vowels and 4 consonants"
  tab.press("t")
  tab.click(css(".totals"))
  press_keys(tab, "t backspace enter escape")
  expect tab.count(list) == 0 and rack(tab) == "TEMABC"
  expect (saved_text(tab), tab.stored(:unsent, "spare")) == save
  tab.click("Stitch it for 28")
  open_list(tab)
  expect rack(tab) == "TEMABCE" and listed(tab) == "A1 E2 Q1 S2 U1 Y1 | 4 vowels and 4 consonants"
}

test "a tap on the number opens the list, and after Close, Enter stitches the word" {
  tab = open_game(solo_bag)
  tab.press("h")
  cell = tab.bounding_box(css(".bag"))
  tab.point_at(css(".bag"), cell.width / 2.0, cell.height - 10.0)
  tab.pointer_down()
  tab.pointer_up()
  tab.click("Close")
  expect tab.count(list) == 0 and tab.is_focused(canvas)
  tab.press("enter")
  expect tally(tab) == "28 1 8"
}

test "the keyboard reaches the list, and doesn't stitch or turn the word on the way" {
  key = each("enter", "space")
  tab = open_game(solo_bag)
  press_keys(tab, "h t")
  tab.focus("Lay E")
  tab.press("shift+tab")
  expect tab.is_focused(role(:button, "In the bag"))
  tab.press(key)
  expect tab.count(list) == 1 and tab.is_focused("Close")
  tab.press(key)
  expect tab.count(list) == 0 and tab.is_focused(role(:button, "In the bag"))
  expect verdict(tab) == "HAT 7 + HO 4 + loop 20" and tally(tab) == "0 0 9"
}

test "tiles that I swap away are counted again" {
  tab = open_game(solo_bag)
  tab.click("Swap")
  open_list(tab)
  expect rack(tab) == "EEQUSSE"
  expect listed(tab) == "A2 B1 C1 E1 H1 M1 T1 Y1 | 3 vowels and 6 consonants"
}

test "an open list follows a turn that's taken in another tab" {
  first = open_game(solo_bag)
  second = open_tab("/")
  open_list(first)
  press_keys(second, "h enter")
  expect listed(first) == "A1 E2 Q1 S2 U1 Y1 | 4 vowels and 4 consonants"
}

test "the list stays open when another tab starts a match, and the keys work once it's shut" {
  tab = open_game(solo_bag)
  tab.press_in(role(:button, "In the bag"), "enter")
  replace_save(tab, text_of([:open_match(:keen, "HTEMABCVVVVVVVA")]))
  expect listed(tab) == "A1 V7 | 1 vowel and 7 consonants"
  press_keys(tab, "t escape h")
  expect tab.count(list) == 0 and rack(tab) == "TEMABC"
}

test "an empty bag says so and lists nothing, and a new bag is counted afresh" {
  tab = open_game("HTEMABCQ")
  open_list(tab)
  expect listed(tab) == "Q1 | 0 vowels and 1 consonant"
  press_keys(tab, "escape h enter")
  open_list(tab)
  expect listed(tab) == "| The bag is empty." and tab.count(css(".to-come li")) == 0
  tab.click("Close")
  tab.click("Finish")
  tab.click("Fasten off")
  tab.click("Keep ruffling with a new bag")
  open_list(tab)
  counts = tab.texts(css(".to-come .count")).filter_map(count => count.to_int())
  held = rack(tab).bytes.map(letter => Int(letter - 'A'))
  vowels = [0, 4, 8, 14, 20].sum(at => counts[at])
  expect counts.sum() == 73 and held.size == 7
  expect listed(tab).ends_with("| {vowels} vowels and {73 - vowels} consonants")
  expect vowels + held.count(at => at is 0 | 4 | 8 | 14 | 20) == 32
  expect counts[4] + held.count(at => at == 4) == 10
    and counts[16] + held.count(at => at == 16) == 1
}

test "a locked blanket's list can be looked at, and its save is left alone" {
  tab = open_game("VTEMABCQU", turns: [solo_move("V")])
  save = saved_text(tab)
  open_list(tab)
  expect listed(tab) == "Q1 U1 | 1 vowel and 1 consonant" and saved_text(tab) == save
}

test "in a match the list says that it counts Granny's tiles, and follows her reply" {
  tab = open_sharp_match()
  press_keys(tab, "h enter")
  open_list(tab)
  expect listed(tab) == "A1 D1 E1 G1 H1 I1 L1 N1 O1 P1 R1 S1 T1 U1 W1 | 5 vowels and 10 consonants"
  expect tab.is_visible("Granny's 7 tiles are counted with the bag's 8, so that hers stay hidden.")
  wait_for_granny()
  expect listed(tab) == "A1 H1 I1 L1 N1 O1 P1 S1 W1 | 3 vowels and 6 consonants"
  expect standing(tab) == "28 (1 loop) | 67 (1 loop, 7 tiles) | 2"
}

test "the list has none of Granny's tiles once the bag is empty, or the match is over" {
  tab = open_match(:keen, "HTEMABC DUGHTER")
  open_list(tab)
  expect listed(tab) == "| The bag is empty." and tab.count(css(".with-hers")) == 0
  swaps = [Turn.match_swap(:you), :match_swap(:granny), :match_swap(:you), :match_swap(:granny)]
  replace_save(tab, text_of([Turn.open_match(:keen, "AAAAAAABBBBBBBCCCCCCC")] + swaps))
  expect listed(tab) == "A7 | 7 vowels and 0 consonants" and tab.count(css(".with-hers")) == 0
}

fn expect_list_in_sight(tab: BrowserTab, width: Int, height: Int) {
  tab.resize(width, height)
  expect is_within(tab, list, window_of(width, height)) and not tab.overflows_horizontally(list)
  parts = css(".to-come :is(h2, button, p, li, .face, .count)")
  expect tab.count(css(".to-come .face")) == 26 and is_within(tab, parts, tab.bounding_box(list))
  expect tab.count(css(".to-come :is(li, .totals, button)")) == 28
}

test "on a phone, the whole list is in sight, with its totals, Close and any line about Granny" {
  set_time_limit(120s)
  (opening, said) = each(
    (Turn.open_bag(solo_bag), "5 vowels and 4 consonants"),
    (open_sharp, "5 vowels and 11 consonants"),
    (Turn.open_match(:keen, "E".repeat(80)), "73 vowels and 0 consonants"),
  )
  has_touch = each(true, false)
  tab = open_save([opening], has_touch: has_touch)
  if has_touch { tab.tap(role(:button, "In the bag")) } else { open_list(tab) }
  expect listed(tab).ends_with("| {said}")
  expect tab.is_visible(css(".with-hers")) == (opening is :open_match(_, _))
  for (width, height) in [(320, 480), (320, 568), (360, 640), (568, 320), (640, 320), (667, 331)] {
    expect_list_in_sight(tab, width, height)
  }
}

// A match with a whole bag has the most to show. The sizes are the least heights for each width,
// and those just past each place where the layout changes.
test "the longest list fits any screen from 320 by 480 upright, or from 568 by 320 sideways" {
  set_time_limit(240s)
  tab = open_match(:keen, bag.shuffled(1), has_touch: each(true, false))
  open_list(tab)
  for width in [320, 340, 360, 390, 416, 417, 480] { expect_list_in_sight(tab, width, 480) }
  for width in [568, 640, 641, 932] {
    for height in [320, 416, 417] { expect_list_in_sight(tab, width, height) }
  }
}

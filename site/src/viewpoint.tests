import random
import test_tabs { BrowserTab, wait }
import ./disk/point { Point }
import ./helpers {
  at_first, canvas, click_at, open_game, open_sharp_match, rack, solo_bag, verdict,
}
import ./rules/board { east }
import ./rules/heading { Heading }
import ./rules/history { your_h }

with test_tabs

// Each frame is slow to paint here, so there are few.
fn with_motion(tab: BrowserTab) -> BrowserTab {
  tab.set_frame_rate(15)
  tab.set_reduced_motion(false)
  tab
}

fn cursor_round(tab: BrowserTab) -> Int {
  tab.name_of(canvas).cut_last(' ').1?.replace(".", "").to_int() else panic("no round is given")
}

// Returns the cursor's round after each press.
fn hold(tab: BrowserTab, key: Str, presses: Size, a_second: Int) -> List<Int> {
  var rounds = List<Int>()
  for press in 0..presses {
    if press == 0 { tab.key_down(key) } else { tab.key_repeat(key) }
    rounds.push(cursor_round(tab))
    wait(1s / a_second)
  }

  tab.key_up(key)
  rounds
}

table Arrow | x: F64 | y: F64 {
  left      | -1.0   | 0.0
  right     | 1.0    | 0.0
  up        | 0.0    | -1.0
  down      | 0.0    | 1.0
}

// A model of slow presses, in which the view comes to rest before each. Returns the cursor's
// rounds, and where on the disk it ends up.
fn walk_slowly(arrows: [Arrow]) -> (List<Int>, Point) {
  var view = Camera(home), square = home.square, rounds = List<Int>()
  for arrow in arrows {
    side = view.side_facing(square, Point { x: arrow.x, y: arrow.y })
    square = Heading { square, side }.ahead().square
    rounds.push(square.round())
    while not view.approach(Spot { square }, 0.12, within: 0.7) {}
  }

  frame = view.frame_of(square) else panic("the cursor is out of sight")
  expect frame.scale() > 0.5
  (rounds, frame.middle())
}

// If the cursor is there, then a tap unpicks the tile that's laid on it.
fn expect_cursor_at(tab: BrowserTab, point: Point) {
  tab.press("t")
  expect rack(tab) == "HEMABC"
  click_at(tab, point)
  expect rack(tab) == "HTEMABC"
}

test "a held arrow key goes straight out, a round at a time" {
  set_time_limit(240s)
  tab = with_motion(open_game(solo_bag))
  arrow = each(Arrow.all)
  (slow_rounds, resting_place) = walk_slowly(List.filled(40, arrow))
  expect slow_rounds == List.filled_by(40, at => at + 1)
  expect hold(tab, arrow.name, 40, 30) == slow_rounds
  wait(1s - 33ms)
  expect_cursor_at(tab, resting_place)
}

test "a held arrow key doesn't come back to unpick a tile" {
  set_time_limit(120s)
  tab = open_game(solo_bag)
  tab.press("h")
  click_at(tab, at_first(east.behind().square))
  expect cursor_round(tab) == 1
  expect hold(with_motion(tab), "right", 90, 30).last() == 91 and rack(tab) == "TEMABC"
}

test "however arrow keys are timed, they visit the same squares, and the view soon catches up" {
  set_time_limit(240s)
  (seed, is_reduced, frame_rate) =
    each((1, false, 60), (2, false, 30), (3, false, 8), (4, true, 60))
  var rng = random.new(seed), arrows = List<Arrow>(), rounds = List<Int>()
  while arrows.size < 20 { arrows.grow_by(1 + rng.below(9), Arrow.all[rng.below(4)]) }
  tab = open_game(solo_bag)
  tab.set_reduced_motion(is_reduced)
  tab.set_frame_rate(frame_rate)
  for arrow in arrows {
    wait([0ms, 5ms, 20ms, 33ms, 33ms, 90ms][rng.below(6)])
    tab.press(arrow.name)
    rounds.push(cursor_round(tab))
  }

  (slow_rounds, resting_place) = walk_slowly(arrows)
  expect rounds == slow_rounds
  wait(1s)
  expect_cursor_at(tab, resting_place)
}

test "Granny's reply doesn't take the view, or the way, from an arrow key that's held" {
  set_time_limit(120s)
  tab = with_motion(open_sharp_match(turns: [your_h]))
  wait(600ms)
  expect hold(tab, "right", 24, 30) == List.filled_by(24, at => at + 1)
  expect verdict(tab).starts_with("Granny played TRUDGE")
}

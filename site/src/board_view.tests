import test_tabs { BrowserTab, TestColor, wait }
import ./disk/point { Point }
import ./helpers {
  at_first, canvas, click_at, color_at, open_game, pixel, point_at, press_keys, rack, settle,
  solo_move,
}
import ./rules/board { east }
import ./rules/history { Turn }

with test_tabs

// This is on a letter's medallion, just above the letter.
const above_letter = Point { y: 0.098 }

fn is_cream(color: TestColor) -> Bool { color == TestColor { r: 250, g: 243, b: 225, a: 255 } }

fn cursor(tab: BrowserTab) -> Text {
  tab.name_of(canvas).replace("The blanket. The cursor is on ", "")
}

test "a pinned letter is gold, and turns cream when it's stitched in" {
  tab = open_game("HT")
  spot = at_first(:center, point: above_letter)
  tab.press("h")
  expect color_at(tab, spot) == TestColor { r: 248, g: 217, b: 140, a: 255 }
  tab.press("enter")
  expect is_cream(color_at(tab, spot))
}

test "a click picks a square, another turns the word, and one on a pinned tile takes it back" {
  tab = open_game("ET")
  y_of_yarn = at_first(east.around().behind().square)
  click_at(tab, y_of_yarn)
  expect cursor(tab) == "Y, in round 1."
  click_at(tab, at_first(:center))
  tab.press("t")
  expect rack(tab) == "E"
  faced = cursor(tab)
  click_at(tab, at_first(:center))
  expect rack(tab) == "ET"
  click_at(tab, at_first(:center))
  tab.press("t")
  expect cursor(tab) != faced
}

test "a drag brings a letter to the middle, and doesn't pick it, even if the blanket is locked" {
  tab = open_game("ET", turns: each(List<Turn>(), [solo_move("V")]))
  expect not is_cream(color_at(tab, above_letter))
  point_at(tab, at_first(east.around().behind().square))
  tab.pointer_down()
  point_at(tab, Point {})
  settle()
  tab.pointer_up()
  expect is_cream(color_at(tab, above_letter)) and cursor(tab) == "an empty square, in round 0."
  click_at(tab, Point {})
  expect cursor(tab) == "Y, in round 1."
}

test "five arrow keys walk around a corner" {
  tab = open_game("ET")
  var visited = List<Text>()
  for key in ["left", "down", "right", "right", "up"] {
    tab.press(key)
    visited.push(cursor(tab).cut(',').0)
  }

  expect visited == ["A", "R", "O", "O", "an empty square"]
}

test "a flicked blanket slides on, and a slow device has its stitches back when it stops" {
  tab = open_game("ET")
  (is_reduced, round) = each((true, 1), (false, 3))
  tab.set_reduced_motion(is_reduced)
  tab.set_frame_rate(15)
  point_at(tab, Point { x: -0.3 })
  tab.pointer_down()
  for x in [-0.1, 0.1, 0.3] {
    wait(16ms)
    point_at(tab, Point { x })
  }

  tab.pointer_up()
  wait(2s)
  shades = List.filled_by(8, at => color_at(tab, Point { x: F64(at) / 100.0 }).b)
  expect Set.of(shades).size > 5
  click_at(tab, Point {})
  expect cursor(tab).ends_with("in round {round}.")
}

test "after a move, the next word turns around the cursor and not the last word's start" {
  tab = open_game("HTE")
  press_keys(tab, "h enter h a t enter space")
  expect cursor(tab) == "T, in round 2."
}

test "a touch that's interrupted picks nothing, and the next tap works" {
  tab = open_game("ET", has_touch: true)
  a_of_yarn = pixel(tab, at_first(east.ahead().square))
  tab.finger_down(canvas, a_of_yarn.x, a_of_yarn.y)
  tab.cancel_touch()
  expect cursor(tab) == "an empty square, in round 0."
  tab.finger_down(canvas, a_of_yarn.x, a_of_yarn.y)
  tab.finger_up()
  expect cursor(tab) == "A, in round 1."
}

const far_away = "right right right up up up up left up up up"

test "after Home, the arrow keys go on from the start" {
  tab = open_game("HTE")
  press_keys(tab, "{far_away} home")
  settle()
  expect cursor(tab) == "an empty square, in round 0."
  tab.press("left")
  expect cursor(tab).ends_with("in round 1.")
}

test "after any jump, the cursor is on the square that was jumped to, with no need for a click" {
  set_time_limit(120s)
  tab = open_game("HTE")
  press_keys(tab, "h a t enter {far_away}")
  (control, key, goal) = each(
    (canvas, "home", "H, in round 0."),
    ("Back to the start", "enter", "H, in round 0."),
    ("HAT 31", "enter", "A, in round 1."),
  )
  settle()
  tab.press_in(control, key)
  expect cursor(tab) == goal
}

// The center square is up and to the right of the corner that's in the middle.
test "a bud is closed: it has a green cup where a flower has pollen, and one tip" {
  tab = open_game("HT")
  (cup, tip) = (color_at(tab, Point {}), color_at(tab, Point { x: 0.05, y: -0.05 }))
  expect cup.g > cup.r + 30 and cup.g > cup.b + 30 and tip.b > tip.r + 40
  for x in [-0.06, 0.06] {
    beside = color_at(tab, Point { x, y: x })
    expect beside.r > beside.b
  }
}

import test_tabs { BrowserTab, wait }
import ./disk/point { Point }
import ./helpers { at_first, canvas, click_at, open_game, rack }
import ./rules/board { east }

with test_tabs

const solo_bag = "HTEMABCEEQUSSEYA"

// Each frame is slow to paint here, so there are few.
fn with_motion(tab: BrowserTab) -> BrowserTab {
  tab.set_frame_rate(15)
  tab.set_reduced_motion(false)
  tab
}

fn cursor_round(tab: BrowserTab) -> Int {
  tab.name_of(canvas).cut_last(' ').1?.replace(".", "").to_int() else panic("no round is given")
}

// Returns the cursor's round after each press.
fn hold(tab: BrowserTab, key: Str, presses: Size, a_second: Int) -> List<Int> {
  var rounds = List<Int>()
  for press in 0..presses {
    if press == 0 { tab.key_down(key) } else { tab.key_repeat(key) }
    rounds.push(cursor_round(tab))
    wait(1s / a_second)
  }

  tab.key_up(key)
  rounds
}

test "a held arrow key goes straight out, a round at a time" {
  set_time_limit(240s)
  tab = with_motion(open_game(solo_bag))
  key = each("right", "left", "up", "down")
  expect hold(tab, key, 40, 30) == List.filled_by(40, at => at + 1)
}

test "a held arrow key doesn't come back to unpick a tile" {
  set_time_limit(120s)
  tab = open_game(solo_bag)
  tab.press("h")
  click_at(tab, at_first(east.behind().square))
  expect cursor_round(tab) == 1
  expect hold(with_motion(tab), "right", 90, 30).last() == 91 and rack(tab) == "TEMABC"
}

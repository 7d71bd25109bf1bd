// What the page's tests share.
import json
import test_tabs { BoundingBox, BrowserTab, TestColor, TestFile, css, open_blank_tab, wait }
import ./disk/camera { Camera, corner_spot }
import ./disk/point { Point }
import ./picture/blanket
import ./rules/board { Tile, along }
import ./rules/game { first_corner }
import ./rules/granny { Level }
import ./rules/history { History, Turn, played, text_of }
import ./rules/matches { match_bag }
import ./rules/square { Square }

pub const canvas = css("#board")

// The usual bag of a solo game. A match's is `match_bag`, in rules/matches.tests.
pub const solo_bag = "HTEMABCEEQUSSEYA"

// A word that starts on the center square, with the arrow as the page opens. A dot skips a square.
pub fn solo_move(word: Str) -> Turn { played(along(first_corner, word), 0) }

// After these two tiles, an E on the center square closes two loops.
pub const i_of_pi = Tile { square: Square.center.child(5), letter: 'I' }
pub const t_of_it = Tile { square: Square.center.child(6), letter: 'T' }

// A save with more JSON in its list of turns.
pub fn with_turn(save: Str, turn: Str) -> Text { "{save[..save.size - 2]},{turn}]}" }

pub const with_hat = text_of([:open_bag(solo_bag), solo_move("H.T")])
pub const with_refused_move = text_of([:open_bag(solo_bag), solo_move("C")])

// This has a kind of turn that only a later release could read.
pub const from_later_release = with_turn(with_hat, `"pass"`)

pub fn open_game(bag: Str, turns: [Turn] = [], has_touch: Bool = false) -> BrowserTab {
  open_save([Turn.open_bag(bag)] + turns, has_touch: has_touch)
}

// The bag has spaces after your rack and hers.
pub fn open_match(
  level: Level,
  bag: Str,
  turns: [Turn] = [],
  has_touch: Bool = false,
) -> BrowserTab {
  open_save([Turn.open_match(level, bag.replace(" ", ""))] + turns, has_touch: has_touch)
}

pub fn open_sharp_match(turns: [Turn] = [], has_touch: Bool = false) -> BrowserTab {
  open_match(:sharp, match_bag, turns: turns, has_touch: has_touch)
}

// Opens the page on these turns. Glides are instant, since each frame is slow to paint here.
pub fn open_save(turns: [Turn], has_touch: Bool = false) -> BrowserTab {
  tab = open_blank_tab()
  if has_touch { tab.add_touch_screen() }
  tab.resize(1000, 560)
  tab.set_reduced_motion(true)
  replace_save(tab, text_of(turns))
  tab.visit("/")
  tab
}

// This is what another tab does when it saves. A tab that's asleep doesn't hear of it.
pub fn replace_save(tab: BrowserTab, text: Str?, is_heard: Bool = true) {
  tab.store(:local, "blanket", text, is_heard: is_heard)
}

pub fn saved_text(tab: BrowserTab) -> Text? { tab.stored(:local, "blanket") }

pub fn saved_turns(tab: BrowserTab) -> List<Turn> {
  json.decode<History>(saved_text(tab) else "").turns
}

pub fn settle() { wait(300ms) }

// Granny has two seconds to reply.
pub fn wait_for_granny() { wait(2s) }

// The browser encodes a picture in real time, which a long wait on the page's clock skips over.
pub fn wait_for_downloads(tab: BrowserTab) -> List<TestFile> {
  for _ in 0..1000 {
    if tab.downloads().is_empty() { wait(1ms) } else { break }
  }

  tab.downloads()
}

pub fn press_keys(tab: BrowserTab, keys: Str) {
  for key in keys.words() { tab.press(key) }
}

// The tiles that are still on the rack.
pub fn rack(tab: BrowserTab) -> Text { tab.texts(css(".rack .tile:enabled b")).join("") }

pub fn verdict(tab: BrowserTab) -> Text { tab.texts(css(".verdict")).join("") }

// The score, the loops and the tiles in the bag.
pub fn tally(tab: BrowserTab) -> Text { tab.texts(css(".tally dd")).join(" ") }

// A match's scores, loops and tiles: yours, hers and the bag's.
pub fn standing(tab: BrowserTab) -> Text { tab.texts(css(".scoreboard dd")).join(" | ") }

pub fn window_of(width: Int, height: Int) -> BoundingBox {
  BoundingBox { x: 0.0, y: 0.0, width: F64(width), height: F64(height) }
}

// Whether all that matches the target is wholly inside this frame, to the nearest pixel. Something
// has to match.
pub fn is_within(tab: BrowserTab, target: Str, frame: BoundingBox) -> Bool {
  boxes = tab.bounding_boxes(target)
  expect not boxes.is_empty()
  boxes.all(
    box => box.x > frame.x - 0.5
      and box.y > frame.y - 0.5
      and box.x + box.width < frame.x + frame.width + 0.5
      and box.y + box.height < frame.y + frame.height + 0.5
  )
}

// Where a point of a square is in the disk, before the blanket has been moved.
pub fn at_first(square: Square, point: Point = Point {}) -> Point {
  frame = Camera(corner_spot(first_corner)).frame_of(square) else panic("it's out of sight")
  frame.place(point)
}

pub fn pixel(tab: BrowserTab, point: Point) -> Point {
  (point / blanket.reach + Point { x: 1.0, y: 1.0 }) * (tab.bounding_box(canvas).width / 2.0)
}

pub fn point_at(tab: BrowserTab, point: Point) {
  at = pixel(tab, point)
  tab.point_at(canvas, at.x, at.y)
}

pub fn click_at(tab: BrowserTab, point: Point) {
  point_at(tab, point)
  tab.pointer_down()
  tab.pointer_up()
}

pub fn color_at(tab: BrowserTab, point: Point) -> TestColor {
  at = pixel(tab, point)
  tab.color_at(canvas, at.x, at.y)
}

// The match stands as it should after your H and her TRUDGE.
pub fn expect_one_move_each(tab: BrowserTab) {
  expect standing(tab) == "28 (1 loop) | 67 (1 loop, 7 tiles) | 2" and saved_turns(tab).size == 3
  expect verdict(tab).starts_with("Granny played TRUDGE") and rack(tab) == "TEMABCF"
}

import test_tabs { BrowserTab, css }
import ./helpers { at_first, canvas, open_game, pixel, point_at, rack, verdict }
import ./rules/board { east }
import ./rules/heading { Heading }

with test_tabs

fn carry(tab: BrowserTab, letter: Str, to: Heading) {
  tab.point_at("Lay {letter}", 10, 10)
  tab.pointer_down()
  point_at(tab, at_first(to.square))
}

test "tiles can be dragged to their squares in any order" {
  tab = open_game("HTE")
  carry(tab, "T", east.ahead().ahead())
  expect tab.texts(css(".held b")) == ["T"]
  tab.pointer_up()
  carry(tab, "H", east)
  tab.pointer_up()
  expect verdict(tab) == "HAT 7 + HO 4 + loop 20" and rack(tab) == "E"
}

test "a tile goes back if it's dropped on a letter or off the disk, or if Escape is pressed" {
  tab = open_game("HTE")
  carry(tab, "H", east.ahead())
  tab.pointer_up()
  expect verdict(tab) == "That square already has a letter."
  carry(tab, "H", east)
  tab.point_at(css("h1"), 10, 10)
  tab.pointer_up()
  carry(tab, "H", east)
  tab.press("escape")
  tab.pointer_up()
  expect rack(tab) == "HTE" and tab.count(css(".held")) == 0
}

test "a finger can drag a tile or tap it, and an interrupted touch lays nothing" {
  tab = open_game("HTE", has_touch: true)
  gap = pixel(tab, at_first(:center))
  tab.finger_down("Lay E", 10, 10)
  tab.finger_move(canvas, gap.x, gap.y)
  tab.cancel_touch()
  tab.finger_down("Lay H", 10, 10)
  tab.finger_move(canvas, gap.x, gap.y)
  tab.finger_up()
  tab.tap("Lay T")
  expect verdict(tab) == "HAT 7 + HO 4 + loop 20"
}

test "shuffling reorders the rack, and leaves pinned tiles where they are" {
  tab = open_game("HABCDEF")
  tab.press("h")
  tab.click("Shuffle")
  expect rack(tab) != "ABCDEF" and rack(tab).bytes.sorted() == "ABCDEF".bytes
  expect verdict(tab) == "HA 4 + HO 4 + loop 20"
}

import test_tabs { css, open_tab }

with test_tabs

test "the blanket is painted, and the canvas is clear around it" {
  tab = open_tab("/")
  expect tab.color_at(css("#board"), 300, 300).a == 255
  expect tab.color_at(css("#board"), 5, 5).a == 0
}

test "dragging moves the picture" {
  tab = open_tab("/")
  before = tab.color_at(css("#board"), 300, 300)
  tab.point_at(css("#board"), 100, 300)
  tab.pointer_down()
  tab.point_at(css("#board"), 400, 300)
  tab.pointer_up()
  expect tab.color_at(css("#board"), 300, 300) != before
}

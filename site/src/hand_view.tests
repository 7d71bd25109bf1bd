import test_tabs { css }
import ./helpers { open_game, press_keys, verdict }

with test_tabs

test "the line above the rack says what to do next, and goes when the last tile is stitched" {
  tab = open_game("HT")
  expect verdict(tab).starts_with("These words are one square short of a loop.")
  press_keys(tab, "h enter escape")
  expect verdict(tab) == "Pick a square, and then lay some tiles."
  press_keys(tab, "t enter")
  expect tab.texts(css(".words li")) == ["HAT 7", "HA 28"] and tab.is_visible("Fastened off!")
  expect tab.count(css(".verdict")) == 0 and not tab.screen().contains("HAT scores 7.")
}

test "the line above the rack says when tiles join nothing, or aren't in one run" {
  tab = open_game("HTEMABC")
  press_keys(tab, "right right right t")
  expect verdict(tab) == "Your word has to join a letter that's already on the blanket."
  press_keys(tab, "escape home h up t")
  expect verdict(tab) == "Keep your tiles in one straight run, with no gaps."
}

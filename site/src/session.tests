import json
import test_tabs
import ./helpers { open_game }
import ./rules/board { along }
import ./rules/history { played }

with test_tabs

const with_hat =
  json.encode(History { turns: [:open_bag("HTEMABCDFGIJ"), played(along(first_corner, "H.T"), 0)] })

// As a later release might write it, with a kind of turn that this one hasn't got.
const from_later_release = with_hat.replace("0]}]}", `0]},"pass"]}`)

test "a save that can't be read is still there after a visit" {
  tab = open_game("HTE")
  tab.store(:local, "blanket", from_later_release)
  tab.reload()
  expect tab.stored(:local, "blanket") == from_later_release
}

test "New blanket asks first, even in a tab that slept through the moves" {
  tab = open_game("HTEMABCDFGIJ")
  tab.store(:local, "blanket", with_hat, is_heard: false)
  tab.click("New blanket")
  expect tab.stored(:local, "blanket") == with_hat and tab.is_visible("Unravel it")
}

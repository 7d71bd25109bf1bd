import ./board { along, east }
import ./game { dealt }

test "a verdict names the run that spoils a move, even if it's only a crossing" {
  game = dealt("VHT")
  expect judge(game, along(east, "H.T")) is :playable(_)
  expect judge(game, along(east, "V.T")) == :refused("VO isn't in the word list, from either end.")
}

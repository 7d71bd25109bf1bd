import ./bag
import ./board { along, east }

// The usual bag of a match, in which Sharp answers your H with TRUDGE.
pub const match_bag = "HTEMABC DUGHTER FINOPLSAW"

// The spaces come after your rack and hers.
pub fn dealt_match(level: Level, tiles: Str) -> Match { Match(level, tiles.replace(" ", "").bytes) }

pub fn let_her_play(edit contest: Match) {
  tiles = contest.her_choice() else panic("she has no move")
  contest.play(:granny, tiles, contest.yarns_of(:granny).last() else 0)
}

pub fn after_trudge() -> Match {
  var contest = dealt_match(:sharp, match_bag)
  contest.play(:you, along(east, "H"), 0)
  let_her_play(edit contest)
  contest
}

fn scores(contest: Match) -> (Int, Int) { (contest.score(:you), contest.score(:granny)) }

expect Match(:keen, bag.shuffled(1).bytes).game.bag.size == 66

test "each player draws from the one bag, and earns their own points and yarns" {
  contest = after_trudge()
  expect scores(contest) == (28, 67) and contest.is_turn_of(:you)
  expect contest.game.rack == "TEMABCF".bytes and contest.her_rack == "HINOPLS".bytes
  expect contest.game.bag == "AW".bytes
  expect contest.yarns_of(:you) == [0, 1] and contest.yarns_of(:granny) == [0, 2]
  expect contest.loops_of(:you) == 1 and contest.loops_of(:granny) == 1
  expect contest.tiles_left(each(Player.all)).is_empty()
}

test "nobody plays out of turn, from the other's rack or in the other's yarn" {
  var contest = dealt_match(:sharp, "HTEMABC DUGHTER F")
  expect contest.play(:granny, along(east, "H"), 0) fails OutOfTurn {}
  expect contest.play(:you, along(east, "D"), 0) fails NotAllowed.not_on_rack
  expect contest.pass(:you) fails NotAllowed.bag_has_tiles
  contest.play(:you, along(east, "H"), 0)
  expect contest.play(:you, along(east, "..T"), 0) fails OutOfTurn {}
  expect contest.pass(:you) fails OutOfTurn {}
  expect contest.play(:granny, along(east, "..M"), 0) fails NotAllowed.not_on_rack
  expect contest.play(:granny, along(east, "..T"), 1) fails NotAllowed.yarn_not_earned
  expect contest.swap_rack(:granny) fails NotAllowed.bag_is_empty
  expect contest.play(:granny, along(east, "..T"), 0) succeeds
}

test "a swap costs the turn, and sends the rack to the bottom of the shared bag" {
  var contest = dealt_match(:sharp, "HTEMABC VVVVVVV FDUGHTER")
  contest.play(:you, along(east, "H"), 0)
  expect contest.her_choice() is none
  contest.swap_rack(:granny)
  contest.swap_rack(:you)
  expect contest.game.rack == "VVVVVVV".bytes
  let_her_play(edit contest)
  expect scores(contest) == (28, 67) and contest.game.bag.size == 1
}

test "a move that empties a rack and the bag ends the match at once" {
  var yours = dealt_match(:sharp, "DUGHTER QZJXVKW")
  yours.play(:you, along(east, "D.UGHTER"), 0)
  expect scores(yours) == (72, -46) and yours.leader() == :you
  expect yours.tiles_left(:granny) == "QZJXVKW".bytes and yours.pass(:granny) fails OutOfTurn {}

  var hers = dealt_match(:sharp, "VVVVVVV DUGHTER")
  hers.pass(:you)
  let_her_play(edit hers)
  expect scores(hers) == (-35, 72) and hers.leader() == :granny
}

test "a move that empties only the bag doesn't end the match" {
  var contest = dealt_match(:sharp, "DUGHTER QZJXVKW A")
  contest.play(:you, along(east, "D.UGHTER"), 0)
  expect contest.is_turn_of(:granny) and scores(contest) == (72, 0)
}

test "four turns in a row without a move end the match, and three don't" {
  var contest = dealt_match(:keen, "HTEMABC VVVVVVV")
  contest.play(:you, along(east, "H"), 0)
  for player in [Player.granny, :you, :granny] { contest.pass(player) }
  expect not contest.is_over() and scores(contest) == (28, 0)
  contest.pass(:you)
  expect contest.is_over() and scores(contest) == (16, -35)
}

test "swaps count toward the four turns that end a match, and equal scores are a draw" {
  var contest = dealt_match(:keen, "V".repeat(each(14, 15)))
  for player in [Player.you, :granny, :you, :granny] {
    if contest.game.bag.is_empty() { contest.pass(player) } else { contest.swap_rack(player) }
  }

  expect contest.is_over() and scores(contest) == (-35, -35) and contest.leader() is none
}

test "your tiles and the bag's make no difference to her move" {
  level = each(Level.all)
  choices = [match_bag, "HQZJXVK DUGHTER WASLPONIF"].map(tiles => {
    var contest = dealt_match(level, tiles)
    contest.play(:you, along(east, "H"), 0)
    contest.her_choice()
  })

  expect choices[0] is not none and choices[0] == choices[1]
}

test "her tiles are counted among the letters to come, so her swap doesn't show in them" {
  var contest = dealt_match(:sharp, "HTEMABC VVVVVVJ FDUGHTER")
  expect contest.letters_to_come() == Stock("VVVVVVJFDUGHTER".bytes)
  contest.play(:you, along(east, "H"), 0)
  expect contest.letters_to_come() == Stock("VVVVVVJDUGHTER".bytes)
  contest.swap_rack(:granny)
  expect contest.letters_to_come() == Stock("VVVVVVJDUGHTER".bytes)
  contest.swap_rack(:you)
  expect contest.letters_to_come() == Stock("TEMABCFDUGHTER".bytes)
}

test "no letter is to come from an empty bag, whatever she holds" {
  expect dealt_match(:sharp, "HTEMABC DUGHTER").letters_to_come() == Stock([])
}

test "once the match is over, the letters to come are the bag's alone" {
  var contest = dealt_match(:keen, "AAAAAAA BBBBBBB CCCCCCC")
  for player in [Player.you, :granny, :you, :granny] { contest.swap_rack(player) }
  expect contest.is_over() and contest.letters_to_come() == Stock("AAAAAAA".bytes)
}

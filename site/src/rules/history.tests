import ./bag
import ./board { along, east }
import ./game { dealt }
import ./heading { Side, walk }
import ./hint
import ./matches { after_trudge, match_bag }
import ./reply { her_reply }
import ./scoring

test "a square's path leads back to it" (turns: List<Side>) {
  square = walk(turns).square
  expect square_at(path_to(square)) == square
}

test "a saved game comes back as it was left" {
  history = History { turns: [:open_bag("HTABCDEFGI"), played(along(east, "H.T"), 0), :swap_rack] }
  game = json.decode<History>(json.encode(history)).replay()
  expect game.score() == 31 and game.yarn_count() == 2
  expect game.rack == "IABCDEF".bytes and game.bag == "G".bytes
}

type Step = hinted(yarn: u8) | lay(route: List<Side>) | swap | finish
type Steps = List<Step> where it.size <= 12

// The bags are short, so that a few steps can get through one.
test "after any steps, the saved game is the one that was being played" (seed: Int, steps: Steps) {
  short_bag: Bag = bag.shuffled(seed)[..12]
  var game = dealt(short_bag), history = History { turns: [:open_bag(short_bag)] }
  for step in steps {
    match step {
      :hinted(choice) => {
        tiles = hint.suggest(game, [])?.tiles else continue
        yarn = Int(choice) % game.yarn_count()
        history.turns.push(played(tiles, yarn))
        game.play(tiles, yarn)
      }
      :lay(route) => {
        tiles = along(walk(route), game.rack.utf8_lossy().first_bytes(1))
        history.turns.push(played(tiles, 0))
        game.play(tiles, 0) catch _ { continue }
      }
      :swap => {
        history.turns.push(:swap_rack)
        game.swap_rack() catch _ { continue }
      }
      :finish => {
        history.turns.push(:fasten_off)
        game.fasten_off() catch _ { continue }
        history.turns.push(:open_bag(short_bag))
        game.open_bag(short_bag.bytes)
      }
    }
  }

  expect json.decode<History>(json.encode(history)).replay() == game
}

// This has every kind of turn. Never edit it: if a change to the rules, the opening words or the
// squares' names spoils this game, it spoils the ones in people's browsers too.
const first_release: Str = embed "saves/first_release.json"

pub fn long_game() -> Game { json.decode<History>(first_release).replay() }

test "a game that the first release saved still has all its letters, yarns and points" {
  game = long_game()
  expect game.moves.map(it => it.main_word().text()).join(" ")
    == "LIMBO VEIN TIME FOPS GLUED ROANS ETHOS ROLES POACH ITEM COYER YEARN QAT DUCT DOE ZAS "
      + "DIRK ABY FAUX JIB LEAFING EYED UGLY QUAKE HAJ KALES"
  expect game.moves.map(it => it.yarn)
    == [0, 1, 1, 3, 2, 5, 7, 4, 9, 10, 5, 12, 13, 6, 15, 16, 8, 18, 18, 9, 19, 19, 20, 10, 22, 11]
  expect game.board.letters.size == 103 and game.yarn_count() == 25 and game.score() == 1059
  expect game.rack == "ROCPUBW".bytes
  expect game.bag == "AMTOLOFERNIHRIDOSSESOFRAESMEXZACILAVATYGEEBDNIROPNTNITIT".bytes
}

test "a forged turn is left out" {
  forged: Turn = each(
    played(along(east, "V"), 0),
    played(along(east, "M"), 0),
    played(along(east, "H"), 5),
    Turn.play([SavedTile { path: [0, 2], letter: 'H' }], 0),
    Turn.open_bag("ZZZ"),
  )
  game = History { turns: [:open_bag("HV"), forged] }.replay()
  expect game.moves.is_empty() and game.rack == "HV".bytes
}

pub const open_sharp = Turn.open_match(:sharp, match_bag.replace(" ", ""))
pub const your_h = played_by(:you, along(east, "H"), 0)

pub fn text_of(turns: [Turn]) -> Text { json.encode(History { turns }) }

pub fn replayed(turns: [Turn]) -> Match {
  from_text(text_of(turns))?.replay_match() else panic("it isn't a match")
}

test "a saved match comes back as it was left" {
  expect replayed([open_sharp, your_h, her_reply(replayed([open_sharp, your_h]))]) == after_trudge()
}

// Never edit this: it's how matches are written in people's browsers.
const first_match = `{"turns":[{"open_match":["sharp","HTEMABCDUGHTERTI"]},{"match_swap":"you"},`
  + `{"match_play":["granny",[{"path":[],"letter":72}],0]},`
  + `{"match_play":["you",[{"path":[0,0],"letter":84}],0]},{"match_pass":"granny"}]}`

test "her saved turns come back as they were, though she'd choose otherwise now" {
  contest = from_text(first_match)?.replay_match() else panic("it isn't a match")
  expect contest.turns.size == 4 and contest.score(:granny) == 28 and contest.score(:you) == 7
}

test "a match stops short of a turn that's refused" {
  forged: Turn = each(
    played_by(:you, along(east, "..T"), 0),
    played_by(:granny, along(east, "..M"), 0),
    played_by(:granny, along(east, "..T"), 1),
    played(along(east, "..T"), 0),
    Turn.match_swap(:you),
    Turn.match_pass(:granny),
    Turn.swap_rack,
    Turn.fasten_off,
    Turn.open_bag("AB"),
    open_sharp,
  )
  before = replayed([open_sharp, your_h])
  expect replayed([open_sharp, your_h, forged, :match_swap(:granny)]) == before
  expect not may_follow(before, forged) and may_follow(before, :match_swap(:granny))
}

test "a solo game takes no turn of a match" {
  turn: Turn = each(open_sharp, your_h, Turn.match_swap(:you), Turn.match_pass(:granny))
  expect from_text(text_of([:open_bag("HT"), turn])) is none
  expect not may_follow(none, turn)
}

test "a match with a square that's impossibly far out can't be read" {
  too_far = Turn.match_play(:you, [SavedTile { path: List.filled(2501, 0), letter: 'H' }], 0)
  expect from_text(text_of([open_sharp, too_far])) is none
}

// The turns that the last release before matches could read.
type EarlierTurn = open_bag(Bag) | play(tiles: List<SavedTile>, yarn: Int) | swap_rack | fasten_off
data EarlierHistory is Json { turns: List<EarlierTurn> = [] }

test "a release from before matches can't read one, so it finds it locked" {
  expect json.try_decode<EarlierHistory>(first_release) is not none
  expect json.try_decode<EarlierHistory>(text_of([open_sharp])) is none
}

// You play hints, and go without a move every third turn.
test "a whole match ends, and its tiles, points and yarns add up" {
  set_time_limit(120s)
  tiles: Bag = bag.shuffled(each(1..=3))
  var turns: List<Turn> = [:open_match(each(Level.all), tiles)]
  var contest = replayed(turns), points = [0, 0], earned: List<List<Int>> = [[0], [0]]
  while not contest.is_over() {
    side = contest.turns.size % 2
    turns.push(
      if side == 1 {
        her_reply(contest)
      } else if contest.turns.size % 6 != 4 and hint.suggest(contest.game, []) is some(hinted) {
        played_by(:you, hinted.tiles, 0)
      } else if contest.game.bag.is_empty() {
        :match_pass(:you)
      } else {
        :match_swap(:you)
      }
    )

    before = copy contest.game
    take_match_turn(edit contest, turns[turns.size - 1])
    for added in contest.game.moves[before.moves.size..] {
      points[side] += added.points()
      if side == 1 { expect added.yarn == earned[1].max() }
      for yarn in before.yarn_count()..contest.game.yarn_count() { earned[side].push(yarn) }
    }
  }

  for side, player in Player.all {
    expect contest.score(player) == points[side] - contest.tiles_left(player).sum(scoring.value)
    expect contest.yarns_of(player) == earned[side]
  }

  on_hand = contest.tiles_left(:you) + contest.tiles_left(:granny) + contest.game.bag
  everywhere = contest.game.board.letters.values() + on_hand
  expect everywhere.sorted() == (tiles + "YARNOWLOP").bytes.sorted()
  expect replayed(turns) == contest
}

test "each turn of a very long match may follow the one before, up to her last tile" {
  set_time_limit(120s)
  var contest = replayed([:open_match(:gentle, "A".repeat(80))])
  while not contest.is_over() {
    turn: Turn = if contest.is_turn_of(:granny) {
      her_reply(contest)
    } else if contest.game.bag.is_empty() {
      :match_pass(:you)
    } else {
      :match_swap(:you)
    }

    expect may_follow(contest, turn)
    take_match_turn(edit contest, turn)
  }

  expect contest.turns.size == 74 and contest.tiles_left(:granny).is_empty()
  expect contest.score(:granny) == 226 and contest.score(:you) == -7
}

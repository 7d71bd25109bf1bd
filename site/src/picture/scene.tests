import ../disk/camera { corner_spot }
import ../disk/frame { stride }
import ../disk/point { Point }
import ../rules/board { along, east }
import ../rules/game { dealt, first_corner }
import ../rules/history { long_game }
import ../rules/matches { after_trudge, dealt_match }

fn scene_of(game: Game) -> Scene {
  Scene(game, Draft(east), 0, Camera(corner_spot(first_corner)))
}

fn letter_at(scene: Scene, point: Point) -> u8 {
  nearest = scene.patches.min_by(patch => (patch.frame.middle() - point).length())
  if nearest?.face is some(:stitched(letter)) { letter } else { '.' }
}

// Each link, as the letters that it leads from and to.
fn linked_pairs(scene: Scene) -> Text {
  ends = [Point {}, Point { x: stride }]
  pairs = scene.links.map(link => ends.map(end => letter_at(scene, link.place(end))).utf8_lossy())
  pairs.sorted().join(" ")
}

fn patch_on(game: Game, square: Square) -> Patch {
  frame = Camera(corner_spot(first_corner)).frame_of(square)
  scene_of(game).patches.first_where(patch => patch.frame == frame) else panic("it isn't drawn")
}

test "a square is drawn in the yarn that it was stitched in" {
  var game = dealt("HT")
  game.play(along(east, "H"), 0)
  game.play(along(east, "..T"), 1)
  expect patch_on(game, :center).color == yarn.numbered(0).color
  expect patch_on(game, east.ahead().ahead().square).color == yarn.numbered(1).color
}

test "beads are drawn on the squares where they score" {
  faces = [5, 6, 7, 8].map(place => patch_on(dealt("A"), Square.center.child(place)).face)
  expect faces == [:bead(:pearl), :blank, :blank, :bead(:gold)]
}

test "the opening words have two buds, in the next yarn to be earned" {
  scene = scene_of(dealt("A"))
  expect scene.buds.size == 2 and scene.buds.any(bud => bud.middle().length() < 0.001)
  expect scene.bud_color == yarn.numbered(1).color
}

test "the lane leads from the cursor through the letters ahead of it" {
  scene = scene_of(dealt("A"))
  expect scene.lane[..3].map(frame => letter_at(scene, frame.middle())) == ".A.".bytes
  expect letter_at(scene, scene.lane[0].place(Point { x: stride })) == 'A'
}

test "links lead through each word in reading order" {
  expect linked_pairs(scene_of(dealt("A"))) == "AR LO OO OP OW RN RO YA"
}

test "the links turn around when ROW becomes WORD" {
  var game = dealt("D")
  game.play(along(first_corner.corner()[2].behind(), "D"), 0)
  expect linked_pairs(scene_of(game)) == "AR LO OO OP OR RD RN WO YA"
}

test "a closed corner gets a flower in the yarn that it earned" {
  var game = dealt("H")
  expect scene_of(game).flowers.is_empty()
  game.play(along(east, "H"), 0)
  [flower] = scene_of(game).flowers else panic("there should be one flower")
  expect flower.frame.middle().length() < 0.001 and flower.color == yarn.numbered(1).color
}

// The letters are drawn from the moves and not from the board, so the two could come apart.
test "from each loop of a long game, the board's letters are drawn, and that loop's own yarn" {
  game = long_game()
  for at, corner in game.loops {
    camera = Camera(corner_spot(corner))
    scene = Scene(game, Draft(east), 0, camera)
    for (square, frame) in camera.squares() {
      if frame.scale() < 0.1 { continue }
      expect letter_at(scene, frame.middle()) == (game.board.letters.get(square) else '.')
    }

    in_middle = scene.flowers.filter(flower => flower.frame.middle().length() < 0.001)
    expect in_middle.map(flower => flower.color) == [yarn.numbered(at + 1).color]
  }
}

fn match_scene(contest: Match) -> Scene {
  Scene(
    contest.game,
    Draft(east),
    0,
    Camera(corner_spot(contest.game.loops.last() else east)),
    contest: contest,
  )
}

test "Granny's letters have a face of their own, and the H that she built on is still mine" {
  var hers = List<u8>(), others = List<u8>()
  for patch in match_scene(after_trudge()).patches {
    if patch.face is :grannys(letter) {
      hers.push(letter)
      expect patch.color == yarn.numbered(0).color
    }

    if patch.face is :stitched(letter) { others.push(letter) }
  }

  expect hers.sorted() == "DEGRTU".bytes and others.has('H')
}

test "the cursor goes when a match ends, though I still have tiles" {
  var contest = dealt_match(:keen, "VVVVVVV VVVVVVV")
  for _ in 0..2 {
    expect not match_scene(contest).lane.is_empty()
    contest.pass(:you)
    contest.pass(:granny)
  }

  expect match_scene(contest).lane.is_empty()
}

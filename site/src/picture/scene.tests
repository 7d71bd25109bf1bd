import ../disk/camera { corner_spot }
import ../disk/frame { stride }
import ../disk/point { Point }
import ../rules/board { along, east }
import ../rules/game { dealt, first_corner }

fn scene_of(game: Game) -> Scene { Scene(game, Camera(corner_spot(first_corner))) }

fn patch_at(scene: Scene, point: Point) -> Patch {
  scene.patches.min_by(patch => (patch.frame.middle() - point).length()) else panic("no patches")
}

// Each link, as the letters that it leads from and to.
fn linked_pairs(scene: Scene) -> Text {
  pairs = scene.links.map(link => {
    [link.middle(), link.place(Point { x: stride })]
      .map(end => patch_at(scene, end).letter else '?')
      .utf8_lossy()
  })

  pairs.sorted().join(" ")
}

test "links lead through each word in reading order" {
  expect linked_pairs(scene_of(dealt("A"))) == "AR LO OO OP OW RN RO YA"
}

test "the links turn around when ROW becomes WORD" {
  var game = dealt("D")
  game.play(along(first_corner.corner()[2].behind(), "D"), 0)
  expect linked_pairs(scene_of(game)) == "AR LO OO OP OR RD RN WO YA"
}

test "a closed corner gets a flower in the yarn that it earned" {
  var game = dealt("H")
  expect scene_of(game).flowers.is_empty()
  game.play(along(east, "H"), 0)
  [flower] = scene_of(game).flowers else panic("there should be one flower")
  expect flower.frame.middle().length() < 0.001 and flower.color == yarn.numbered(1).color
}

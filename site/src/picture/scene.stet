// What there is to draw, and where. This has no canvas in it, so tests can read it.
import ../disk/camera { Camera }
import ../disk/frame { Frame, corner_point, slide }
import ../rules/game { Game }
import ../rules/heading { Heading, headings_from }
import ../rules/move { Move }
import ../rules/scoring { Bead }
import ../rules/square { Square }
import ./yarn { Color }

// Smaller squares than this are only a pixel or two across.
const least_scale = 0.02

pub data Patch { frame: Frame, color: Color, letter: u8? = none, bead: Bead? = none }

pub data Flower { frame: Frame, color: Color }

pub data Scene {
  patches: List<Patch>,
  // Each of these is the frame of a letter, turned toward the next letter of its word.
  links: List<Frame>,
  flowers: List<Flower>,
  edging: List<Color>,
}

pub fn Scene.new(game: Game, camera: Camera) -> Scene {
  moves = game.opening + game.moves
  Scene {
    patches: patches(game, moves, camera),
    links: links(moves, camera),
    flowers: flowers(game, camera),
    edging: List.filled_by(game.yarn_count(), number => yarn.numbered(number).color),
  }
}

fn patches(game: Game, moves: [Move], camera: Camera) -> List<Patch> {
  var yarns = Map<Square, Int>()
  for played in moves {
    for tile in played.tiles { yarns[tile.square] = played.yarn }
  }

  visible = camera.squares().filter(((_, frame)) => frame.scale() >= least_scale)
  visible.map(((square, frame)) => match game.board.letters.get(square) {
    some(letter) => Patch { frame, color: yarn.numbered(yarns[square]).color, letter }
    none => Patch {
      frame,
      color: yarn.stripe(square.round(), game.yarn_count()),
      bead: scoring.bead_on(square),
    }
  })
}

// A word that's been added to may now read the other way, so the latest word on a seam decides.
fn links(moves: [Move], camera: Camera) -> List<Frame> {
  var seams = Map<(Square, Square), Frame>()
  for word in moves.flat_map(played => played.words) {
    for at in 1..word.tiles.size {
      (from, to) = (word.tiles[at - 1].square, word.tiles[at].square)
      _ = seams.swap_remove((to, from))
      frame = camera.frame_of(from) else continue
      for out in headings_from(from) {
        if out.across().square == to { seams[(from, to)] = frame.facing(out.side) }
      }
    }
  }

  seams.values()
}

fn flowers(game: Game, camera: Camera) -> List<Flower> {
  var found = List<Flower>()
  for at, corner in game.loops {
    frame = corner_frame(corner, camera) else continue
    found.push(Flower { frame, color: yarn.numbered(at + 1).color })
  }

  found
}

fn corner_frame(corner: Heading, camera: Camera) -> Frame? {
  camera.frame_of(corner.square)
    .map(frame => frame.facing(corner.side).then(slide(corner_point(0))))
}

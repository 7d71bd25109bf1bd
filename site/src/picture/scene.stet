// What there is to draw, and where. This has no canvas in it, so tests can read it.
import ../disk/camera { Camera }
import ../disk/frame { Frame, corner_point, slide }
import ../rules/draft { Draft, line_ahead }
import ../rules/game { Game }
import ../rules/heading { Heading, headings_from }
import ../rules/loops { nearly_closed }
import ../rules/matches { Match }
import ../rules/move { Move }
import ../rules/scoring { Bead }
import ../rules/square { Square }
import ./yarn { Color }

// Smaller squares than this are only a pixel or two across.
const least_scale = 0.02

// A pinned letter is part of the draft, and hasn't been stitched in yet.
pub type Face = blank | bead(Bead) | stitched(u8) | grannys(u8) | pinned(u8)

pub data Patch { frame: Frame, color: Color, face: Face }

pub data Flower { frame: Frame, color: Color, is_new: Bool }

pub data Scene {
  patches: List<Patch>,
  // Each of these is the frame of a letter, turned toward the next letter of its word.
  links: List<Frame>,
  flowers: List<Flower>,
  // A bud marks each corner that needs just one more letter.
  buds: List<Frame>,
  bud_color: Color,
  edging: List<Color>,
  // The cursor's square and then the ones ahead of it, each turned the way that the line runs.
  lane: List<Frame>,
}

pub fn Scene.new(
  game: Game,
  draft: Draft,
  draft_yarn: Int,
  camera: Camera,
  contest: Match? = none,
) -> Scene {
  hers = contest?.moves_of(:granny) else []
  is_over = contest?.is_over() else game.is_finished()
  Scene {
    patches: patches(game, worked_squares(game, hers, draft, draft_yarn), camera),
    links: links(game.opening + game.moves, camera),
    flowers: flowers(game, camera),
    buds: nearly_closed(game.board.letters).filter_map(corner => corner_frame(corner, camera)),
    bud_color: yarn.numbered(game.yarn_count()).color,
    edging: List.filled_by(game.yarn_count(), number => yarn.numbered(number).color),
    lane: if is_over { [] } else { lane(draft.cursor, camera) },
  }
}

// The face and the yarn of each square that has a letter.
fn worked_squares(
  game: Game,
  hers: [Move],
  draft: Draft,
  draft_yarn: Int,
) -> Map<Square, (Face, Int)> {
  var worked = Map<Square, (Face, Int)>()
  for played in game.opening + game.moves {
    for tile in played.tiles { worked[tile.square] = (:stitched(tile.letter), played.yarn) }
  }

  for played in hers {
    for tile in played.tiles { worked[tile.square] = (:grannys(tile.letter), played.yarn) }
  }

  for tile in draft.tiles(game) { worked[tile.square] = (:pinned(tile.letter), draft_yarn) }
  worked
}

fn patches(game: Game, worked: Map<Square, (Face, Int)>, camera: Camera) -> List<Patch> {
  visible = camera.squares().filter(((_, frame)) => frame.scale() >= least_scale)
  visible.map(((square, frame)) => match worked.get(square) {
    some((face, number)) => Patch { frame, color: yarn.numbered(number).color, face }
    none => Patch {
      frame,
      color: yarn.stripe(square.round(), game.yarn_count()),
      face: if scoring.bead_on(square) is some(bead) { :bead(bead) } else { :blank },
    }
  })
}

fn lane(cursor: Heading, camera: Camera) -> List<Frame> {
  var frames = List<Frame>()
  for step in line_ahead(cursor.behind()) {
    frame = camera.frame_of(step.square) else break
    frames.push(frame.facing(step.side))
  }

  frames
}

// A word that's been added to may now read the other way, so the latest word on a seam decides.
fn links(moves: [Move], camera: Camera) -> List<Frame> {
  var seams = Map<(Square, Square), Frame>()
  for word in moves.flat_map(played => played.words) {
    for at in 1..word.tiles.size {
      (from, to) = (word.tiles[at - 1].square, word.tiles[at].square)
      _ = seams.swap_remove((to, from))
      frame = camera.frame_of(from) else continue
      for out in headings_from(from) {
        if out.across().square == to { seams[(from, to)] = frame.facing(out.side) }
      }
    }
  }

  seams.values()
}

fn flowers(game: Game, camera: Camera) -> List<Flower> {
  first_new = game.loops.size - (game.moves.last()?.loops_closed else 0)
  var found = List<Flower>()
  for at, corner in game.loops {
    frame = corner_frame(corner, camera) else continue
    found.push(Flower { frame, color: yarn.numbered(at + 1).color, is_new: at >= first_new })
  }

  found
}

fn corner_frame(corner: Heading, camera: Camera) -> Frame? {
  camera.frame_of(corner.square)
    .map(frame => frame.facing(corner.side).then(slide(corner_point(0))))
}

// Which part of the board is in view.
//
// Squares shrink so fast that floats can't place one that's 40 steps away. So everything is
// measured from the anchor, which is whichever square is in the middle of the disk just now.
import ../rules/heading { Heading, Side, headings_from }
import ../rules/square { Square }
import ./frame { Frame, corner_point, side_toward, slide, slide_between }
import ./point { Point }

// Squares that are smaller than this, as seen from the anchor, are lost under the edging.
const least_scale = 0.01

// A pixel at the rim is a very long way, so a drag that goes out there holds on from this far in.
const widest_grip = 0.9

pub type Camera { pub readonly anchor: Square, view: Frame, nearby: Frozen<Map<Square, Frame>> }

// A place on the board, as a square and a point in that square's own frame.
pub data Spot { square: Square, point: Point = Point {} }

pub fn corner_spot(corner: Heading) -> Spot {
  Spot { square: corner.square, point: corner_point(corner.side) }
}

// The half turn makes the opening words read downward and to the right.
pub fn Camera.new(middle: Spot) -> Camera {
  Camera {
    anchor: middle.square,
    view: slide(middle.point).facing(2).inverse(),
    nearby: squares_near(middle.square),
  }
}

fn squares_near(anchor: Square) -> Frozen<Map<Square, Frame>> {
  var found = Map<Square, Frame>(), waiting = Deque<(Square, Frame)>()
  waiting.push_back((anchor, Frame()))
  while waiting.pop_front() is some((square, frame)) {
    if frame.scale() < least_scale or found.has(square) { continue }
    found[square] = frame
    for heading in headings_from(square) {
      waiting.push_back((heading.across().square, frame.across(heading)))
    }
  }

  Frozen.of(found)
}

pub fn Camera.squares(self) -> List<(Square, Frame)> {
  @nearby.value.map((square, frame) => (square, @view.then(frame)))
}

// It's none for a square that's too far away to see.
pub fn Camera.frame_of(self, square: Square) -> Frame? { @view.then(try @nearby.value.get(square)) }

// What's under this point of the disk. A point belongs to the square whose middle is nearest.
pub fn Camera.spot_at(self, point: Point) -> Spot? {
  if point.length() >= 1.0 { return none }
  spots = @squares().map(((square, frame)) => Spot { square, point: frame.inverse().place(point) })
  spots.min_by(spot => spot.point.length())
}

// The side of a square that most nearly faces this way on the screen.
pub fn Camera.side_facing(self, square: Square, direction: Point) -> Side {
  frame = @frame_of(square) else Frame()

  // The slight twist settles ties, so that four directions always pick four different sides.
  nudge = direction.times(Point { x: 1.0, y: 0.02 }) * (0.0001 * frame.scale())
  side_toward(frame.inverse().place(frame.middle() + nudge))
}

pub fn Camera.drag(edit self, from: Point, to: Point) {
  @move_by(slide_between(from.limited_to(widest_grip), to.limited_to(widest_grip)))
}

fn Camera.move_by(edit self, motion: Frame) {
  @view = motion.then(@view)
  was = @anchor
  while @step_toward_middle() {}
  if @anchor != was { @nearby = squares_near(@anchor) }
}

// Hands the anchor on to a neighbor, if one is clearly nearer the middle of the disk.
fn Camera.step_toward_middle(edit self) -> Bool {
  heading = Heading { square: @anchor, side: side_toward(@view.inverse().middle()) }
  neighbor = @view.across(heading)
  if not neighbor.scale() > @view.scale() + 0.001 { return false }
  @anchor = heading.across().square
  @view = neighbor
  true
}

// Goes this share of the way to being `within` some distance of a spot, and returns whether it has
// arrived.
pub fn Camera.approach(edit self, target: Spot, share: F64, within: F64 = 0.0) -> Bool {
  if @frame_of(target.square) is none {
    self = Camera(Spot { square: on_the_way_to(target.square) })
  }

  frame = @frame_of(target.square) else panic("a square two steps away is in sight")
  point = frame.place(target.point)
  if point.length() < within + 0.003 { return true }

  step = ((point.length().atanh() - within.atanh()) * share).tanh()
  @move_by(slide(point * (-step / point.length())))
  false
}

// A journey to a square that's out of sight skips to its last two steps.
fn on_the_way_to(square: Square) -> Square { Heading { square, side: 2 }.ahead().ahead().square }

import ./point { polar }

const home = Spot { square: :center }

fn is_near(a: Point, b: Point) -> Bool { (a - b).length() < 0.000001 }

fn frame_in(camera: Camera, square: Square) -> Frame {
  camera.frame_of(square) else panic("that square is out of sight")
}

fn camera_after(turns: [Side]) -> Camera {
  var heading = Heading { square: :center, side: 0 }
  for turn in turns { heading = heading.turned(turn).ahead() }
  Camera(Spot { square: heading.square })
}

// The names come from counting stitches and the places from trigonometry, so each checks the other.
test "every route to a square ends at one place, and no other square is there" (turns: List<Side>) {
  camera = camera_after(turns)
  large = camera.squares().filter(((_, frame)) => frame.scale() > 0.1)
  expect large.size > 80
  for (square, frame) in large {
    for heading in headings_from(square) {
      expect is_near(
        frame.across(heading).middle(),
        frame_in(camera, heading.across().square).middle(),
      )
    }

    expect large.count(((_, other)) => (other.middle() - frame.middle()).length() < 0.01) == 1
  }
}

test "the five squares of a corner are the ones that are drawn touching it" (
  turns: List<Side>,
  side: Side,
) {
  camera = camera_after(turns)
  point = frame_in(camera, camera.anchor).place(corner_point(side))
  var touching = Set<Heading>()
  for (square, frame) in camera.squares() {
    if frame.scale() < 0.1 { continue }
    for heading in headings_from(square) {
      if is_near(frame.place(corner_point(heading.side)), point) { touching.add(heading) }
    }
  }

  expect touching.size == 5
  expect touching == Set.of(Heading { square: camera.anchor, side }.corner())
}

test "a square follows the pointer, and swells as it comes to the middle" {
  var camera = Camera(home)
  (from, to) = (Point { x: 0.7, y: 0.3 }, Point { x: -0.1, y: 0.05 })
  held = camera.spot_at(from) else panic("that point is on the disk")
  expect frame_in(camera, held.square).scale() < 0.6
  camera.drag(from, to)
  expect is_near(frame_in(camera, held.square).place(held.point), to)
  expect frame_in(camera, held.square).scale() > 0.8
}

test "the camera finds its way home from hundreds of squares away" {
  var camera = Camera(home)
  for i in 0..40 {
    camera.drag(polar(1.5, F64(i) / 30.0), polar(-1.5, F64(i) / 30.0))
  }

  expect camera.anchor.round() > 150
  var frames = 0
  while not camera.approach(home, 0.1) { frames += 1 }
  expect frames < 100 and camera.anchor == :center
}

test "there's no square outside the disk" {
  expect Camera(home).spot_at(Point { x: 0.8, y: 0.8 }) is none
}

// Where the motifs go on the square in the middle of the disk. A frame carries a pattern to any
// other square, and bends it to fit.
import math { pi }
import ../disk/frame { Frame, on_square }
import ../disk/point { Point, polar }
import ./motifs { Motif }

// Where the middles of a motif's four edges go.
pub data Place { left: Point, right: Point, top: Point, bottom: Point }

pub data Pattern { motif: Motif, places: List<Place> }

pub fn Place.moved(self, frame: Frame) -> Place {
  Place {
    left: frame.place(@left),
    right: frame.place(@right),
    top: frame.place(@top),
    bottom: frame.place(@bottom),
  }
}

fn place(x: F64, y: F64, half: F64) -> Place {
  Place {
    left: on_square(x - half, y),
    right: on_square(x + half, y),
    top: on_square(x, y - half),
    bottom: on_square(x, y + half),
  }
}

fn on_all_sides(motif: Motif, places: [Place]) -> Pattern {
  Pattern { motif, places: quarter_turns.flat_map(turned => places.map(it => it.moved(turned))) }
}

fn once(motif: Motif, middle: Point, radius: Point) -> Pattern {
  down = radius.times(Point { y: 1.0 })
  only = Place {
    left: middle - radius,
    right: middle + radius,
    top: middle - down,
    bottom: middle + down,
  }

  Pattern { motif, places: [only] }
}

// Each round of a granny square has one more cluster to a side than the round before.
fn granny_side(clusters: Size) -> List<Place> {
  x = 0.27 * F64(clusters) - 0.1
  half = if clusters == 1 { 0.24 } else { 0.28 }
  List.filled_by(clusters, at => place(x, (F64(at) - F64(clusters - 1) / 2.0) * 0.5, half))
}

const quarter_turns = List.filled_by(4, side => Frame().facing(side))

pub const inner_rounds = on_all_sides(:cluster, granny_side(2) + granny_side(1))
pub const outer_round = on_all_sides(:cluster, granny_side(3))
pub const border = on_all_sides(:twist, [-0.66, -0.21, 0.24, 0.69].map(y => place(0.9, y, 0.33)))
pub const distant_square = on_all_sides(:quarter, [place(0.47, 0.47, 0.47)])

// The two rounds of trebles that a letter sits on.
pub const halo = once(:medallion, Point {}, polar(0.2, pi / 24.0))
pub const medallion = once(:medallion, Point {}, Point { x: 0.15 })

// Granny's letters sit on a diamond, with a chain along each of its edges.
pub const diamond = quarter_turns.map(turned => turned.place(Point { x: 0.21 }))
pub const diamond_edge = on_all_sides(:chain, [0.17, 0.39, 0.61, 0.83].map(on_diamond))

fn on_diamond(share: F64) -> Place {
  middle = Point { x: 1.0 - share, y: share } * 0.21
  once(:chain, middle, polar(0.04, 0.75 * pi)).places[0]
}

// The chain that leads from one letter of a word to the next, across side 0.
pub const link = once(:chain, on_square(1.0, 0.0), Point { x: 0.08 })

// A bud points into the square that it's waiting for.
pub const bud = once(:bud, Point {}, polar(0.125, 0.75 * pi))

// A flower grows from a bud, and turns until it has a petal on each of its corner's five squares.
pub fn flower(openness: F64) -> Pattern {
  once(:flower, Point {}, polar(0.075 + 0.115 * openness, 0.75 * pi * openness))
}

pub const shell = once(:shell, Point { x: 0.992 }, Point { x: 0.06 })

// The three points by which each side of a square is drawn: its two ends and its middle.
pub const outline =
  quarter_turns.map(turned => [0.96, 0.0, -0.96].map(y => turned.place(on_square(0.96, y))))

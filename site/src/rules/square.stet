// The names of the board's squares.
//
// The board is worked in rounds, as crochet is. Each round is a ring of all the squares that touch
// the round before, so there's 1 square, then 12, 48, 180 and so on. A square is named by the one
// that it's worked into, and by its place among those that are worked into the same one. That gives
// each square just one name, with no coordinates to round off.

pub type Square = center | worked(Stitch)

pub type Place = Int where 0 <= it < 12

pub type Stitch { pub readonly into: Frozen<Square>, pub readonly place: Place }
  claim @place < @into.kind().increase

// A square rests on a side of the round before, or else only touches it at a corner. `increase` is
// how many squares are worked into it. They go counterclockwise, and every third rests on its side.
pub table Kind | increase: Int {
  center       | 12
  on_side      | 2
  on_corner    | 5
}

pub fn Square.kind(self) -> Kind {
  match self {
    :center => :center
    :worked(stitch) => if stitch.place % 3 == 0 { :on_side } else { :on_corner }
  }
}

pub fn Square.round(self) -> Int {
  match self {
    :center => 0
    :worked(stitch) => stitch.into.round() + 1
  }
}

// One of the squares that are worked into this one.
pub fn Square.child(self, place: Int) -> Square {
  require 0 <= place < @kind().increase

  :worked(Stitch { into: Frozen.of(self), place })
}

// The square that follows this one, counterclockwise in its round.
pub fn Square.next(self) -> Square {
  :worked(stitch) = self else return :center
  if stitch.place + 1 < stitch.into.kind().increase { return stitch.into.child(stitch.place + 1) }
  stitch.into.next().child(0)
}

pub fn Square.previous(self) -> Square {
  :worked(stitch) = self else return :center
  if stitch.place > 0 { return stitch.into.child(stitch.place - 1) }
  into = stitch.into.previous()
  into.child(into.kind().increase - 1)
}

// A path has a place for each round from the center out to the square.
pub fn path_to(square: Square) -> List<Int> {
  claim leads_to(result, square)

  :worked(stitch) = square else return []
  var path = path_to(stitch.into)
  path.push(stitch.place)
  path
}

pub spec fn leads_to(path: [Int], square: Square) -> Bool {
  :worked(stitch) = square else return path.size == 0
  path.size > 0
    and path[path.size - 1] == stitch.place
    and leads_to(path[..path.size - 1], stitch.into)
}

// The same as `round`, in numbers that have no limit.
pub spec fn depth(square: Square) -> Int {
  claim result >= 0

  if square is :worked(stitch) { depth(stitch.into) + 1 } else { 0 }
}

pub proof fn rounds_are_rings(square: Square) {
  claim square.next().previous() == square
  claim square.previous().next() == square
  claim depth(square.next()) == depth(square)
  claim square == :center or square.next() != square

  if square is :worked(stitch) { rounds_are_rings(stitch.into) }
}

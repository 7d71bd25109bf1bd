// How the squares are joined: what's across a side, what's straight ahead, and what's at a corner.
import ./square { Kind, Square, depth, rounds_are_rings }

part proofs/heading

// A square's sides are numbered counterclockwise.
pub type Side = Int where 0 <= it < 4

// Standing in a square, and facing one of its sides.
pub data Heading { square: Square, side: Side }

pub fn headings_from(square: Square) -> List<Heading> {
  first = Heading { square, side: 0 }
  [first, first.turned(1), first.turned(2), first.turned(3)]
}

type Neighbor = child(Int) | next | parent | previous

table neighbor(kind: Kind, side: Side) -> Neighbor {
  :center    | _ => :child(side * 3)
  _          | 0 => :child(0)
  :on_side   | 1 => :next
  :on_side   | 2 => :parent
  :on_corner | 1 => :child(3)
  :on_corner | 2 => :next
  _          | _ => :previous
}

// Crosses the side that's faced, and looks back at it.
pub fn Heading.across(self) -> Heading {
  match neighbor(@square.kind(), @side) {
    :child(place) => Heading { square: @square.child(place), side: 2 }
    :next => Heading { square: @square.next(), side: 3 }
    :previous => {
      previous = @square.previous()
      Heading { square: previous, side: if previous.kind() == :on_side { 1 } else { 2 } }
    }
    :parent => {
      :worked(stitch) = @square else panic("the center is worked into nothing")
      Heading { square: stitch.into, side: stitch.place / 3 }
    }
  }
}

// Turns to the left by some quarters, on the spot.
pub fn Heading.turned(self, quarters: Side) -> Heading {
  Heading { square: @square, side: (@side + quarters) % 4 }
}

// One step along a straight line: in by one side of the next square, and facing the opposite one.
pub fn Heading.ahead(self) -> Heading { @across().turned(2) }

pub fn Heading.behind(self) -> Heading { @turned(2).across() }

// One step around the corner that's ahead and to the left.
pub fn Heading.around(self) -> Heading { @across().turned(3) }

// The five squares at the corner that's ahead and to the left, each with that corner on its left.
pub fn Heading.corner(self) -> List<Heading> {
  second = @around()
  third = second.around()
  fourth = third.around()
  [self, second, third, fourth, fourth.around()]
}

// Two squares agree about the side that they share, so a step can always be taken back.
pub proof fn steps_can_be_retraced(heading: Heading) {
  claim heading.across().square != heading.square
  claim heading.across().across() == heading
  claim heading.ahead().behind() == heading and heading.behind().ahead() == heading

  rounds_are_rings(heading.square)
}

// A line leaves each square by the side opposite to the one that it came in by.
pub proof fn lines_pass_through_opposite_sides(heading: Heading) {
  claim heading.ahead().square == heading.across().square
  claim (heading.ahead().side - heading.across().side).abs() == 2
}

// How far along its line a heading is. A line comes in toward the center, runs along one round for
// at most two steps, and then goes out forever.
pub spec fn progress(heading: Heading) -> Int {
  opaque

  claim result.abs() <= depth(heading.square) + 2

  match neighbor(heading.square.kind(), heading.side) {
    :parent => -depth(heading.square)
    :next | :previous => if heading.square.kind() == :on_corner { 0 } else { 1 }
    :child(_) => depth(heading.square) + 2
  }
}

pub proof fn lines_never_circle_back(heading: Heading) {
  claim progress(heading.ahead()) > progress(heading)
}

// A walk around this corner visits five different squares, and is then back where it began.
pub spec fn has_five_squares(heading: Heading) -> Bool {
  b = heading.around()
  c = b.around()
  d = c.around()
  e = d.around()
  e.around() == heading
    and are_apart(heading, b, c)
    and are_apart(b, c, d)
    and are_apart(c, d, e)
    and are_apart(d, e, heading)
    and are_apart(e, heading, b)
}

spec fn are_apart(first: Heading, second: Heading, third: Heading) -> Bool {
  first.square != second.square and first.square != third.square
}

pub proof fn five_squares_meet_at_every_corner(heading: Heading) {
  claim has_five_squares(heading)

  // Within four steps, the walk faces out into the next round.
  b = heading.around()
  c = b.around()
  d = c.around()
  e = d.around()
  soon_faces_out(heading)

  // The corner has five squares as seen from there, and so from each step before that.
  check_corner(e)
  check_corner(d)
  check_corner(c)
  check_corner(b)
  check_corner(heading)  // The last step back is to where the walk began.
}

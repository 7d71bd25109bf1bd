// Loops. A corner is closed when all five of its squares have letters. Each two neighbors there are
// part of a word, so that's a loop of five words.
import ./board { Tile, adds_only }
import ./heading { Heading, five_squares_meet_at_every_corner, headings_from }
import ./run { Letters }
import ./square { Square }

// The claims are worded with these two, and not with the code's tests or its `corner`, so that a
// slip in the code can't change the rule too. A fifth step is proved to end where the walk began.
pub spec fn goes_round_to(from: Heading, to: Heading) -> Bool {
  opaque
  to == from
    or to == from.around()
    or to == from.around().around()
    or to == from.around().around().around()
    or to == from.around().around().around().around()
}

pub spec fn is_full(letters: Letters, corner: Heading) -> Bool {
  opaque
  every other: Heading {
    if goes_round_to(corner, other) { letters.has(other.square) }
  }
}

pub fn is_closed(letters: Letters, corner: Heading) -> Bool {
  claim result == is_full(letters, corner)

  corner.corner().all(heading => letters.has(heading.square))
}

// The corners that have four letters, each named from its one empty square.
pub fn nearly_closed(letters: Letters) -> List<Heading> {
  gaps = letters.keys().flat_map(headings_from).map(heading => heading.around())
  gaps.filter(
    gap => not letters.has(gap.square) and gap.corner()[1..].all(it => letters.has(it.square))
  )
}

// A corner can be named from any of its five squares.
pub fn is_same_corner(a: Heading, b: Heading) -> Bool {
  claim result == goes_round_to(a, b)

  a.corner().has(b)
}

// The list has only closed corners, and none of them twice.
pub spec fn are_loops(letters: Letters, loops: [Heading]) -> Bool {
  every later in 0..loops.size {
    is_full(letters, loops[later])
      and every earlier in 0..later { not goes_round_to(loops[earlier], loops[later]) }
  }
}

pub spec fn is_counted(letters: Letters, loops: [Heading], corner: Heading) -> Bool {
  not is_full(letters, corner) or any known in loops { goes_round_to(known, corner) }
}

// The loops that there are once these tiles are among the letters. New ones go at the end.
fn with_new_loops(known: [Heading], letters: Letters, tiles: [Tile]) -> List<Heading> {
  claim known.is_prefix_of(result)
  claim if are_loops(letters, known) { are_loops(letters, result) }
  claim every tile in tiles {
    every corner: Heading {
      corner.square != tile.square or is_counted(letters, result, corner)
    }
  }

  var loops: List<Heading> = known
  for tile in tiles {
    for side in 0..4 {
      invariant if are_loops(letters, known) { are_loops(letters, loops) }
      invariant every corner: Heading {
        corner.square != tile.square or corner.side >= side or is_counted(letters, loops, corner)
      }

      count(edit loops, letters, Heading { square: tile.square, side })
    }
  }

  loops
}

fn count(edit loops: List<Heading>, letters: Letters, corner: Heading) {
  if is_closed(letters, corner) and not loops.any(known => is_same_corner(known, corner)) {
    loops.push(corner)
  }
}

// Every closed corner is in the list just once, and no other corner is.
pub spec fn are_all_loops(letters: Letters, loops: [Heading]) -> Bool {
  are_loops(letters, loops) and every corner: Heading { is_counted(letters, loops, corner) }
}

// The list has each corner that's full now and wasn't before, just once, and has no other.
pub spec fn are_new_loops(before: Letters, after: Letters, loops: [Heading]) -> Bool {
  opaque
  are_loops(after, loops)
    and (every corner in loops { not is_full(before, corner) })
    and every corner: Heading { is_full(before, corner) or is_counted(after, loops, corner) }
}

// Only a corner that has a new tile can have closed, so it's enough to look at those.
pub fn updated(known: [Heading], before: Letters, tiles: [Tile], after: Letters) -> List<Heading> {
  proved require are_all_loops(before, known) and adds_only(before, tiles, after)
  claim are_all_loops(after, result) and known.is_prefix_of(result)
  claim are_new_loops(before, after, result[known.size..])

  // No letter is removed, so the old loops are still closed.
  prove are_loops(after, known)
  loops = with_new_loops(known, after, tiles)
  prove every corner: Heading { is_counted(after, loops, corner) } by {
    stays_counted(known, before, tiles, after, loops, corner)
  }

  proof the_rest_are_new(known, before, after, loops)
  loops
}

proof fn the_rest_are_new(known: [Heading], before: Letters, after: Letters, loops: [Heading]) {
  require are_all_loops(before, known) and are_all_loops(after, loops) and known.is_prefix_of(loops)
  claim are_new_loops(before, after, loops[known.size..])

  prove every listed in known {
    every corner: Heading {
      if goes_round_to(listed, corner) { is_full(before, corner) }
    }
  } by {
    seen_from_any_square(listed, corner)
  }
}

proof fn stays_counted(
  known: [Heading],
  before: Letters,
  tiles: [Tile],
  after: Letters,
  loops: [Heading],
  corner: Heading,
) {
  require adds_only(before, tiles, after)
    and is_counted(before, known, corner)
    and known.is_prefix_of(loops)
  require every tile in tiles {
    every other: Heading {
      other.square != tile.square or is_counted(after, loops, other)
    }
  }

  claim is_counted(after, loops, corner)

  if not is_full(after, corner) { return }
  added = corner.corner().first_where(heading => not before.has(heading.square)) else return
  seen_from_any_square(corner, added)
  listed = loops.first_where(other => goes_round_to(other, added)) else return
  seen_from_any_square(listed, added)
}

proof fn seen_from_any_square(a: Heading, b: Heading) {
  require goes_round_to(a, b)
  claim every other: Heading { goes_round_to(a, other) == goes_round_to(b, other) }

  five_squares_meet_at_every_corner(a)
}

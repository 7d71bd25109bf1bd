// Loops. A corner is closed when all five of its squares have letters. Each two neighbors there are
// part of a word, so that's a loop of five words.
import ./board { Tile }
import ./heading { Heading }
import ./run { Letters }

pub fn is_closed(letters: Letters, corner: Heading) -> Bool {
  corner.corner().all(heading => letters.has(heading.square))
}

// A corner can be named from any of its five squares.
pub fn is_same_corner(a: Heading, b: Heading) -> Bool { a.corner().has(b) }

// The list has only closed corners, and none of them twice.
pub spec fn are_loops(letters: Letters, loops: [Heading]) -> Bool {
  every later in 0..loops.size {
    is_closed(letters, loops[later])
      and every earlier in 0..later { not is_same_corner(loops[earlier], loops[later]) }
  }
}

pub spec fn is_counted(letters: Letters, loops: [Heading], corner: Heading) -> Bool {
  not is_closed(letters, corner) or any known in loops { is_same_corner(known, corner) }
}

// The loops that there are once these tiles are among the letters. New ones go at the end.
pub fn with_new_loops(known: [Heading], letters: Letters, tiles: [Tile]) -> List<Heading> {
  claim known.is_prefix_of(result)
  claim if are_loops(letters, known) { are_loops(letters, result) }
  claim every tile in tiles {
    every corner: Heading {
      corner.square != tile.square or is_counted(letters, result, corner)
    }
  }

  var loops: List<Heading> = known
  for at, tile in tiles {
    invariant known.is_prefix_of(loops)
    invariant if are_loops(letters, known) { are_loops(letters, loops) }
    invariant every i in 0..at {
      every corner: Heading {
        corner.square != tiles[i].square or is_counted(letters, loops, corner)
      }
    }

    spec before = loops
    for side in 0..4 {
      invariant before.is_prefix_of(loops)
      invariant if are_loops(letters, known) { are_loops(letters, loops) }
      invariant every corner: Heading {
        corner.square != tile.square or corner.side >= side or is_counted(letters, loops, corner)
      }

      count(edit loops, letters, Heading { square: tile.square, side })
    }
  }

  loops
}

fn count(edit loops: List<Heading>, letters: Letters, corner: Heading) {
  if is_closed(letters, corner) and not loops.any(known => is_same_corner(known, corner)) {
    loops.push(corner)
  }
}

part of board

// A run that no new tile touches was on the board before, with the same letters.
proof fn stays_sound(before: Letters, tiles: [Tile], after: Letters, run: [Heading]) {
  require adds_only(before, tiles, after) and is_sound(before, run)
  require every heading in run {
    every tile in tiles { tile.square != heading.square }
  }

  claim is_sound(after, run)

  if is_run(after, run) { only_its_squares_matter(lexicon.words, before, after, run) }
}

// Any two outcomes of a move have the same letters, so it's enough to check the one that was built.
proof fn only_one_outcome(before: Letters, tiles: [Tile], built: Letters) {
  require adds_only(before, tiles, built)
  claim if would_fit(before, tiles) { are_in_line(built, tiles) and spells_only_words(built) }

  prove every after: Letters {
    if adds_only(before, tiles, after) and are_in_line(after, tiles) and spells_only_words(after) {
      are_in_line(built, tiles) and spells_only_words(built)
    }
  } by {
    judged_alike(after, built, tiles)
  }
}

proof fn judged_alike(a: Letters, b: Letters, tiles: [Tile]) {
  require every square: Square { a.get(square) == b.get(square) }
  claim if are_in_line(a, tiles) { are_in_line(b, tiles) }
  claim if spells_only_words(a) { spells_only_words(b) }

  prove every run: List<Heading> { is_run(a, run) == is_run(b, run) }
  prove every run: List<Heading> { is_sound(a, run) == is_sound(b, run) } by {
    only_its_squares_matter(lexicon.words, a, b, run)
  }
}

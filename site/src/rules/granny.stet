// How Granny chooses her move. She's given the blanket, her rack and her level, and nothing else.
// Like a hint, her choice is only a proposal, which the rules then judge and score.
import ./board { Tile }
import ./heading { headings_from }
import ./move { rack_size }
import ./run { Letters }
import ./scoring
import ./search { Cell, Line, Placing, Search, openings }
import ./square { path_to }

pub table Level | title: Str | limit: Int? {
  gentle        | "Gentle"   | 15
  keen          | "Keen"     | 30
  sharp         | "Sharp"    | none
}

// A move that she could make. `line` is its line's place in `Options.lines`.
data Option { line: Int, placing: Placing, points: Int }
data Options { lines: List<Line> = [], all: List<Option> = [] }

// It's none if she has no move.
pub fn choose(letters: Letters, rack: [u8], level: Level) -> List<Tile>? {
  options = options_for(letters, rack)
  chosen = try favorite(options.all, level.limit)
  options.lines[chosen.line].tiles(chosen.placing)
}

fn favorite(options: [Option], limit: Int?) -> Option? {
  claim (result is none) == options.is_empty()
  claim if result is some(chosen) {
    options.has(chosen)
      and if limit is some(most) {
        if options.any(it => it.points <= most) {
          chosen.points <= most
            and every other in options { other.points > most or other.points <= chosen.points }
        } else {
          every other in options { chosen.points <= other.points }
        }
      } else {
        every other in options { other.points <= chosen.points }
      }
  }

  within = options.filter(it => it.points <= (limit else it.points))
  if within.is_empty() { options.min_by(it => it.points) } else { within.max_by(it => it.points) }
}

// The first of equal moves wins, so ties go to the one nearest the center. The order in which the
// letters were laid, or her tiles were drawn, makes no difference.
fn options_for(letters: Letters, rack: [u8]) -> Options {
  search = Search(letters, rack.sorted())
  squares = openings(letters, []).sorted_by(square => (square.round(), path_to(square)))
  var options = Options {}, by_pattern = Map<Text, List<Placing>>()
  for heading in squares.flat_map(headings_from) {
    line = search.line_through(heading)
    prices = line.cells.map(cell => price_of(letters, cell))
    pattern = line.pattern()
    if not by_pattern.has(pattern) { by_pattern[pattern] = search.placings(line) }
    for placing in by_pattern[pattern] {
      points = points_for(prices, placing)
      options.all.push(Option { line: options.lines.size, placing, points })
    }

    options.lines.push(line)
  }

  options
}

// What a tile would earn on a cell. She can have 50,000 moves, and there's no time to play each one
// on a copy of the game, as a verdict does.
data Price {
  letter_factor: Int,
  word_factor: Int,
  // What the letters that cross here are worth, if there are any.
  crossing: Int?,
  // The corners that a tile here closes by itself, and those that need one on the next cell too.
  loops: Int,
  loops_with_next: Int,
}

// It's none for a cell that has a letter.
fn price_of(letters: Letters, cell: Cell) -> Price? {
  if cell.letter is not none { return none }
  bead = scoring.bead_on(cell.at.square)
  is_crossed = not cell.crossing.is_empty()

  // A line has only two of a corner's squares, so a corner can't close unless something crosses.
  corners = if is_crossed { headings_from(cell.at.square) } else { [] }
  gaps = corners.map(
    corner => corner.corner()[1..].map(it => it.square).filter(it => not letters.has(it))
  )
  Price {
    letter_factor: bead?.letter_factor else 1,
    word_factor: bead?.word_factor else 1,
    crossing: if is_crossed { cell.crossing.sum(scoring.value) } else { none },
    loops: gaps.count(others => others.is_empty()),
    loops_with_next: gaps.count(others => others == [cell.at.ahead().square]),
  }
}

fn points_for(prices: [Price?], placing: Placing) -> Int {
  var word = 0, factor = 1, crossings = 0, loops = 0, laid = 0
  for at, letter in placing.word.bytes {
    value = scoring.value(letter)
    price = prices[placing.start + at] else {
      word += value
      continue
    }

    laid += 1
    word += value * price.letter_factor
    factor *= price.word_factor
    if price.crossing is some(others) {
      crossings += (others + value * price.letter_factor) * price.word_factor
    }

    loops += price.loops
    if at + 1 < placing.word.size { loops += price.loops_with_next }
  }

  rack_bonus = if laid == rack_size { scoring.whole_rack_bonus } else { 0 }
  word * factor + crossings + loops * scoring.loop_bonus + rack_bonus
}

// How many of each letter there are in some tiles, with nothing kept of their order.

pub data LetterCount { letter: u8, count: Int }
pub data Stock { letters: List<LetterCount>, vowels: Int, consonants: Int }

pub fn Stock.new(tiles: [u8]) -> Stock {
  claim is_stock_of(result, tiles)

  vowels = tiles.count(letter => letter is 'A' | 'E' | 'I' | 'O' | 'U')
  Stock {
    letters: List.filled_by(26, at => {
      letter = u8('A' + at)
      LetterCount { letter, count: tiles.count(tile => tile == letter) }
    }),
    vowels,
    consonants: tiles.size - vowels,
  }
}

// Every letter from A to Z is listed in order, even if it has no tile. Y is a consonant.
pub spec fn is_stock_of(stock: Stock, tiles: [u8]) -> Bool {
  stock.letters.size == 26
    and (every at, entry in stock.letters {
      entry.letter == 'A' + at and entry.count == tiles.count_of(entry.letter)
    })
    and stock.vowels == tiles.count(tile => "AEIOU".bytes.has(tile))
    and stock.vowels + stock.consonants == tiles.size
}

// However the same tiles are shuffled, there's no telling from their stock which comes first.
pub proof fn order_is_hidden(one: [u8], other: [u8]) {
  require is_permutation(one, other)
  claim Stock(one) == Stock(other)
}

import ./bag

test "each letter is counted, and Y is a consonant" {
  stock = Stock("EEQUSSEYA".bytes)
  expect stock.letters.map(it => it.letter) == "ABCDEFGHIJKLMNOPQRSTUVWXYZ".bytes
  expect stock.letters.map(it => "{it.count}").join("") == "10003000000000001020100010"
  expect stock.vowels == 5 and stock.consonants == 4
  expect stock == Stock("AYESSUQEE".bytes)
}

test "a whole bag has 32 vowels and 48 consonants, and every letter" (seed: Int) {
  stock = Stock(bag.shuffled(seed).bytes)
  expect stock.vowels == 32 and stock.consonants == 48 and stock.letters.all(it => it.count > 0)
}

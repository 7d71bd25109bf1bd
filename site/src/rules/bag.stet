// The tiles of one game, and how they're shuffled.
import random { Rng }

const vowels = "AAAAAAAEEEEEEEEEEIIIIIIOOOOOOUUU"
const consonants = "BBCCDDDFFGGHHJKLLLMMNNNNPPQRRRRRSSSSSTTTTTVWXYYZ"

// The vowels are spread evenly through the bag, so that the first rack has two to four.
pub fn shuffled(seed: Int) -> Text {
  var rng = random.new(seed)
  mixed = spread(vowels, edit rng) + spread(consonants, edit rng)
  mixed.sorted().map(((_, letter)) => letter).utf8_lossy()
}

// Gives each letter a random depth in the bag, in a stretch of its own.
fn spread(letters: Str, edit rng: Rng) -> List<(Int, u8)> {
  var placed = List<(Int, u8)>()
  for at, letter in rng.sample(letters.bytes, letters.size) {
    placed.push(((at * 1000 + rng.below(1000)) / letters.size, letter))
  }

  placed
}

test "a bag has the same 80 tiles however it's shuffled, and starts with a fair rack" (seed: Int) {
  bag = shuffled(seed)
  expect bag.size == 80 and bag.bytes.sorted() == (vowels + consonants).bytes.sorted()
  expect 2 <= bag.bytes[..7].count(letter => vowels.bytes.has(letter)) <= 4
}

expect shuffled(1) != shuffled(2)

import codec
import sha256

test "the list has common words in their usual forms" {
  for word in "AA YARN YARNS CROCHETED RUFFLING WOOLLIER WOVEN KNIVES QUIZ ZZZ".words() {
    expect has(word)
  }
}

test "the list has everyday words that a rack could hold" {
  everyday = "HAIR CHURCH CANCER FLIGHTS RHYTHMS FOURTHS RENTALS TWOS GOODBYE FITNESS CANOED TABLED"
  expect everyday.words().list().filter(word => not has(word)) == []
}

fn lacking(sample: Str) -> List<Text> {
  sample.words().list().map(word => word.upper_ascii()).filter(word => not has(word))
}

test "the list has longer words, words that are built on others, and crochet's own" {
  expect lacking("QUESTION QUESTIONS CROSSWORD MOUNTAIN CONSIDER CONSIDERS") == []
  expect lacking("BRAVERY TENSION TREASON SENATOR DENIAL PICOT WORSTED ACRYLIC") == []
}

// These were written by subject, without looking at the list.
const by_subject: List<Text> = [
  "kitchen saucepan colander cupboard breakfast broccoli chocolate sandwich lemonade casserole",
  "bathroom mattress wardrobe curtains doorbell basement staircase furniture upstairs fireplace",
  "elephant squirrel kangaroo antelope tortoise butterfly crocodile mosquito hedgehog goldfish",
  "shoulder forehead eyelash kneecap skeleton headache medicine hospital allergy infection",
  "teenager grandson relative neighbor marriage childhood nickname birthday ancestor stranger",
  "engineer salesman mechanic plumbing employee colleague customer business invoice interview",
  "airplane railroad motorway sidewalk passport suitcase vacation passenger ambulance tourism",
  "football baseball referee champion marathon trombone audience festival orchestra sculpture",
  "homework alphabet sentence triangle fraction geometry textbook professor semester knowledge",
  "sunshine snowflake lightning blizzard volcanoes waterfall daffodil mushroom woodland seaside",
  "election congress taxpayer evidence criminal democracy lawsuit politics sergeant president",
  "computer keyboard download password software telephone internet printout wireless database",
  "kindness jealousy patience sympathy happiness boredom sarcasm surprise optimism gratitude",
  "beautiful dangerous careless friendly possible terrible ordinary harmless colorful confident",
  "actually probably suddenly normally politely anywhere tomorrow yesterday meanwhile sometimes",
  "remembered continuing describes discovered organizing complained imagining whispered decorates",
  "unlocking unafraid rewritten overcook misplace disagree preheat outsmart underpaid nonsense",
  "pocketed shouldered questioned pictured mirrored elbowing roaches knacks monarchs cargoes",
  "picot worsted acrylic skein bobble popcorn treble slipknot amigurumi colorwork chenille cashmere",
]

test "on any subject, the list has the words that come to mind" {
  expect lacking(each(by_subject)) == []
}

test "the list has no scraps or misspellings" {
  for text in ["", "A", "YAR N", "CROCHE", "RUNNED", "HOPEING", "ADMIT+", "yarn", "ZZZZ"] {
    expect not has(text)
  }

  expect not has("QUESTON") and not has("LONDON")
}

test "every word is two or more capitals, and can be found" {
  expect words.size > 50_000
  for word in words {
    expect word.size >= 2 and word.bytes.all(letter => letter is 'A'..='Z') and has(word)
  }
}

// A saved game is replayed through the rules, so it would lose any move whose word had left the
// list. These are in the files' first paragraphs, but weren't in the first release.
const added_words: List<Text> = [
  "CANCER", "CANCERS", "CANOED", "CHURCH", "CHURCHES", "FITNESS", "FLIGHTS", "FOURTHS", "FROLICKED",
  "GOODBYE", "GOODBYES", "HAIR", "HAIRS", "MIMICKED", "PANICKED", "PICNICKED", "REDOING", "RENTALS",
  "RHYTHMS", "STOMACHS", "TABLED", "TABLING", "TWOS",
]

// The words that come of each file's first few paragraphs. A release that adds words starts a new
// paragraph, so that those of the earlier ones can still be told apart.
fn words_from(paragraphs: Size) -> List<Text> {
  var found = Set<Text>()
  for (entries, endings) in files {
    for at, paragraph in entries.split_text("\n\n").list() {
      if at < paragraphs { add_forms(edit found, paragraph, endings) }
    }
  }

  words.filter(word => found.has(word))
}

fn digest(list: [Text]) -> (Int, Text) {
  (list.size, codec.hex(sha256.sha256(list.join(" "))[..6]))
}

// How many of the first release's words begin with this letter, and a digest of them.
fn first_words(initial: u8) -> (Int, Text) {
  digest(words_from(1).filter(word => word[0] == initial and not added_words.has(word)))
}

test "no word that was added has left the list" {
  expect added_words.filter(word => not has(word)) == []
}

// Never edit these rows. If one fails, then either a word has been lost, from a file or by a change
// to the endings, or a new one has been put in an old paragraph.
test first_words {
  'A' => (1011, "c139eae9675f")
  'B' => (1531, "5a58fa4bd503")
  'C' => (1862, "17e8b32202dc")
  'D' => (1294, "2b54ee30144a")
  'E' => (742, "bf9835e5d0e9")
  'F' => (1129, "6c25f8b5d2cb")
  'G' => (912, "9808e01bded8")
  'H' => (820, "97b1b2422ac8")
  'I' => (445, "188293e913e2")
  'J' => (274, "53675204bf90")
  'K' => (207, "d6bee3cc3d74")
  'L' => (863, "c066b547666d")
  'M' => (1005, "88da814f1aed")
  'N' => (382, "75f0153667dd")
  'O' => (422, "3a966a9e0489")
  'P' => (1579, "e99b9f3d4cf1")
  'Q' => (145, "330cfd87513c")
  'R' => (1365, "fd0d4695b6d1")
  'S' => (2999, "e3190172982c")
  'T' => (1403, "87aaf8038971")
  'U' => (339, "c1d6f027625b")
  'V' => (342, "1918e4392a6e")
  'W' => (810, "9ee8171ecf15")
  'X' => (5, "2979246ae1cd")
  'Y' => (133, "4af8a8716dd4")
  'Z' => (95, "aac7cf9a7d23")
}

// Add a row here for each new paragraph, and never edit one.
fn released_words(paragraphs: Size) -> (Int, Text) { digest(words_from(paragraphs)) }

test released_words {
  2 => (51594, "b715f37c60d6")
}

test "the two-letter words, which players learn by heart, are those of the first release" {
  expect words.filter(word => word.size == 2) == words_from(1).filter(word => word.size == 2)
}

test "letter by letter, a prefix leads to each word of the list, and to nothing else" {
  var found = List<Text>(), waiting: List<Prefix> = [Prefix()]
  while waiting.pop() is some(prefix) {
    if prefix.word() is some(word) { found.push(word) }
    for letter in reverse 65..=90 { waiting.push(prefix.then(u8(letter)) else continue) }
  }

  expect found == words
}

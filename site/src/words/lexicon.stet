// The built-in word list. The files beside this one hold the stems, sorted by the endings that they
// take, and the build works out the rest.
import ./endings { bare, with_ending, with_s }

const nouns: Str = embed "nouns.txt"
const verbs: Str = embed "verbs.txt"
const irregular_verbs: Str = embed "irregular_verbs.txt"
const adjectives: Str = embed "adjectives.txt"
const others: Str = embed "others.txt"

const files: List<(Str, List<Str>)> = [
  (nouns, ["S"]),
  (verbs, ["S", "ED", "ING"]),
  (irregular_verbs, ["S", "ING"]),
  (adjectives, ["ER", "EST"]),
  (others, []),
]

// Every word, in capitals and in order.
pub const words: List<Text> = all_forms()

// The build checks the order, and the proof that `has` misses no word rests on it. The list is too
// long for a proof to read, so that goes by this type.
type InOrder = List<Text> where it.is_sorted()
const in_order: InOrder = words

fn all_forms() -> List<Text> {
  var found = Set<Text>()
  for (entries, endings) in files { add_forms(edit found, entries, endings) }

  var forms = List<Text>()
  for form in found { forms.push(form) }
  forms.sorted()
}

fn add_forms(edit found: Set<Text>, entries: Str, endings: [Str]) {
  for entry in entries.upper_ascii().words() {
    found.add(bare(entry))
    for ending in endings {
      found.add(if ending == "S" { with_s(entry) } else { with_ending(entry, ending) })
    }
  }
}

// The first word that isn't before this text in the alphabet.
fn first_from(text: Str) -> Text? { words.get(words.partition_point(word => word < text)) }

pub fn has(text: Str) -> Bool {
  claim result == words.has(text)

  prove in_order == words
  proof search_misses_nothing(words, text)
  first_from(text) == text
}

// Some letters that a word begins with, as the stretch of the list that begins with them.
pub type Prefix { pub readonly size: Int, from: Int, to: Int }

pub fn Prefix.new() -> Prefix { Prefix { size: 0, from: 0, to: words.size } }

// It's none if no word goes on with this letter.
pub fn Prefix.then(self, letter: u8) -> Prefix? {
  from = @first_after(letter - 1)
  if from == @to or words[from][@size] != letter { return none }
  Prefix { size: @size + 1, from, to: @first_after(letter) }
}

// Where the words begin whose next letter comes after this one.
fn Prefix.first_after(self, letter: u8) -> Int {
  @from + words[@from..@to].partition_point(word => word.size == @size or word[@size] <= letter)
}

// The letters, if they're a whole word.
pub fn Prefix.word(self) -> Text? {
  if words[@from].size == @size { words[@from] } else { none }
}

proof fn search_misses_nothing(list: [Text], text: Str) {
  require list.is_sorted()
  claim (list.get(list.partition_point(word => word < text)) == text) == list.has(text)
}

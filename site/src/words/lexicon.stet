// The built-in word list. The files beside this one hold the stems, sorted by the endings that they
// take, and the build works out the rest.
import ./endings { bare, with_ending, with_s }

const nouns: Str = embed "nouns.txt"
const verbs: Str = embed "verbs.txt"
const irregular_verbs: Str = embed "irregular_verbs.txt"
const adjectives: Str = embed "adjectives.txt"
const others: Str = embed "others.txt"

const files: List<(Str, List<Str>)> = [
  (nouns, ["S"]),
  (verbs, ["S", "ED", "ING"]),
  (irregular_verbs, ["S", "ING"]),
  (adjectives, ["ER", "EST"]),
  (others, []),
]

// Every word, in capitals and in order.
pub const words: List<Text> = all_forms()

// The build checks the order, and the proof that `has` misses no word rests on it. The list is too
// long for a proof to read, so that goes by this type.
type InOrder = List<Text> where it.is_sorted()
const in_order: InOrder = words

fn all_forms() -> List<Text> {
  var found = Set<Text>()
  for (entries, endings) in files { add_forms(edit found, entries, endings) }

  var forms = List<Text>()
  for form in found { forms.push(form) }
  forms.sorted()
}

fn add_forms(edit found: Set<Text>, entries: Str, endings: [Str]) {
  for entry in entries.upper_ascii().words() {
    found.add(bare(entry))
    for ending in endings {
      found.add(if ending == "S" { with_s(entry) } else { with_ending(entry, ending) })
    }
  }
}

// The first word that isn't before this text in the alphabet.
fn first_from(text: Str) -> Text? { words.get(words.partition_point(word => word < text)) }

pub fn has(text: Str) -> Bool {
  claim result == words.has(text)

  prove in_order == words
  proof search_misses_nothing(words, text)
  first_from(text) == text
}

pub fn has_prefix(text: Str) -> Bool { first_from(text) is some(word) and word.starts_with(text) }

proof fn search_misses_nothing(list: [Text], text: Str) {
  require list.is_sorted()
  claim (list.get(list.partition_point(word => word < text)) == text) == list.has(text)
}

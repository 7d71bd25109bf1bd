// English spelling's rules for putting an ending on a word.

fn is_vowel(letter: u8) -> Bool { letter is 'A' | 'E' | 'I' | 'O' | 'U' }

fn ends_in_consonant_y(stem: Str) -> Bool {
  stem.ends_with("Y") and not is_vowel(stem[stem.size - 2])
}

// A word of one short syllable doubles its last letter, as HOP does and HOOP doesn't.
fn is_short_syllable(stem: Str) -> Bool {
  sounded = stem.replace("QU", "Q")
  sounded.bytes.count(is_vowel) == 1
    and is_vowel(sounded[sounded.size - 2])
    and sounded[sounded.size - 1] is not 'W' | 'X' | 'Y'
}

// An entry is a word in one of the lists. A longer word that doubles its last letter has a plus
// sign there, as in "ADMIT+".
pub fn bare(entry: Str) -> Str { entry.strip_suffix("+") else entry }

pub fn with_s(entry: Str) -> Text {
  stem = bare(entry)
  if ends_in_consonant_y(stem) { return "{stem[..stem.size - 1]}IES" }
  hisses = ["S", "X", "Z", "CH", "SH"].any(end => stem.ends_with(end))
  if hisses { "{stem}ES" } else { "{stem}S" }
}

// Adds an ending that starts with a vowel: ED, ER, EST or ING.
pub fn with_ending(entry: Str, ending: Str) -> Text {
  stem = bare(entry)
  (front, last) = (stem[..stem.size - 1], stem[stem.size - 1..])
  if stem != entry or is_short_syllable(stem) { return "{stem}{last}{ending}" }

  if ending == "ING" {
    if stem.strip_suffix("IE") is some(start) { return "{start}YING" }
    if ["EE", "OE", "YE"].any(end => stem.ends_with(end)) { return "{stem}ING" }
  } else if ends_in_consonant_y(stem) {
    return "{front}I{ending}"
  }

  if last == "E" { "{front}{ending}" } else { "{stem}{ending}" }
}

expect ["HOOK", "STITCH", "DOILY", "DAY"].map(with_s) == ["HOOKS", "STITCHES", "DOILIES", "DAYS"]

expect ["KNIT", "LOOP", "RUFFLE", "PLY", "SEW", "QUIP", "UNPIN+", "OPEN"].map(
  it => with_ending(it, "ED")
) == ["KNITTED", "LOOPED", "RUFFLED", "PLIED", "SEWED", "QUIPPED", "UNPINNED", "OPENED"]

expect ["TIE", "DYE", "SEE", "WEAVE", "PLY"].map(it => with_ending(it, "ING"))
  == ["TYING", "DYEING", "SEEING", "WEAVING", "PLYING"]

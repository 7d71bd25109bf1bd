test "the list has common words in their usual forms" {
  for word in "AA YARN YARNS CROCHETED RUFFLING WOOLLIER WOVEN KNIVES QUIZ ZZZ".words() {
    expect has(word)
  }
}

test "it has no scraps or misspellings" {
  for text in ["", "A", "YAR N", "CROCHE", "RUNNED", "HOPEING", "ADMIT+", "yarn", "ZZZZ"] {
    expect not has(text)
  }
}

test "every word is two or more capitals, and can be found" {
  expect words.size > 20_000
  for word in words {
    expect word.size >= 2 and word.bytes.all(letter => letter is 'A'..='Z') and has(word)
  }
}

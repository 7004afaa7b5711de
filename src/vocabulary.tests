expect expand("i|we? can_not go") == ["can not go", "i can not go", "we can not go"]
expect expand("?") == ["?"]

test "no phrase has two meanings" {
  for entry in entries() {
    for phrase in entry.patterns.flat_map(it => expand(it)) {
      expect (phrase, phrases.get(phrase)) == (phrase, entry.words)
    }
  }
}

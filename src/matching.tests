import ./pieces { split_pieces }

test "every phrase in the vocabulary can be typed" {
  for phrase, words in phrases {
    pieces = split_pieces(phrase)
    expect (phrase, longest_match(pieces)) == (phrase, (words, pieces.size))
  }
}

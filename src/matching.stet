// Looks pieces up in the vocabulary, taking the longest phrase at each place.

import ./pieces { Piece }
import ./tokens { Token }
import ./vocabulary { Word, longest_phrase, phrases }

// A phrase that means several words gets a token for each.
pub fn match_phrases(pieces: [Piece]) -> List<Token> {
  var tokens = List<Token>(), at = 0
  while at < pieces.size {
    (words, size) = if starts_with_am_i(pieces[at..], tokens.last()?.word) {
      ([Word.unknown], 1)
    } else {
      longest_match(pieces[at..])
    }

    last = pieces[at + size - 1]
    ends_with_noun = words is [:noun] or (size > 1 and phrases.get(last.spelling) is some([:noun]))
    Piece { start, is_dotted, is_pasted, is_a_person, .. } = pieces[at]
    for word in words {
      tokens.push(Token {
        word,
        start,
        end: last.end,
        ends_with_noun,
        is_dotted,
        is_pasted,
        is_a_person,
      })
    }

    at += size
  }

  tokens
}

// The "am" in "am I needed" is a verb, unlike those in "Sat am I work" and "pm or am I think".
fn starts_with_am_i(pieces: [Piece], previous: Word?) -> Bool {
  [first, second, ..] = pieces else return false
  first.spelling == "am"
    and second.spelling == "i"
    and longest_match(pieces[1..]).1 == 1
    and not (previous is some(word) and word.names_shifts())
}

// Returns the meaning of the longest phrase at the start of the pieces, and how many it takes up.
fn longest_match(pieces: [Piece]) -> (List<Word>, Int) {
  require not pieces.is_empty()
  claim 1 <= result.1 <= pieces.size

  var words: List<Word> = [pieces[0].word else numeral(pieces[0].spelling)], size = 1, phrase = ""
  for index, piece in pieces.first_items(longest_phrase) {
    // The "one" in "not Friday one of the others" isn't that of "the Friday one".
    is_one_of = piece.spelling == "one" and pieces.get(index + 1)?.spelling == "of"
    if is_one_of and words is [:days(_) | :period(..)] { break }

    if index > 0 { phrase.push(' ') }
    phrase.add(piece.spelling)
    if phrases.get(phrase) is some(meaning) {
      words = meaning
      size = index + 1
    }
  }

  (words, size)
}

// A leading zero suggests a time or a date, so "02" isn't shift 2.
pub fn numeral(spelling: Str) -> Word {
  if spelling.starts_with("0") { return :unknown }
  if spelling.to_int() is some(number) { return :number(number) }

  for suffix in ["st", "nd", "rd", "th"] {
    if spelling.strip_suffix(suffix)?.to_int() is some(day) { return :date(day, none) }
  }

  :unknown
}

// A token is a word of the vocabulary, and where it was written.

import unicode
import ./span { Span }
import ./vocabulary { Word }

pub data Token {
  word: Word,
  // The positions are in bytes.
  start: Size,
  end: Size,
  // Its phrase ends in "shift", "number" or the like, as "the Friday shifts" does.
  ends_with_noun: Bool,
  // It's a number that begins a line, and the dot after it has no token, as in "2. no".
  is_dotted: Bool,
  // It's the number that stands for a whole line of the offer.
  is_pasted: Bool,
  // It's a listed name that greets someone or signs the reply.
  is_a_person: Bool,
}

pub fn Token.spelling(self, reply: Str) -> Text {
  Span { start: @start, end: @end }.text_in(reply).lower_ascii()
}

// Unlike a line break or a bracket, which have the same word.
pub fn Token.is_a_comma(self, reply: Str) -> Bool { @word is :comma and reply.get(@start) == ',' }

// As "yes" is, and "👍" isn't.
pub fn Token.is_in_words(self, reply: Str) -> Bool { reply.get(@start)?.is_letter() == true }

// A dash or a colon.
pub fn Token.is_a_pause(self, reply: Str) -> Bool {
  @word is :filler and not @is_in_words(reply) and @spelling(reply) != ")"
}

// The mark in "1) 2" has no token.
pub fn have_only_spaces_between(first: Token, second: Token, reply: Str) -> Bool {
  unicode.trim(Span { start: first.end, end: second.start }.text_in(reply)).is_empty()
}

// As "Thurs" is, which may have a dot after it.
pub fn Token.is_a_short_day(self, reply: Str) -> Bool {
  @word is :days(_) and @spelling(reply).size < "monday".size
}

// An "n" or a "+" may stand for "and". These spot where it may mean something else.

import ./pieces { Piece, split_pieces }
import ./tokens { Token, have_only_spaces_between }

// The "n" in "Fri n Sat" may be an "and" or a no, so it's made unknown. Beside a "y", it's a no.
pub fn with_n_in_doubt(take tokens: List<Token>, pieces: [Piece], reply: Str) -> List<Token> {
  if pieces.any(piece => piece.spelling == "y") { return tokens }

  for at in 1..tokens.size {
    if not is_n(tokens[at], reply) { continue }

    is_after_a_dot = at > 1 and tokens[at - 1].spelling(reply) == "."
    is_after_a_name = (is_after_a_dot and tokens[at - 2].is_a_short_day(reply))
      or tokens[..at].last_where(it => not is_padding(it, reply))?.word.names_shifts() == true
    next = tokens[at + 1..].first_where(it => not is_padding(it, reply)) else continue
    if is_after_a_name and next.word.names_shifts() { tokens[at].word = :unknown }
  }

  tokens
}

// It may have an apostrophe.
fn is_n(token: Token, reply: Str) -> Bool {
  token.word is :answer(:no, :either)
    and split_pieces(token.spelling(reply)) is [only]
    and only.spelling == "n"
}

// A filler that may be part of a name, as "the" is. The colon in "1: n" isn't.
fn is_padding(token: Token, reply: Str) -> Bool {
  token.word is :filler and token.spelling(reply) != ":"
}

// The number in "Friday +1" or "3+1" may count guests, though the 3 in "1+3" is taken for a shift.
pub fn with_guests(take tokens: List<Token>, reply: Str) -> List<Token> {
  for at in 0..tokens.size {
    if tokens[at].word is not :plus { continue }

    // "1pm+" means from 1pm.
    is_open_ended = tokens.get(at - 1)?.word is some(:time(_))
      and tokens[at + 1..].first_where(it => it.word is not :filler)?.word.begins_target() != true
    tokens[at].word = if is_open_ended { :unknown } else { :also }

    (first, last) = tokens.get(at + 1)?.word.bounds() else continue
    continues_list = tokens.get(at - 1) is some(before)
      and before.word.bounds() is some((_, previous))
      and previous < first
      and have_only_spaces_between(before, tokens[at], reply)
    if not continues_list { tokens[at + 1].word = :doubtful(first, last) }
  }

  tokens
}

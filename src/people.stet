// Finds the kisses that sign off a reply, which are courtesies.

import ./tokens { Piece, Token }
import ./vocabulary { phrases }

// Makes a courtesy of each kiss, or returns none if there aren't any. It takes the tokens that the
// pieces make otherwise.
pub fn with_people(pieces: [Piece], tokens: [Token], reply: Str) -> List<Piece>? {
  ending = ending_of(pieces, tokens, reply)
  if not pieces[ending..].any(is_all_x) { return none }

  var joined = copy pieces[..ending]
  for piece in pieces[ending..] {
    joined.push(
      if is_all_x(piece) { Piece { ..piece, spelling: "", word: :courtesy } } else { piece }
    )
  }

  joined
}

// Where the kisses, punctuation and smileys at the end of the reply begin.
fn ending_of(pieces: [Piece], tokens: [Token], reply: Str) -> Size {
  claim result <= pieces.size

  last = pieces.find_last_where(piece => {
    not is_punctuation(piece) and not is_smiley(piece) and not is_kiss(piece, tokens, reply)
  })

  (last else -1) + 1
}

// This takes in the parts of ":-)".
fn is_punctuation(piece: Piece) -> Bool {
  piece.spelling == ":"
    or phrases.get(piece.spelling) is some([:full_stop | :question_mark | :comma | :dash])
}

fn is_smiley(piece: Piece) -> Bool {
  not piece.spelling.is_ascii() and phrases.get(piece.spelling) is some([:courtesy])
}

fn is_all_x(piece: Piece) -> Bool {
  not piece.spelling.is_empty() and piece.spelling.bytes.all(byte => byte == 'x')
}

// The X of a task such as "Route X" is no kiss.
fn is_kiss(piece: Piece, tokens: [Token], reply: Str) -> Bool {
  if not is_all_x(piece) { return false }
  (before, rest) = split_at(piece, tokens)
  token = rest.first() else return false
  token.start == piece.start
    and token.word is :unknown
    and not (piece.spelling == "x" and may_be_crossed_out(before, reply))
}

// Whether the tokens end with an item of a ticked list, as those before the x in "1 yes, 2 x" do.
fn may_be_crossed_out(tokens: [Token], reply: Str) -> Bool {
  item = tokens.last_where(it => not may_lead_to_a_tick(it, reply)) else return false
  if not item.word.begins_target() { return false }
  if item.is_pasted and tokens.count(it => it.is_pasted) > 1 { return true }

  words = tokens
    .filter(it => not may_lead_to_a_tick(it, reply) and not it.word.is_courtesy())
    .map(it => it.word)
  tick = words.find_last_where(word => word is :answer(..)) else return false
  after = words[tick + 1..]
  words.get(tick - 1)?.begins_target() == true
    and after.find_where(word => word is not :comma | :full_stop) is some(next)
    and next > 0
    and after[next].begins_target()
}

// As in "2 - yes" and "2 (yes)".
fn may_lead_to_a_tick(token: Token, reply: Str) -> Bool {
  token.word is :filler or token.spelling(reply) == "("
}

// The tokens that begin before the piece, and the others.
fn split_at(piece: Piece, tokens: [Token]) -> ([Token], [Token]) {
  at = tokens.partition_point(token => token.start < piece.start)
  (tokens[..at], tokens[at..])
}

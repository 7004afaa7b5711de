// Finds the kisses that sign off a reply, which are courtesies.

import ./tokens { Piece, Token }
import ./vocabulary { phrases }

// Makes a courtesy of each kiss, or returns none if there aren't any. It takes the tokens that the
// pieces make otherwise.
pub fn with_people(pieces: [Piece], tokens: [Token]) -> List<Piece>? {
  ending = ending_of(pieces, tokens)
  if not pieces[ending..].any(is_all_x) { return none }

  var joined = copy pieces[..ending]
  for piece in pieces[ending..] {
    joined.push(
      if is_all_x(piece) { Piece { ..piece, spelling: "", word: :courtesy } } else { piece }
    )
  }

  joined
}

// Where the kisses, punctuation and smileys at the end of the reply begin.
fn ending_of(pieces: [Piece], tokens: [Token]) -> Size {
  claim result <= pieces.size

  last = pieces.find_last_where(piece => {
    not is_punctuation(piece) and not is_smiley(piece) and not is_kiss(piece, tokens)
  })

  (last else -1) + 1
}

// This takes in the parts of ":-)".
fn is_punctuation(piece: Piece) -> Bool {
  piece.spelling == ":"
    or phrases.get(piece.spelling) is some([:full_stop | :question_mark | :comma | :dash])
}

fn is_smiley(piece: Piece) -> Bool {
  not piece.spelling.is_ascii() and phrases.get(piece.spelling) is some([:courtesy])
}

fn is_all_x(piece: Piece) -> Bool {
  not piece.spelling.is_empty() and piece.spelling.bytes.all(byte => byte == 'x')
}

// The X of a task such as "Route X" is no kiss.
fn is_kiss(piece: Piece, tokens: [Token]) -> Bool {
  is_all_x(piece)
    and split_at(piece, tokens).1.first() is some(token)
    and token.start == piece.start
    and token.word is :unknown
}

// The tokens that begin before the piece, and the others.
fn split_at(piece: Piece, tokens: [Token]) -> ([Token], [Token]) {
  at = tokens.partition_point(token => token.start < piece.start)
  (tokens[..at], tokens[at..])
}

// Splits text into words and symbols, before anything is known of what they mean.

import unicode
import ./matching { numeral }
import ./vocabulary { Word }

// A run of letters and digits, or a single symbol, spelled as the vocabulary spells it.
pub data Piece {
  spelling: Text,
  start: Size,
  end: Size,
  // These three are passed on to its token.
  is_dotted: Bool = false,
  is_pasted: Bool = false,
  is_a_person: Bool = false,
  // What it means, if it stands for some of the offer's own words, a person or a kiss. It then has
  // no spelling.
  word: Word? = none,
}

// What a piece is compared to the offer's words by. Phones change dashes and apostrophes.
pub fn Piece.key(self) -> Text {
  match @spelling {
    "–" | "—" => "-"
    "’" => "'"
    _ if @spelling.is_ascii() => @spelling
    else => unicode.fold_full(@spelling)
  }
}

pub fn starts_with_keys(pieces: [Piece], keys: [Text]) -> Bool {
  if pieces.size < keys.size { return false }
  for at, key in keys {
    if pieces[at].key() != key { return false }
  }

  true
}

pub fn split_pieces(reply: Str) -> List<Piece> {
  var pieces = List<Piece>(), is_in_word = false
  for (start, char) in unicode.char_indices(reply) {
    end = start + char.utf8_size()
    next = reply.get(end)
    if is_decoration(char) { continue }

    if is_in_word and edit pieces.last() is some(word) and continues_word(char, next) {
      // People often leave out apostrophes, but "Saturday's" isn't "Saturdays".
      if char is not '\'' | '’' {
        word.spelling.push_char(char.lower_ascii())
      } else if next is some('s' | 'S') {
        word.spelling.push('\'')
      }

      word.end = end
    } else {
      is_in_word = unicode.is_letter(char) or char.is_digit()
      if char == '\n' or not char.is_space() {
        pieces.push(Piece { spelling: "{char.lower_ascii()}", start, end })
      }
    }
  }

  pieces
}

// A time such as 1.30 or 2:30 stays in one piece, so that it can't be taken for shift 1 or 2.
fn continues_word(char: Char, next: u8?) -> Bool {
  match char {
    '\'' | '’' => true
    '.' | ':' => next is some(byte) and byte.is_digit()
    else => unicode.is_letter(char) or char.is_digit()
  }
}

// An emoji's style or skin tone.
fn is_decoration(char: Char) -> Bool { char is '\u{FE0F}' | '\u{1F3FB}'..='\u{1F3FF}' }

// Drops the mark after a number that begins a line, as in "2. no", since it ends no sentence.
pub fn without_list_markers(pieces: [Piece]) -> List<Piece> {
  var kept = List<Piece>()
  for at, piece in pieces {
    is_marker = (piece.spelling == "." or piece.spelling == ")")
      and at >= 1
      and numeral(pieces[at - 1].spelling) is :number(_)
      and (at == 1 or pieces[at - 2].spelling == "\n")
    if not is_marker {
      kept.push(piece)
    } else if edit kept.last() is some(number) {
      number.is_dotted = piece.spelling == "."
    }
  }

  kept
}

// Finds whole lines of the offer that were pasted into a reply. lines.stet reads their answers.

import ./offer { Offer }
import ./pieces { Piece, split_pieces, starts_with_keys }

// Replaces each pasted line with two pieces that mean "shift 4", say.
pub fn with_pasted_lines(take pieces: List<Piece>, offer: Offer) -> List<Piece> {
  var keys_by_number = Map<Int, List<Text>>(), joined = List<Piece>(), copied = 0
  for at, piece in pieces {
    number = piece.spelling.to_int() else continue
    if at < copied or not offer.has(number) or piece.spelling.starts_with("0") { continue }

    // The mark after the number is already gone if it begins a line.
    from = if pieces.get(at + 1)?.spelling is some(")" | ".") { at + 2 } else { at + 1 }

    // Few numbers lead to a dash as in "Sat 16 Jan 9am-", and the others needn't be compared.
    if pieces.get(from + 4)?.spelling is not some("-" | "–" | "—") { continue }
    keys = keys_by_number.get_or_insert_by(number, () => keys_after_number(offer.line(number)))
    if not starts_with_keys(pieces[from..], keys) { continue }

    line = Piece { spelling: "", start: piece.start, end: pieces[from + keys.size - 1].end }
    joined.extend(pieces[copied..at])
    joined.push(Piece { ..line, word: :noun })
    joined.push(Piece { ..line, word: :number(number), is_pasted: true })
    copied = from + keys.size
  }

  if joined.is_empty() { pieces } else { joined + pieces[copied..] }
}

fn keys_after_number(line: Str) -> List<Text> {
  split_pieces(line.cut(')').1 else panic("each line has a number")).map(piece => piece.key())
}

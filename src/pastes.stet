// Reads whole lines of the offer that were pasted into a reply.

import ./clauses { Clause }
import ./lines { lines_of }
import ./offer { Offer }
import ./tokens { Piece, split_pieces, starts_with_keys }

// Replaces each pasted line with two pieces that mean "shift 4", say.
pub fn with_pasted_lines(take pieces: List<Piece>, offer: Offer) -> List<Piece> {
  var keys_by_number = Map<Int, List<Text>>(), joined = List<Piece>(), copied = 0
  for at, piece in pieces {
    number = piece.spelling.to_int() else continue
    if at < copied or not offer.has(number) or piece.spelling.starts_with("0") { continue }

    // The mark after the number is already gone if it begins a line.
    from = if pieces.get(at + 1)?.spelling is some(")" | ".") { at + 2 } else { at + 1 }

    // Few numbers lead to a dash as in "Sat 16 Jan 9am-", and the others needn't be compared.
    if pieces.get(from + 4)?.spelling is not some("-" | "–" | "—") { continue }
    keys = keys_by_number.get_or_insert_by(number, () => keys_after_number(offer.line(number)))
    if not starts_with_keys(pieces[from..], keys) { continue }

    line = Piece { spelling: "", start: piece.start, end: pieces[from + keys.size - 1].end }
    joined.extend(pieces[copied..at])
    joined.extend([Piece { ..line, word: :noun }, Piece { ..line, word: :number(number) }])
    copied = from + keys.size
  }

  if joined.is_empty() { pieces } else { joined + pieces[copied..] }
}

fn keys_after_number(line: Str) -> List<Text> {
  split_pieces(line.cut(')').1 else panic("each line has a number")).map(piece => piece.key())
}

// Takes a reply's fragments, before any are joined into lists. It keeps each answer to its own
// pasted line, and marks the lines that may have been pasted without being wanted.
pub fn with_pasted_lines_apart(take fragments: List<Clause>, offer: Offer) -> List<Clause> {
  pasted = Set.of(fragments.flat_map(fragment => fragment.pasted))
  if pasted.is_empty() { return fragments }

  var lines = lines_of(fragments)
  for edit line in lines { line = with_answers_joined(line) }
  mark_unticked(edit lines, is_whole_offer: pasted.size == offer.shifts.size)
  end_sentences(edit lines)
  lines.flat_map(line => line)
}

fn has_an_answer(clause: Clause) -> Bool {
  clause.words.any(word => word is :answer(..) | :condition(_))
}

// Whether it's about no shifts of its own, as "no" and "sorry" aren't.
fn is_bare(clause: Clause) -> Bool {
  not clause.is_question
    and not clause.words.any(
      word => word.begins_target() or word is :except | :otherwise | :goodbye
    )
}

// Joins the answer in "4) …, if needed" to its pasted line, so that it covers no other shift.
fn with_answers_joined(line: [Clause]) -> List<Clause> {
  var joined = List<Clause>(), taken = 0
  for at, fragment in line {
    if at < taken { continue }

    var clause = fragment
    if not fragment.pasted.is_empty() and not fragment.is_question {
      after = line[at + 1..]
      bare = after[..after.find_where(it => not is_bare(it)) else after.size]
      answers = bare[..(bare.find_last_where(has_an_answer) else -1) + 1]
      for answer in answers { clause.extend(answer) }
      taken = at + 1 + answers.size
    }

    joined.push(clause)
  }

  joined
}

// The answer may also come before a comma, as in "Yes, 4) …".
fn is_ticked(line: [Clause], at: Int) -> Bool {
  clause = line.get(at) else return false
  not clause.pasted.is_empty()
    and (has_an_answer(clause)
      or (line.get(at - 1) is some(before) and is_bare(before) and has_an_answer(before)))
}

fn has_a_tick(line: [Clause]) -> Bool {
  any at in 0..line.size { is_ticked(line, at) }
}

fn has_a_paste(line: [Clause]) -> Bool { line.any(clause => not clause.pasted.is_empty()) }

fn has_please(line: [Clause]) -> Bool { line.any(clause => clause.has_please) }

// People paste the list and tick some of it. A "please" may be a tick too, unless it comes last.
fn mark_unticked(edit lines: List<List<Clause>>, is_whole_offer: Bool) {
  needs_answers = is_whole_offer or lines.any(has_a_tick)
  last = lines.find_last_where(has_a_paste) else 0
  needs_pleases = lines[..last].any(line => has_a_paste(line) and has_please(line))

  for edit line in lines {
    is_passed_over = needs_answers or (needs_pleases and not has_please(line))
    for at in 0..line.size {
      if line[at].pasted.is_empty() { continue }
      line[at].has_an_unticked_line = if is_ticked(line, at) {
        has_lines_run_together(line[at])
      } else {
        is_passed_over
      }
    }
  }
}

// If the line breaks were lost, as in "1) … 3) … yes", the answer is for just one of them.
fn has_lines_run_together(clause: Clause) -> Bool {
  words = clause.words.filter(word => not word.is_courtesy())
  clause.pasted.size > 1
    and any at in 1..words.size { words[at - 1].is_numeric() and words[at] is :noun }
}

// No list runs into a ticked line or out of it. But a condition that opens a sentence on some other
// line still covers all of that sentence.
fn end_sentences(edit lines: List<List<Clause>>) {
  var follows_a_tick = false, is_under_a_condition = false
  for edit line in lines {
    is_a_tick = has_a_tick(line)
    for at, edit clause in line {
      is_apart = at == 0 and (is_a_tick or follows_a_tick) and not is_under_a_condition
      if is_apart and clause.opening is :comma { clause.opening = :sentence }
      if clause.opening is :sentence {
        is_under_a_condition = not is_a_tick and clause.words.first()?.is_condition() == true
      }
    }

    follows_a_tick = is_a_tick
  }
}

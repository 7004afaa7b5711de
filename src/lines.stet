// Reads a reply a line at a time, since people type out or paste a list and tick some of it.
//
// Any line can be ticked, by an answer after its shifts or by a symbol, and the lines that only
// name shifts are then held. More is asked of pasted lines, since it takes no effort to paste one
// that isn't wanted. An answer before one counts too, and so may a "please". So "Yes to Tue" with
// "Fri" below it books both days, but the same reply with those two lines pasted is held.

import ./clauses { Clause }
import ./offer { Offer }

// Takes a reply's fragments, before any are joined into lists. It keeps each answer to its own
// pasted line, and marks the lines that may not be wanted.
pub fn with_lines_read(take fragments: List<Clause>, offer: Offer) -> List<Clause> {
  if not has_a_paste(fragments) and fragments.count(it => it.starts_a_line) < 2 { return fragments }
  pasted = Set.of(fragments.flat_map(fragment => fragment.pasted))

  var lines = lines_of(fragments)
  if not pasted.is_empty() {
    for edit line in lines { line = with_answers_joined(line) }
    end_sentences(edit lines)
  }

  mark_unticked(edit lines, is_whole_offer: pasted.size == offer.shifts.size)

  var marked = List<Clause>()
  for line in take lines { marked.append(line) }
  marked
}

fn lines_of(take fragments: List<Clause>) -> List<List<Clause>> {
  var lines = List<List<Clause>>()
  for fragment in take fragments {
    if not fragment.starts_a_line and edit lines.last() is some(line) {
      line.push(fragment)
    } else {
      lines.push([fragment])
    }
  }

  lines
}

fn mark_unticked(edit lines: List<List<Clause>>, is_whole_offer: Bool) {
  has_a_ticked_line = lines.any(is_ticked)
  pastes_need_answers = is_whole_offer or lines.any(has_an_answered_paste)

  // A "please" on the last pasted line may be for them all.
  last = lines.find_last_where(has_a_paste) else 0
  pastes_need_pleases = lines[..last].any(line => has_a_paste(line) and has_please(line))

  for edit line in lines {
    is_left_blank = has_a_ticked_line and line.all(has_only_names)
    is_passed_over = pastes_need_answers or (pastes_need_pleases and not has_please(line))
    for at in 0..line.size {
      line[at].has_an_unticked_line = if is_an_answered_paste(line, at) {
        has_lines_run_together(line[at])
      } else {
        (is_left_blank and names_shifts(line[at]))
          or (is_passed_over and not line[at].pasted.is_empty())
      }
    }
  }
}

// As "Thu yes", "Thu if needed" and "✅ Thu" are. "Not Thu" and "I can do Thu" are just sentences.
fn is_ticked(line: [Clause]) -> Bool {
  if not line.any(names_shifts) { return false }
  if line.any(clause => clause.has_a_tick_or_cross) { return true }

  var has_shifts = false, has_a_lead = false
  for clause in line {
    for at, word in clause.words {
      if word is :answer(..) {
        if has_shifts and not word.leads_a_list(clause.words.get(at + 1)) { return true }
        has_a_lead = true
      }

      if word is :condition(_) and has_shifts and not has_a_lead { return true }
      has_shifts = has_shifts or word.names_shifts()
    }
  }

  false
}

// The shifts of a "see you" don't count.
fn names_shifts(clause: Clause) -> Bool {
  clause.words.first_where(word => word.names_shifts() or word is :goodbye)?.names_shifts() == true
}

// A "please" isn't an answer, but the "too" in "Friday too" repeats one.
fn has_only_names(clause: Clause) -> Bool {
  not clause.is_question and clause.words.all(word => {
    word.names_shifts() or word.is_quantifier() or word.is_joiner() or word is :courtesy | :goodbye
  })
}

// The answer may also come before a comma, as in "Yes, 4) …".
fn is_an_answered_paste(line: [Clause], at: Int) -> Bool {
  clause = line.get(at) else return false
  not clause.pasted.is_empty()
    and (has_an_answer(clause)
      or (line.get(at - 1) is some(before) and is_bare(before) and has_an_answer(before)))
}

fn has_an_answered_paste(line: [Clause]) -> Bool {
  any at in 0..line.size { is_an_answered_paste(line, at) }
}

fn has_a_paste(fragments: [Clause]) -> Bool { fragments.any(it => not it.pasted.is_empty()) }

fn has_please(line: [Clause]) -> Bool { line.any(clause => clause.has_please) }

fn has_an_answer(clause: Clause) -> Bool {
  clause.words.any(word => word is :answer(..) | :condition(_))
}

// Whether it's about no shifts of its own, as "no" and "sorry" aren't.
fn is_bare(clause: Clause) -> Bool {
  not clause.is_question
    and not clause.words.any(
      word => word.begins_target() or word is :except | :otherwise | :goodbye
    )
}

// If the line breaks were lost, as in "1) … 3) … yes", the answer is for just one of them.
fn has_lines_run_together(clause: Clause) -> Bool {
  words = clause.words.filter(word => not word.is_courtesy())
  clause.pasted.size > 1
    and any at in 1..words.size { words[at - 1].is_numeric() and words[at] is :noun }
}

// Joins the answer in "4) …, if needed" to its pasted line, so that it covers no other shift.
fn with_answers_joined(line: [Clause]) -> List<Clause> {
  var joined = List<Clause>(), taken = 0
  for at, fragment in line {
    if at < taken { continue }

    var clause = fragment
    if not fragment.pasted.is_empty() and not fragment.is_question {
      after = line[at + 1..]
      bare = after[..after.find_where(it => not is_bare(it)) else after.size]
      answers = bare[..(bare.find_last_where(has_an_answer) else -1) + 1]
      for answer in answers { clause.extend(answer) }
      taken = at + 1 + answers.size
    }

    joined.push(clause)
  }

  joined
}

// No list runs into a pasted line that has an answer, or out of it. But a condition that opens a
// sentence on some other line still covers all of that sentence.
fn end_sentences(edit lines: List<List<Clause>>) {
  var follows_an_answer = false, is_under_a_condition = false
  for edit line in lines {
    is_answered = has_an_answered_paste(line)
    for at, edit clause in line {
      is_apart = at == 0 and (is_answered or follows_an_answer) and not is_under_a_condition
      if is_apart and clause.opening is :comma { clause.opening = :sentence }
      if clause.opening is :sentence {
        is_under_a_condition = not is_answered and clause.words.first()?.is_condition() == true
      }
    }

    follows_an_answer = is_answered
  }
}

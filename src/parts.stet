// Pairs each yes or no in one clause with the shifts that it covers.

import ./clauses { Clause }
import ./cursor { Cursor }
import ./decide { Reason }
import ./offer { Offer }
import ./targets { Target, read_target }
import ./vocabulary { Answer }

// "Yes 1 no 2" has two parts. A part may lack its answer, as "1 and 3" does, or its target, as a
// plain "yes" does. The rest of the reply then has to supply it.
pub data Part {
  answer: Answer?,
  target: Target?,
  // It comes after an "or".
  is_alternative: Bool = false,
}

// Fails if the clause has to be set aside. One that's only a courtesy has no parts.
pub fn parts_of(clause: Clause, offer: Offer) -> List<Part> fails Reason {
  if clause.words.any(word => word.is_unknown()) { fail Reason.unknown_words }
  if clause.is_question { fail Reason.question }

  var cursor = Cursor.new(clause.words.filter(word => word is not :courtesy | :apology))
  var parts = List<Part>()
  loop {
    joiners = cursor.joiners()
    is_alternative = joiners.has(:otherwise)
    cursor.advance(joiners.size)
    if cursor.is_done() and not is_alternative { break }

    part = Part { ..read_part(edit cursor, offer), is_alternative }
    if not can_follow(parts.last(), part) { fail Reason.ambiguous }
    parts.push(part)
  }

  parts
}

// Only the first part of a clause can be incomplete, apart from the choice in "1 and either 2 or
// 3".
fn can_follow(previous: Part?, part: Part) -> Bool {
  // "Yes to 1, or not 2" offers no second choice, but it does cast doubt on the first.
  if part.is_alternative and part.answer == :no { return false }

  target = part.target else return previous is none and not part.is_alternative
  earlier = previous else return true
  part.answer is not none or (target.is_choice and earlier.answer != :no)
}

fn read_part(edit cursor: Cursor, offer: Offer) -> Part fails Reason {
  var answer: Answer? = none, is_misplaced = false
  while cursor.peek() is some(:answer(next, side)) {
    answer = combined(answer, next)
    is_misplaced = side is :after
    if side is :after_plural { fail Reason.ambiguous }
    cursor.advance()
  }

  if cursor.is_done() { return Part { answer, target: none } }
  if is_misplaced or not cursor.sees_target() { fail Reason.ambiguous }
  target = read_target(edit cursor, offer)

  has_lead = answer is not none
  while cursor.peek() is some(:answer(next, side)) and side is not :before {
    // In "yes 1 no 2" the no belongs to 2, but in "1 no 2 yes" it belongs to 1.
    is_next_lead = has_lead and cursor.sees_target(1) and cursor.last() is not some(:answer(..))
    if side is :either and is_next_lead { break }
    if side is :after_plural and not target.is_plural { fail Reason.ambiguous }

    answer = combined(answer, next)
    cursor.advance()
  }

  Part { answer, target }
}

// Answers to the same shifts have to agree. In "yes to 1 and 2 doesn't work", they don't, and
// nothing says where one ends and the other begins.
fn combined(earlier: Answer?, next: Answer) -> Answer fails Reason {
  if earlier is some(answer) and answer != next { fail Reason.ambiguous }
  next
}

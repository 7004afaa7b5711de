// Pairs each yes or no in one clause with the shifts that it covers.

import ./calendar { Period }
import ./clauses { Clause, is_always_held, is_firm, is_legible }
import ./cursor { Cursor }
import ./decide { Reason }
import ./doubts { reason_for_doubt }
import ./offer { Offer }
import ./targets { Target, read_target }
import ./vocabulary { Answer, Condition }

// "Yes 1 no 2" has two parts. A part may lack its answer, as "1 and 3" does, or its target, as a
// plain "yes" does. The rest of the reply then has to supply it.
pub data Part {
  answer: Answer?,
  target: Target?,
  // The shifts after an "except", which get the opposite answer. The target leaves them out.
  exception: Target? = none,
  // It comes after an "or".
  is_alternative: Bool = false,
  // It only holds in this part of the day.
  period: Period? = none,
}

pub type Parse = parts(List<Part>) | failed(Reason)

pub spec fn has_only_maybes(parse: Parse) -> Bool {
  :parts(parts) = parse else return true
  every part in parts { part.answer == :maybe and part.exception is none }
}

pub fn parse(clause: Clause, offer: Offer) -> Parse {
  claim if not is_legible(clause) or is_always_held(clause) { result is :failed(_) }
  claim is_firm(clause) or has_only_maybes(result)

  :parts(parts_of(clause, offer) catch reason { return :failed(reason) })
}

// Fails if the clause has to be set aside. One that's only a courtesy has no parts.
fn parts_of(clause: Clause, offer: Offer) -> List<Part> fails Reason {
  claim if not is_legible(clause) or is_always_held(clause) { fails }
  claim if succeeds and not is_firm(clause) {
    every part in result { part.answer == :maybe and part.exception is none }
  }

  if reason_for_doubt(clause, offer) is some(reason) { fail reason }

  words =
    clause.words.filter(word => not word.is_courtesy() and word is not :apology | :condition(_))
  as_said = read_parts(Cursor.new(words), offer)
  if as_said.any(part => part.refused() is some(list) and is_a_doubtful_no(list, offer)) {
    fail Reason.which_shift
  }

  parts = match clause.words.filter(word => word is :condition(_)) {
    [] => as_said
    [:condition(condition)] => under_condition(as_said, condition)
    else => fail Reason.ambiguous
  }

  if parts.any(offers_one_name_for_several) { fail Reason.which_shift }
  parts
}

pub fn Part.refused(self) -> read Target? {
  if @answer == :no { @target } else { @exception }
}

pub fn Part.offered(self) -> read Target? {
  if @answer == :no { @exception } else { @target }
}

fn is_a_doubtful_no(list: Target, offer: Offer) -> Bool {
  if list.names.is_empty() { return false }
  may_refuse_too_much(list) or list.names.any(name => name.cuts_into_another_shift(offer))
}

// A name with no day may belong to the day or the number that it's listed with, as in "can't do
// Saturday, sorting" and "no packing or sorting on Saturday". Other days mustn't be refused for it.
fn may_refuse_too_much(list: Target) -> Bool {
  has_only_commas = not list.words.any(word => word is :also | :otherwise)

  var beside = Set<Int>()
  for name in list.names.filter(name => not name.is_loose()) {
    if has_only_commas or name.has_task_or_time() { beside.add_all(name.days else name.shifts) }
  }

  list.names.any(name => name.is_loose() and name.shifts.has_any(beside) and name.shifts != beside)
}

// "I can do sorting" doesn't say which of the sorting shifts, unlike "both sorting shifts".
fn offers_one_name_for_several(part: Part) -> Bool {
  is_exception = part.answer == :no
  list = (if is_exception { part.exception } else { part.target }) else return false
  not list.is_quantified and list.names.any(name => {
    // In "not Saturday except sorting", only Saturday's sorting is meant.
    shifts = if is_exception { name.shifts.intersection(list.shifts()) } else { name.shifts }
    name.has_task_or_time() and shifts.size > 1
  })
}

// Nothing says how much of its clause a condition covers, so it's taken to cover all of it.
fn under_condition(parts: [Part], condition: Condition) -> List<Part> fails Reason {
  if parts.any(part => part.exception is not none) { fail Reason.ambiguous }

  match parts {
    [] if not condition.is_unless => [Part { answer: :maybe, target: none }]
    [] => fail Reason.ambiguous
    // "Not Friday unless it's mornings" means the same as "Friday if it's mornings".
    [part] if (part.answer == :no) == condition.is_unless => [
      Part { ..part, answer: :maybe, period: condition.period },
    ]
    _ if parts.any(part => part.answer == :no) => fail Reason.ambiguous
    else => parts.map(part => Part { ..part, answer: :maybe })
  }
}

fn read_parts(take cursor: Cursor, offer: Offer) -> List<Part> fails Reason {
  var parts = List<Part>()
  loop {
    joiners = cursor.joiners()
    is_alternative = joiners.has(:otherwise)
    cursor.advance(joiners.size)
    if cursor.is_done() and not is_alternative { break }

    has_lead = cursor.peek() is some(:answer(..))
    part = Part { ..read_part(edit cursor, offer), is_alternative }
    if not can_follow(parts.last(), part, has_lead) { fail Reason.ambiguous }
    parts.push(part)
  }

  parts
}

// Only a clause's first part can be incomplete, apart from the choice in "1 and either 2 or 3".
fn can_follow(previous: Part?, part: Part, has_lead: Bool) -> Bool {
  // "Yes to 1, or not 2" offers no second choice, but it does cast doubt on the first.
  if part.is_alternative and part.answer == :no { return false }

  target = part.target else return previous is none and not part.is_alternative
  earlier = previous else return true

  // With no answer between them, two parts may be one list, as in "2 and the rest are no good" or
  // "maybe 1 and either 2 or 3". A no or a maybe at either end could then be meant for both.
  match (earlier.answer, part.answer) {
    (none | some(:yes), none) => target.is_choice
    (_, none) => false
    (none, some(:no | :maybe)) => has_lead
    else => true
  }
}

fn read_part(edit cursor: Cursor, offer: Offer) -> Part fails Reason {
  var answer: Answer? = none, is_misplaced = false
  while cursor.peek() is some(:answer(next, side)) {
    answer = combined(answer, next)
    is_misplaced = side is :after
    if side is :after_plural { fail Reason.ambiguous }
    cursor.advance()
  }

  if cursor.is_done() { return Part { answer, target: none } }
  if is_misplaced or not cursor.sees_target() { fail Reason.ambiguous }
  target = read_target(edit cursor, offer)
  exception = read_exception(edit cursor, target, offer)

  has_lead = answer is not none
  while cursor.peek() is some(:answer(next, side)) and side is not :before {
    // In "yes 1 no 2" the no belongs to 2, but in "1 no 2 yes" it belongs to 1.
    is_next_lead = has_lead and cursor.sees_target(1) and cursor.last() is not some(:answer(..))
    if side is :either and is_next_lead { break }
    if side is :after_plural and not target.is_plural { fail Reason.ambiguous }

    answer = combined(answer, next)
    cursor.advance()
  }

  // "I can't do both" doesn't say which of them is ruled out.
  if answer == :no and (target.is_total or target.is_only) { fail Reason.ambiguous }

  // "Not sure about any except 2" and "maybe all except 2" say opposite things about 2.
  if answer == :maybe and exception is not none { fail Reason.ambiguous }
  Part { answer, target: target.without(exception?.shifts() else Set()), exception }
}

fn read_exception(edit cursor: Cursor, from: Target, offer: Offer) -> Target? fails Reason {
  commas = if cursor.peek() == :comma { 1 } else { 0 }
  if cursor.peek(commas) != :except { return none }
  cursor.advance(commas + 1)

  // In "Saturday except mornings", only Saturday's morning is meant.
  exception = read_target(edit cursor, offer).within(from.shifts())
  if exception.shifts().is_empty() or exception.shifts() == from.shifts() { fail Reason.ambiguous }
  if exception.is_rest or exception.is_unnamed { fail Reason.ambiguous }
  exception
}

// Answers to the same shifts have to agree. In "yes to 1 and 2 doesn't work", they don't, and
// nothing says where one ends and the other begins.
fn combined(earlier: Answer?, next: Answer) -> Answer fails Reason {
  answer = earlier else return next
  if (answer is :no) != (next is :no) { fail Reason.ambiguous }
  if answer is :maybe { answer } else { next }
}

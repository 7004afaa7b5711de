// Keeps the shifts in "see you Saturday" apart from the reply's answers, so they can't be booked.

import ./clauses { Clause }
import ./decide { Stance, Statement }
import ./names { shifts_fitting }
import ./offer { Offer }
import ./set_aside { shifts_mentioned }
import ./span { Span }
import ./vocabulary { Word }

// Turns a "see you" into a courtesy, and moves its shifts out of the words. One that can't
// be told apart from the rest of its clause stays where it is, which sets the clause aside.
pub fn with_goodbye_apart(take clause: Clause) -> Clause {
  if clause.has_unknown_words() or clause.has_doubtful_numbers() or clause.is_question {
    return clause
  }

  var words = take clause.words
  for at in 0..words.size {
    if words[at] is :goodbye and is_only_a_courtesy(words[at + 1..]) { words[at] = :courtesy }
  }

  at = words.find(:goodbye) else return Clause { ..clause, words }
  before = words[..at]
  (list, after) = split_list(words[at + 1..])

  // The number in "see you Saturday 2" could be a time, or another answer.
  is_mixed = list.any(word => word.names_a_group()) and list.any(word => word.is_numeric())
  if is_mixed or is_hedge(before) or is_hedge(after) or starts_with_a_verb(after) {
    return Clause { ..clause, words }
  }

  // The thumb in "see you Saturday 👍" is part of the goodbye.
  is_flourish = after.all(word => word is :answer(:yes, :either) or word.is_courtesy())
  rest = before + [Word.courtesy] + (if is_flourish { [] } else { after })
  Clause { ..clause, words: rest, goodbye_list: list }
}

// Whether a "see you" has no list of its own, given the words after it. In "see you then 4 works",
// the 4 belongs to the answer.
fn is_only_a_courtesy(words: [Word]) -> Bool {
  (list, after) = split_list(words)
  list.is_empty() or (starts_with_a_verb(after) and not list.any(word => word.names_a_group()))
}

// Returns the list of shifts that the words begin with, and whatever follows it.
fn split_list(words: [Word]) -> ([Word], [Word]) {
  var end = 0
  for at, word in words {
    if word.begins_target() {
      end = at + 1
    } else if not word.is_joiner() and not word.is_courtesy() {
      break
    }
  }

  (words[..end], words[end..])
}

fn starts_with_a_verb(words: [Word]) -> Bool {
  words.first() is some(:answer(_, :after | :after_plural))
}

// A no, a maybe or a condition with no shifts of its own, as in "maybe see you Saturday".
fn is_hedge(words: [Word]) -> Bool {
  words.any(word => word is :answer(:no | :maybe, _) | :condition(_))
    and not words.any(word => word.begins_target())
}

// Sets aside each goodbye that expects the volunteer at shifts that they didn't offer.
pub fn unexpected_goodbyes(
  clauses: [Clause],
  answers: [Statement],
  offer: Offer,
) -> List<Statement> {
  claim every said in result { said.stance is :unclear(_) and not said.is_open_ended }

  var offered = Set<Int>()
  for said in answers {
    if said.stance is not :no { offered.add_all(said.shifts) }
  }

  var unexpected = List<Statement>()
  for clause in clauses {
    start = clause.goodbye_start else continue
    shifts = shifts_named(clause.goodbye_list, offer)
    if shifts.has_any(offered) or not clause.goodbye_list.any(is_a_name) { continue }

    stance: Stance = :unclear(if shifts.is_empty() { :not_offered } else { :which_shift })
    unexpected.push(Statement { stance, shifts, phrase: Span { ..clause.phrase, start } })
  }

  unexpected
}

fn is_a_name(word: Word) -> Bool { word.names_a_group() or word.is_numeric() }

// Unlike an answer, a goodbye needn't say which Saturday or whose morning it means.
fn shifts_named(list: [Word], offer: Offer) -> Set<Int> {
  var named = Set<Int>(), day = offer.numbers()
  for item in list.split_where(word => word.is_joiner()) {
    if not item.any(is_a_name) { continue }

    // "Friday morning and afternoon" is all about Friday.
    if item.any(word => word.names_a_day()) {
      day = allowed_by(item.filter(word => word is :days(_)), offer)
      day.retain_all(allowed_by(item.filter(word => word is :date(..)), offer))
    }

    others = item.filter(word => word is :period(..) or word.is_numeric())
    fitting = shifts_fitting(item.filter(word => word.is_task_or_time()), offer)
    named.add_all(day.intersection(allowed_by(others, offer)).intersection(fitting))
  }

  named
}

fn allowed_by(words: [Word], offer: Offer) -> Set<Int> {
  if words.is_empty() { offer.numbers() } else { shifts_mentioned(words, offer) }
}

// The reasons to set a clause aside that show before its answers are paired with their shifts.

import ./clauses { Clause, is_always_held, is_legible }
import ./dates { may_hide_a_date }
import ./decide { Reason }
import ./names { has_a_name_in_doubt }
import ./offer { Offer }
import ./times { may_hide_an_hour }
import ./vocabulary { Word }

// The coordinator is given the reason for the first of these that a clause has. If any of them
// always holds, so does the clause. Otherwise set_aside.stet works out how far the doubt reaches.
table Doubt             | reason: Reason | always_holds: Bool {
  unknown_word          | :unknown_words | true
  question              | :question      | false
  doubtful_number       | :which_shift   | true
  comma_in_doubt        | :which_shift   | true
  doubtful_refusal      | :ambiguous     | true
  unticked_line         | :ambiguous     | true
  correction            | :ambiguous     | false
  broken_list           | :ambiguous     | false
  hidden_date           | :which_shift   | true
  hidden_hour           | :which_shift   | false
  tangled_goodbye       | :which_shift   | false
  goodbye_name_in_doubt | :not_offered   | true
}

pub fn reason_for_doubt(clause: Clause, offer: Offer) -> Reason? {
  claim if not is_legible(clause) or is_always_held(clause) { result is not none }

  Doubt.all.first_where(doubt => has(clause, doubt, offer))?.reason
}

pub fn has_a_doubt_that_holds(clause: Clause, offer: Offer) -> Bool {
  claim if is_always_held(clause) { result }

  Doubt.all.any(doubt => doubt.always_holds and has(clause, doubt, offer))
}

// It's inline, so that going through the table costs no more than testing each doubt in turn.
inline fn has(clause: Clause, doubt: Doubt, offer: Offer) -> Bool {
  match doubt {
    :unknown_word => clause.has_unknown_words()
    :question => clause.is_question
    :doubtful_number => clause.has_doubtful_numbers()
    :comma_in_doubt => clause.has_a_comma_in_doubt
    :doubtful_refusal => is_a_doubtful_refusal(clause)
    :unticked_line => clause.has_an_unticked_line
    :correction => has_correction(clause.words)
    :broken_list => has_a_broken_list(clause.words)
    :hidden_date => may_hide_a_date(clause.words, offer)
    :hidden_hour => may_hide_an_hour(clause.words, offer)
    // Any "see you" that could be told apart from its clause is a courtesy by now.
    :tangled_goodbye => clause.words.has(:goodbye)
    :goodbye_name_in_doubt => has_a_name_in_doubt(clause.goodbye_list, offer)
  }
}

// "No 2 please" and "Not Friday Saturday please" may be asking for a shift.
fn is_a_doubtful_refusal(clause: Clause) -> Bool {
  clause.has_please and clause.may_lack_a_mark and clause.words.any(word => word is :answer(:no, _))
}

// In "yes 1 sorry 2" and "no sorry 2", the apology takes back what came before it.
fn has_correction(words: [Word]) -> Bool {
  var is_after_shifts = false
  for at in 1..words.size - 1 {
    is_after_shifts = is_after_shifts or words[at - 1].names_shifts()
    next = words[at + 1]
    if words[at] is not :apology { continue }
    if next.names_shifts() or (is_after_shifts and next is :answer(:yes, _)) { return true }
  }

  false
}

// In "Friday please Saturday doesn't work" and "Friday :( and Saturday is fine", Friday has an
// answer of its own, so the one at the end may not be meant for it.
fn has_a_broken_list(words: [Word]) -> Bool {
  var is_after_shifts = false, has_thanks = false, has_regret = false
  for at, word in words {
    if word is :answer(answer, side) {
      ends_a_list = side is not :before and words.get(at - 1)?.names_shifts() == true
      if ends_a_list and (if answer is :no { has_thanks } else { has_regret }) { return true }
      (is_after_shifts, has_thanks, has_regret) = (false, false, false)
    }

    has_thanks = has_thanks or (is_after_shifts and word is :courtesy)
    has_regret = has_regret or (is_after_shifts and word is :apology)
    is_after_shifts = is_after_shifts or word.names_shifts()
  }

  false
}

// Splits a reply into clauses. A clause is understood as a whole, or set aside as a whole.

import ./anys { with_anys_apart }
import ./fragments { split_at_breaks }
import ./goodbyes { with_goodbye_apart }
import ./lines { with_lines_read }
import ./lists { Link, seam_between }
import ./offer { Offer }
import ./span { Span }
import ./tokenizer { tokenize }
import ./vocabulary { Word }

pub data Clause {
  // These leave out fillers, and the punctuation around the clause.
  words: List<Word>,
  phrase: Span,
  opening: Opening,
  // It's given if the comma before it is inside a list, or may be.
  link: Link?,
  // It has a comma that may or may not end a list.
  has_a_comma_in_doubt: Bool,
  is_question: Bool,
  // It begins with a number and a dot, as "2. 1 and 3" does, and no later line of it does the same.
  is_dotted: Bool,
  // The "please" may also be just across a comma, as in "No 2, please".
  has_please: Bool,
  may_lack_a_mark: Bool,
  // Where its first "see you" was written, in bytes.
  goodbye_start: Size?,
  // The "Saturday" in "see you Saturday". It's left out of the words, since it answers nothing.
  goodbye_list: List<Word> = [],
  starts_a_line: Bool,
  // The numbers of the offer's lines that were pasted into it.
  pasted: List<Int>,
  // It has an answer that isn't in words, such as "✅".
  has_a_tick_or_cross: Bool,
  // It has a line with no answer, pasted or typed, which may not be wanted.
  has_an_unticked_line: Bool = false,
}

// Adds the fragment that comes next.
pub fn Clause.extend(edit self, fragment: Clause) {
  @words.extend(fragment.words)
  @phrase.end = fragment.phrase.end
  @has_a_comma_in_doubt = @has_a_comma_in_doubt or fragment.has_a_comma_in_doubt
  @is_question = @is_question or fragment.is_question
  @is_dotted = @is_dotted and not fragment.is_dotted
  @has_please = @has_please or fragment.has_please
  @may_lack_a_mark = @may_lack_a_mark or fragment.may_lack_a_mark
  @goodbye_start = @goodbye_start else fragment.goodbye_start
  @pasted.extend(fragment.pasted)
  @has_a_tick_or_cross = @has_a_tick_or_cross or fragment.has_a_tick_or_cross
  @has_an_unticked_line = @has_an_unticked_line or fragment.has_an_unticked_line
}

pub fn Clause.has_unknown_words(self) -> Bool { @words.any(word => word.is_unknown()) }

pub fn Clause.has_doubtful_numbers(self) -> Bool { @words.any(word => word is :doubtful(..)) }

// A clause like this holds up every yes, whatever else it says.
pub spec fn is_always_held(clause: Clause) -> Bool {
  clause.has_unknown_words() or clause.has_doubtful_numbers() or clause.has_an_unticked_line
}

// Only a clause like this can offer a choice.
pub spec fn is_legible(clause: Clause) -> Bool {
  not clause.is_question and every word in clause.words { not word.is_unknown() }
}

// Only a clause like this can book a shift outright.
pub spec fn is_firm(clause: Clause) -> Bool {
  not clause.is_question
    and every word in clause.words { not word.is_unknown() and word is not :condition(_) }
}

// What comes before a clause. A line break counts as a comma, since people list shifts with both.
pub type Opening = sentence | comma | but

pub fn clauses_of(reply: Str, offer: Offer, people: [Text]) -> List<Clause> {
  tokens = with_anys_apart(tokenize(reply, offer, people), reply)
  fragments = with_lines_read(split_at_breaks(tokens, reply), offer)

  var clauses = joined(fragments, offer)
  share_pleases(edit clauses)
  for edit clause in clauses {
    if clause.goodbye_start is not none { clause = with_goodbye_apart(clause) }
  }

  clauses
}

fn joined(fragments: [Clause], offer: Offer) -> List<Clause> {
  var clauses = List<Clause>()
  for at, fragment in fragments {
    if edit clauses.last() is some(clause)
        and seam_between(clause, fragments[at - 1], fragment, offer) is some(seam) {
      if seam.keeps_a_comma { clause.words.push(:comma) }
      if seam.conjunction is some(word) { clause.words.push(word) }
      if seam.is_in_doubt { clause.has_a_comma_in_doubt = true }
      clause.extend(fragment)
    } else {
      clauses.push(fragment)
    }
  }

  clauses
}

// A "please" by itself also belongs to the clauses that are just a comma away.
fn share_pleases(edit clauses: List<Clause>) {
  for at in 1..clauses.size {
    if clauses[at].opening is not :comma { continue }
    if is_only_a_please(clauses[at]) { clauses[at - 1].has_please = true }
    if is_only_a_please(clauses[at - 1]) { clauses[at].has_please = true }
  }
}

fn is_only_a_please(clause: Clause) -> Bool {
  clause.has_please and clause.words.all(word => word.is_courtesy())
}

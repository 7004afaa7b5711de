// What the scheduler is told about a reply.

import ./choices { choices_of }
import ./clashes { overlapping, statuses_given_clashes }
import ./confirmation { confirmation }
import ./decide { Reason, Statement, Status, phrases_about, status_of }
import ./messages { number_on }
import ./offer { Offer }
import ./rules
import ./span { Span }

// The phrases are the volunteer's own words that led to the status.
pub data Decision { status: Status, phrases: List<Text> }

// A clause for the coordinator to read, as it was written.
pub data Unclear { phrase: Text, reason: Reason }

pub data Reading {
  // There's one for each shift, in the order of the offer.
  decisions: List<Decision>,
  // Each has the numbers of some shifts, in order, of which at most one may be booked. Any such
  // pick is safe, whatever is picked from the other lists.
  choices: List<List<Int>>,
  set_aside: List<Unclear>,
  // The text to send back.
  confirmation: Text,
}

pub fn Reading.new(statements: [Statement], reply: Str, offer: Offer) -> Reading {
  claim result.decisions.size == offer.shifts.size
  claim rules.accepts_just_the_plain_yeses(result, statements, offer.shifts)
  claim rules.lists_just_the_open_offers(result, statements, offer.shifts)
  claim rules.books_only_firm_offers(result, statements)
  claim rules.books_one_of_each_either_or(result, statements)
  claim rules.leaves_just_the_unmentioned(result, statements)
  claim rules.books_one_shift_at_a_time(result, offer.shifts)
  claim rules.confirms_just_the_accepted(result)
  claim every line in result.confirmation.parts('\n') {
    if number_on(line) is some(number) { offer.has(number) and line == offer.line(number) }
  }

  claim every said in statements {
    if said.stance is :unclear(_) {
      result.set_aside.any(it => it.phrase == said.phrase.text_in(reply))
    }
  }

  as_said = List.filled_by(offer.shifts.size, index => status_of(statements, index + 1))
  statuses = statuses_given_clashes(as_said, offer.shifts)
  decisions = List.filled_by(statuses.size, index => {
    rivals = if as_said[index] is :choice and statuses[index] is :contradicted {
      overlapping(offer.shifts[index], :accepted, statuses, offer.shifts)
    } else {
      Set()
    }

    phrases = phrases_about(statements, index + 1, rivals)
    Decision { status: statuses[index], phrases: phrases.map(phrase => phrase.text_in(reply)) }
  })

  choices = choices_of(statements, statuses, offer.shifts)
  prove every said in statements {
    if said.stance is :choice {
      every number in said.shifts { statuses.get(number - 1) is not some(:accepted) }
    }
  }

  set_aside = unclear_clauses(statements, reply)

  text = confirmation(offer, statuses, choices, set_aside.map(it => it.phrase))
  Reading { decisions, choices, set_aside, confirmation: text }
}

// Lists each clause once, in the order that they were written.
fn unclear_clauses(statements: [Statement], reply: Str) -> List<Unclear> {
  claim every said in statements {
    if said.stance is :unclear(_) { result.any(it => it.phrase == said.phrase.text_in(reply)) }
  }

  sorted = statements.sorted_by(said => said.phrase.start)

  var clauses = List<Unclear>(), previous: Span? = none
  for said in sorted {
    invariant if previous is some(phrase) { clauses.any(it => it.phrase == phrase.text_in(reply)) }

    if said.stance is :unclear(reason) and previous != said.phrase {
      clauses.push(Unclear { phrase: said.phrase.text_in(reply), reason })
      previous = said.phrase
    }
  }

  clauses
}

// What the scheduler is told about a reply.

import ./choices { choices_of }
import ./clashes { are_simultaneous, overlapping, statuses_given_clashes }
import ./clauses { clauses_of }
import ./confirmation { confirmation }
import ./decide { Reason, Statement, Status, is_plain_yes, phrases_about, status_of }
import ./offer { Offer }
import ./span { Span }
import ./statements { statements_of }

// The phrases are the volunteer's own words that led to the status.
pub data Decision { status: Status, phrases: List<Text> }

// A clause for the coordinator to read, as it was written.
pub data Unclear { phrase: Text, reason: Reason }

pub data Reading {
  // There's one for each shift, in the order of the offer.
  decisions: List<Decision>,
  // Each has the numbers of some shifts, in order, of which at most one may be booked. Any such
  // pick is safe, whatever is picked from the other lists.
  choices: List<List<Int>>,
  set_aside: List<Unclear>,
  // The text to send back.
  confirmation: Text,
}

pub fn Reading.new(reply: Str, offer: Offer) -> Reading {
  claim every clause in clauses_of(reply) {
    if clause.has_unknown_words() {
      result.set_aside.any(it => it.phrase == clause.phrase.text_in(reply))
    }
  }

  // Whatever else it says, a reply with what may be hours or guests books nothing.
  claim every clause in clauses_of(reply) {
    if clause.has_doubtful_numbers() {
      result.set_aside.any(it => it.phrase == clause.phrase.text_in(reply))
        and every decision in result.decisions { decision.status is not :accepted }
    }
  }

  claim every index, decision in result.decisions {
    if decision.status is :accepted {
      is_plain_yes(statements_of(clauses_of(reply), offer), index + 1)
    }
  }

  Reading.of(statements_of(clauses_of(reply), offer), reply, offer)
}

fn Reading.of(statements: [Statement], reply: Str, offer: Offer) -> Reading {
  spec shifts = offer.shifts
  claim result.decisions.size == shifts.size

  // A shift is booked by a plain yes, unless that would put the volunteer in two places at once.
  claim every i in 0..shifts.size {
    (result.decisions[i].status is :accepted)
      == (is_plain_yes(statements, i + 1) and every j in 0..shifts.size {
        j == i or not is_plain_yes(statements, j + 1) or not are_simultaneous(shifts[j], shifts[i])
      })
  }

  claim every i in 0..shifts.size {
    (result.decisions[i].status is :unanswered)
      == every said in statements { not said.shifts.has(i + 1) }
  }

  // Nothing is booked outright if it's also left for the scheduler to pick.
  claim every choice in result.choices {
    every i in 0..shifts.size {
      not (choice.has(i + 1) and result.decisions[i].status is :accepted)
    }
  }

  claim every said in statements {
    if said.stance is :unclear(_) {
      result.set_aside.any(it => it.phrase == said.phrase.text_in(reply))
    }
  }

  as_said = List.filled_by(offer.shifts.size, index => status_of(statements, index + 1))
  statuses = statuses_given_clashes(as_said, offer.shifts)
  decisions = List.filled_by(statuses.size, index => {
    rivals = if as_said[index] is :choice and statuses[index] is :contradicted {
      overlapping(offer.shifts[index], :accepted, statuses, offer.shifts)
    } else {
      Set()
    }

    phrases = phrases_about(statements, index + 1, rivals)
    Decision { status: statuses[index], phrases: phrases.map(phrase => phrase.text_in(reply)) }
  })

  choices = choices_of(statements, statuses, offer.shifts)
  set_aside = unclear_clauses(statements, reply)

  text = confirmation(offer, statuses, choices, set_aside.map(it => it.phrase))
  Reading { decisions, choices, set_aside, confirmation: text }
}

// Lists each clause once, in the order that they were written.
fn unclear_clauses(statements: [Statement], reply: Str) -> List<Unclear> {
  claim every said in statements {
    if said.stance is :unclear(_) { result.any(it => it.phrase == said.phrase.text_in(reply)) }
  }

  sorted = statements.sorted_by(said => said.phrase.start)

  var clauses = List<Unclear>(), previous: Span? = none
  for said in sorted {
    invariant if previous is some(phrase) { clauses.any(it => it.phrase == phrase.text_in(reply)) }

    if said.stance is :unclear(reason) and previous != said.phrase {
      clauses.push(Unclear { phrase: said.phrase.text_in(reply), reason })
      previous = said.phrase
    }
  }

  clauses
}

// What the scheduler is told about a reply.

import ./clashes { clashing_groups, status_given_clashes }
import ./confirmation { confirmation }
import ./decide { Reason, Statement, Status, phrases_about, status_of }
import ./offer { Offer }
import ./span { Span }
import ./statements { statements_of }

// The phrases are the volunteer's own words that led to the status.
pub data Decision { status: Status, phrases: List<Text> }

// A clause for the coordinator to read, as it was written.
pub data Unclear { phrase: Text, reason: Reason }

pub data Reading {
  // There's one for each shift, in the order of the offer.
  decisions: List<Decision>,
  // Each has the numbers of some shifts, in order, of which at most one may be booked.
  choices: List<List<Int>>,
  set_aside: List<Unclear>,
  // The text to send back.
  confirmation: Text,
}

pub fn Reading.new(reply: Str, offer: Offer) -> Reading {
  statements = statements_of(reply, offer)
  as_said = List.filled_by(offer.shifts.size, index => status_of(statements, index + 1))
  decisions = List.filled_by(as_said.size, index => Decision {
    status: status_given_clashes(as_said, offer.shifts, index),
    phrases: phrases_about(statements, index + 1).map(phrase => phrase.text_in(reply)),
  })

  either_ors = statements.filter(said => said.stance is :choice).map(said => said.shifts)
  choices = widest(either_ors + clashing_groups(as_said, offer.shifts))
  set_aside = unclear_clauses(statements, reply)

  text =
    confirmation(offer, decisions.map(it => it.status), choices, set_aside.map(it => it.phrase))
  Reading { decisions, choices, set_aside, confirmation: text }
}

// Leaves out each choice that's part of another, since it adds nothing.
fn widest(choices: [Set<Int>]) -> List<List<Int>> {
  var kept = List<Set<Int>>()
  for choice in choices {
    if choice.is_empty() or kept.any(other => other.has_all(choice)) { continue }
    kept.retain(other => not choice.has_all(other))
    kept.push(choice)
  }

  kept.map(choice => choice.keys().sorted())
}

// Lists each clause once, in the order that they were written.
fn unclear_clauses(statements: [Statement], reply: Str) -> List<Unclear> {
  var reasons = Map<Span, Reason>()
  for said in statements.sorted_by(said => said.phrase.start) {
    if said.stance is :unclear(reason) { reasons[said.phrase] = reason }
  }

  reasons.map((phrase, reason) => Unclear { phrase: phrase.text_in(reply), reason })
}

// Writes a numbered offer of volunteer shifts, and reads informal replies against it.

must only panic explicitly

import ./src/clauses { clauses_of, is_always_held }
import ./src/messages { number_on }
import ./src/offer { Offer, OfferError, Shift }
import ./src/reading { Reading }
import ./src/rules
import ./src/statements { statements_of }

// Returns the text to send. The shifts are numbered from 1, in the order given.
export fn write_offer(shifts: [Shift]) -> Text fails OfferError {
  claim fails == (Offer.new(shifts) fails _)
  claim if succeeds {
    lines = result.parts('\n')
    lines.size == shifts.size + 2 and every number in 1..=shifts.size {
      number_on(lines[number]) == some(number) and lines[number] == Offer.new(shifts).line(number)
    }
  }

  Offer.new(shifts).message()
}

// Reads a reply to the offer that was written for these shifts, in this order. Only a bad offer
// fails: whatever can't be understood in the reply is set aside. The reply may greet or be signed
// by any of the people, which is a list of their names.
export fn read_reply(shifts: [Shift], reply: Str, people: [Text] = []) -> Reading fails OfferError {
  claim fails == (Offer.new(shifts) fails _)
  claim if succeeds {
    statements = statements_of(clauses_of(reply, Offer.new(shifts), people), Offer.new(shifts))
    result.decisions.size == shifts.size
      and rules.accepts_just_the_plain_yeses(result, statements, shifts)
      and rules.lists_just_the_open_offers(result, statements, shifts)
      and rules.books_only_firm_offers(result, statements)
      and rules.books_one_of_each_either_or(result, statements)
      and rules.leaves_just_the_unmentioned(result, statements)
      and rules.books_one_shift_at_a_time(result, shifts)
      and rules.confirms_just_the_accepted(result)
  }

  // Each shift in the confirmation is written just as it was in the offer.
  claim if succeeds {
    every line in result.confirmation.parts('\n') {
      if number_on(line) is some(number) {
        1 <= number <= shifts.size and line == write_offer(shifts).parts('\n')[number]
      }
    }
  }

  claim if succeeds {
    every clause in clauses_of(reply, Offer.new(shifts), people) {
      if is_always_held(clause) {
        result.set_aside.any(it => it.phrase == clause.phrase.text_in(reply))
      }
    }
  }

  // Whatever else it says, a reply with an unknown word, what may be hours or guests, or a line of
  // a list that wasn't ticked books nothing.
  claim if succeeds {
    every clause in clauses_of(reply, Offer.new(shifts), people) {
      if is_always_held(clause) {
        every number: Int { not rules.may_book(result, number) }
      }
    }
  }

  offer = Offer.new(shifts)
  Reading.new(statements_of(clauses_of(reply, offer, people), offer), reply, offer)
}
